// What her chicks go by in a step.
part of lake

// `before` is her body as it was when the step began.
fn move_chicks(edit chicks: [Chick], mother: Bird, before: Body, nest: Clutch, water: Water) {
  claim every one in chicks { one.is_afloat(water) }

  seen = Surroundings { mother: mother.body, before, is_she_home: mother.is_home(), nest, water }
  for number, edit one in chicks { one.advance(number, seen) }
}
