// What the hand and the bird do to the rods in a step.
part of lake

// Loads the stems with the hand's pull or press, and returns the hand as it then is. What's in her
// bill is hers.
fn feel_hand(edit rods: [Rod], hand: Hand, intent: Intent, in_bill: StemId?, water: Water) -> Hand {
  allowed = if intent is :pull(grip, _) and in_bill == grip.stem { Intent.rest } else { intent }
  hand.after(allowed, edit rods[..stem_count], in_bill, water, step_seconds)
}

// Loads the rods with the bird's weight, and with whatever her bill is doing.
fn feel_bird(edit rods: [Rod], edit bird: Bird, hand: Hand, water: Water) {
  claim are_same_rods(rods, old rods) and identical(bird.errand, old bird.errand)

  held = [hand.held_stem(), bird.carried_stem()]
  bird.body.bear_down(edit rods[..stem_count], water.height_at(bird.body.at), held)
  match bird.errand {
    :bringing(stem) | :patching(stem) => bird.body.carry(edit rods[stem])
    :tucking(stem) => {
      for edit node in rods[stem].nodes { node.load.z -= 1.5 * gravity }
    }
    :freeing(rescue) if rescue.has_hold() => bird.body.draw(edit rods[first_egg + rescue.egg])
    else => {}
  }
}
