import ./egg

const left_alone = Orders {
  intent: :rest,
  depth: 42,
  sends_wake: false,
  watched: none,
  shows_contacts: false,
}

fn after_a_minute(steps_in_frame: Int) -> Scene {
  var engine = start(1)
  for _ in 1..60 * 60 / steps_in_frame { _ = advance(edit engine, left_alone, steps_in_frame) }
  advance(edit engine, left_alone, steps_in_frame)
}

test "a minute of the lake comes out the same, however many steps a frame has" {
  set_time_limit(240s)
  usual = after_a_minute(1)
  expect usual.eggs[0].life is :living(embryo) and embryo.day() == 12
  expect after_a_minute(4) == usual and after_a_minute(24) == usual
}

test "a new nest has no chicks, and three eggs at 36 degrees on days 8, 6 and 4" {
  scene = Scene.of(start(2).lake)
  expect scene.chicks.is_empty()
  expect scene.eggs.map(seen => seen.life)
    == [8, 6, 4].map(day => egg.Egg.living(egg.Embryo { growth: day * 900, warmth: 36 * 600 }))
}
