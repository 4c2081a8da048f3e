// The lake runs as Wasm. It stays there, behind a handle, so only a Scene is copied for each frame.
import ./chain { StemId }
import ./hand { Intent }
import ./lake { Lake }
import ./scene { Scene }
import ./water { Depth }

// What the watcher is asking for in this frame.
pub data Orders {
  intent: Intent,
  depth: Depth,
  sends_wake: Bool,
  watched: StemId?,
  shows_contacts: Bool,
}

// `remembered` is the lake that Undo goes back to.
pub unique type Engine { lake: Lake, remembered: Lake? = none }

export fn start(seed: Int) -> Engine { Engine { lake: Lake(seed) } }

export fn advance(edit engine: Engine, orders: Orders, steps: Int) -> Scene {
  claim result.is_true_to(engine.lake)
  claim identical(engine.remembered, old engine.remembered)

  engine.lake.set_depth(orders.depth)
  if orders.sends_wake { engine.lake.send_wake() }
  for _ in 0..steps { engine.lake.step(intent: orders.intent) }
  Scene.of(engine.lake, watched: orders.watched, shows_contacts: orders.shows_contacts)
}

export fn remember(edit engine: Engine) {
  claim identical(engine.lake, old engine.lake)
  claim engine.remembered is some(kept) and identical(kept, engine.lake)

  engine.remembered = engine.lake
}

export fn undo(edit engine: Engine) {
  claim identical(engine.lake, old engine.remembered else old engine.lake)
  claim engine.remembered is none

  if engine.remembered.take() is some(kept) { engine.lake = kept }
}

// Whatever happens in the frames after the hand takes hold, Undo leaves no stem out of place. The
// page never calls this. It's real code only because a proof can't run an Engine.
pub fn taken_back(before: Lake, frames: [(Orders, Int)]) -> Lake {
  claim every stem: StemId { identical(result.heap.rods[stem], before.heap.rods[stem]) }

  var engine = Engine { lake: before }
  remember(edit engine)
  for (orders, steps) in frames { _ = advance(edit engine, orders, steps) }
  undo(edit engine)
  engine.lake
}
