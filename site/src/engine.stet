// The lake runs as Wasm. It stays there, behind a handle, so only a Scene is copied for each frame.
import ./chain { StemId }
import ./clutch { EggId, egg_ids }
import ./hand { Intent }
import ./lake { Lake }
import ./scene { Scene }
import ./water { Depth }

// What the watcher is asking for in this frame.
pub data Orders {
  intent: Intent,
  depth: Depth,
  sends_wake: Bool,
  watched: StemId?,
  shows_contacts: Bool,
}

// `remembered` is the lake that Undo goes back to.
pub unique type Engine { lake: Lake, remembered: Lake? = none }
  // Whatever the page asks for, a dead egg stays dead and a chick stays hatched.
  claim every method { keeps_fates(old @lake, @lake) }

spec fn keeps_fates(before: Lake, now: Lake) -> Bool {
  every id: EggId {
    if before.eggs[id] is not :living(_) { now.eggs[id] == before.eggs[id] }
  }
}

export fn start(seed: Int) -> Engine { Engine { lake: Lake(seed) } }

export fn Engine.advance(edit self, orders: Orders, steps: Int) -> Scene {
  claim result.is_true_to(@lake)
  claim identical(@remembered, old @remembered)

  @lake.set_depth(orders.depth)
  if orders.sends_wake { @lake.send_wake() }
  for _ in 0..steps { @lake.step(intent: orders.intent) }
  Scene.of(@lake, watched: orders.watched, shows_contacts: orders.shows_contacts)
}

export fn Engine.remember(edit self) {
  claim identical(@lake, old @lake)
  claim @remembered is some(kept) and identical(kept, @lake)

  @remembered = @lake
}

// An egg that has died or hatched since the lake was remembered, which rules out going back.
export fn Engine.ended_egg(self) -> EggId? {
  kept = try @remembered
  egg_ids.first_where(id => @lake.eggs[id] is not :living(_) and @lake.eggs[id] != kept.eggs[id])
}

export fn Engine.undo(edit self) {
  claim if old @ended_egg() is none {
    identical(@lake, old @remembered else old @lake) and @remembered is none
  } else {
    identical(@lake, old @lake) and identical(@remembered, old @remembered)
  }

  if @ended_egg() is none and @remembered.take() is some(kept) { @lake = kept }
}

// The lake just before an Undo and just after it, whatever happens in the frames since the hand
// took hold. The page never calls this. It's real code only because a proof can't run an Engine.
pub fn taken_back(before: Lake, frames: [(Orders, Int)]) -> (Lake, Lake) {
  claim if any id: EggId {
    before.eggs[id] is :living(_) and result.0.eggs[id] is not :living(_)
  } {
    identical(result.1, result.0)
  } else {
    identical(result.1, before)
  }

  var engine = Engine { lake: before }
  engine.remember()
  for (orders, steps) in frames { _ = engine.advance(orders, steps) }
  last = copy engine.lake
  engine.undo()
  (last, engine.lake)
}
