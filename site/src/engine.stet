// The lake runs as Wasm. It stays there, behind a handle, so only a Scene is copied for each frame.
import ./chain { StemId }
import ./clutch { EggId, egg_ids }
import ./hand { Intent }
import ./lake { Lake }
import ./scene { Scene, SeenEgg }
import ./water { Depth }

// What the watcher is asking for in this frame.
pub data Orders {
  intent: Intent,
  depth: Depth,
  sends_wake: Bool,
  watched: StemId?,
  shows_contacts: Bool,
}

// `bookmark` is the lake that Undo goes back to. undo.stet has the page's half of that.
pub unique type Engine { lake: Lake, bookmark: Lake? = none }
  // Whatever the page asks for, a dead egg stays dead and a chick stays hatched.
  claim every method { keeps_fates(old @lake, @lake) }

spec fn keeps_fates(before: Lake, now: Lake) -> Bool {
  every id: EggId {
    if before.eggs[id] is not :living(_) { now.eggs[id] == before.eggs[id] }
  }
}

export fn start(seed: Int) -> Engine { Engine { lake: Lake(seed) } }

export fn Engine.advance(edit self, orders: Orders, steps: Int) -> Scene {
  claim result.is_true_to(@lake)
  claim identical(@bookmark, old @bookmark)

  @lake.set_depth(orders.depth)
  if orders.sends_wake { @lake.send_wake() }
  for _ in 0..steps { @lake.step(intent: orders.intent) }
  Scene.of(@lake, watched: orders.watched, shows_contacts: orders.shows_contacts)
}

export fn Engine.set_bookmark(edit self) {
  claim identical(@lake, old @lake)
  claim @bookmark is some(kept) and identical(kept, @lake)

  @bookmark = @lake
}

// An egg that has died or hatched since the bookmark was set, which rules out going back.
export fn Engine.ended_egg(self) -> SeenEgg? {
  kept = try @bookmark
  ended =
    egg_ids.first_where(id => @lake.eggs[id] is not :living(_) and @lake.eggs[id] != kept.eggs[id])
  SeenEgg.of(@lake, try ended)
}

export fn Engine.undo(edit self) {
  claim if old @ended_egg() is none {
    identical(@lake, old @bookmark else old @lake) and @bookmark is none
  } else {
    identical(@lake, old @lake) and identical(@bookmark, old @bookmark)
  }

  if @ended_egg() is none and @bookmark.take() is some(kept) { @lake = kept }
}

pub data AroundUndo { before: Lake, after: Lake }

// The lake on either side of an Undo, whatever happens in the frames since the hand took hold. The
// page never calls this. It's real code only because a proof can't run an Engine.
pub fn taken_back(at_hold: Lake, frames: [(Orders, Int)]) -> AroundUndo {
  claim if has_egg_ended(at_hold, result.before) {
    identical(result.after, result.before)
  } else {
    identical(result.after, at_hold)
  }

  var engine = Engine { lake: at_hold }
  engine.set_bookmark()
  for (orders, steps) in frames { _ = engine.advance(orders, steps) }
  before = copy engine.lake
  engine.undo()
  AroundUndo { before, after: engine.lake }
}

spec fn has_egg_ended(then: Lake, now: Lake) -> Bool {
  any id: EggId {
    then.eggs[id] is :living(_) and now.eggs[id] is not :living(_)
  }
}
