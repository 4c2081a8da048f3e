// The page's half of Undo. Whenever the hand takes hold, the page and the engine each set a
// bookmark. The engine's is the lake itself, and the page's is what it needs to follow at once.
import ./engine { Engine }
import ./ripples { Ripple }
import ./scene { Scene, SeenEgg }
import ./water { Depth }

pub data Bookmark { depth: Depth, wants_wake: Bool, scene: Scene?, rings: List<Ripple> }

// It's `refused` once an egg has died or hatched since the bookmark was set.
type Status = nothing_to_undo | ready(Bookmark) | refused(ended_egg: SeenEgg)

type Request = set_bookmark | undo

pub type Undo {
  status: Status = :nothing_to_undo,
  // Only a frame can reach the engine, so these wait for the next one, in the order they were made.
  requests: List<Request> = [],
}

pub fn Undo.new() -> Undo { Undo {} }

pub fn Undo.is_ready(self) -> Bool { @status is :ready(_) }

pub fn Undo.ended_egg(self) -> SeenEgg? {
  if @status is :refused(ended) { ended } else { none }
}

pub fn Undo.set_bookmark(edit self, take bookmark: Bookmark) {
  @status = :ready(bookmark)
  @requests.push(:set_bookmark)
}

// Returns the bookmark for the page to go back to, which it can do just once.
pub fn Undo.go_back(edit self) -> Bookmark? {
  :ready(bookmark) = copy @status else return none
  @status = :nothing_to_undo
  @requests.push(:undo)
  bookmark
}

// This comes before a frame's steps.
pub fn Undo.pass_on_requests(edit self, edit running: Engine) {
  for request in @requests {
    match request {
      :set_bookmark => running.set_bookmark()
      :undo => running.undo()
    }
  }

  @requests.clear()
}

// This comes after them, since it's in those that an egg may end. Undo is refused for just as long
// as the engine names such an egg.
pub fn Undo.follow(edit self, running: Engine) {
  if running.ended_egg() is some(ended) {
    @status = :refused(ended)
  } else if @status is :refused(_) {
    @status = :nothing_to_undo
  }
}
