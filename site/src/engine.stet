// The lake runs as Wasm. It stays there, behind a handle, so only a Scene is copied for each frame.
import ./lake { Lake }
import ./scene { Scene }

pub unique type Engine { lake: Lake }

export fn start(seed: Int) -> Engine { Engine { lake: Lake(seed) } }

export fn advance(edit engine: Engine, steps: Int) -> Scene {
  for _ in 0..steps { engine.lake.step() }
  Scene.of(engine.lake)
}
