// The sentences in which the notebook describes a scene.
import ./chain { StemId }
import ./rim { Part }
import ./scene { Scene }
import ./space { radius_of }
import ./survey
import ./weave { mooring_radius }

pub fn bird(scene: Scene) -> Str {
  match scene.errand {
    :fetching(stem) if scene.stems[stem].place == :sunk => "Going down for a sunk stem."
    :fetching(_) => "Swimming out for a stray."
    :bringing(_) => "Bringing a stem home."
    :patching(_) => "Reaching for the lowest part."
    :tucking(_) => "Tucking it in."
    :freeing(rescue) => match rescue.stage {
      :stooping => "Reaching for a stray egg."
      :lifting => "Working a stray egg free."
      :returning => "Leaving the egg for now."
      :setting => "Setting the egg down."
    }
    :brooding if radius_of(scene.body.at) > mooring_radius => "Heading home."
    :brooding if scene.tally.nest == 0 => "Her nest is gone."
    :brooding if scene.hand.place() is not none => "Keeping an eye on your hand."
    :brooding if lost_eggs(scene) == scene.eggs.size => "Sitting on an empty nest."
    :brooding => "Shifting round her eggs."
  }
}

// An egg is wet once its middle is under water, and lost once it's below the raft.
const lost_depth = 20.0

fn eggs_below(scene: Scene, depth: F64) -> Int {
  scene.eggs.count(((one_end, other_end)) => {
    middle = one_end.mix(other_end, 0.5)
    middle.z < scene.water.height_at(middle) - depth
  })
}

fn lost_eggs(scene: Scene) -> Int { eggs_below(scene, lost_depth) }

pub fn eggs(scene: Scene) -> Text {
  (under, lost) = (eggs_below(scene, 0.0), lost_eggs(scene))
  counts = [(scene.eggs.size - under, "dry"), (under - lost, "awash"), (lost, "lost")]
  counts.filter(((count, _)) => count > 0).map(((count, word)) => "{count} {word}").join(", ")
}

pub fn height(part: Part) -> Text {
  centimeters = (F64(part.height.abs()) / 10.0).to_fixed(1)
  if part.height == survey.gap_height { return "a gap" }
  if part.height < 0 { "{centimeters} cm under" } else { "{centimeters} cm high" }
}

pub fn stem(scene: Scene, id: StemId) -> Text {
  contacts = scene.chain.size - 1
  place: Text = match scene.stems[id].place {
    :nest if contacts == 0 => "This stem is the nest's heart"
    :nest => "In the nest, {contacts.with_noun("contact", "contacts")} from its heart"
    :adrift => "Adrift, with no chain to the nest"
    :sunk => "Sunk"
    :carried if scene.hand.held_stem() == id => "Free, and in your hand"
    :carried => "In her bill"
  }

  "{place}. It's {(scene.stems[id].soak * 100.0).to_fixed(0)}% soaked."
}
