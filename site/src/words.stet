// The sentences in which the notebook describes a scene.
import ./chain { StemId }
import ./egg { Egg, Wetness }
import ./rim { Part }
import ./scene { Scene, SeenEgg }
import ./space { radius_of }
import ./survey
import ./weave { mooring_radius }

pub fn bird(scene: Scene) -> Str {
  match scene.errand {
    :fetching(stem) if scene.stems[stem].place == :sunk => "Going down for a sunk stem."
    :fetching(_) => "Swimming out for a stray."
    :bringing(_) => "Bringing a stem home."
    :patching(_) => "Reaching for the lowest part."
    :tucking(_) => "Tucking it in."
    :freeing(rescue) => match rescue.stage {
      :stooping => "Reaching for a stray egg."
      :lifting => "Working a stray egg free."
      :returning => "Leaving the egg for now."
      :setting => "Setting the egg down."
    }
    :brooding if radius_of(scene.body.at) > mooring_radius => "Heading home."
    :brooding if scene.tally.nest == 0 => "Her nest is gone."
    :brooding if scene.care == :kept_off => "Kept off eggs by your hand."
    :brooding if scene.care == :warming => "Warming eggs before fetching."
    :brooding if scene.hand.place() is not none => "Keeping an eye on your hand."
    :brooding if count_of(scene, :lost) == scene.eggs.size => "Sitting on an empty nest."
    :brooding if scene.care == :sitting => "Sitting on her eggs."
    :brooding if not scene.chicks.is_empty() => "Resting with her chicks."
    :brooding => "Shifting round her eggs."
  }
}

type Fate = dry | awash | lost | dead | hatched

// The first row that fits wins, so a lost egg isn't also counted as dead.
table fate_of(life: Egg, wetness: Wetness) -> Fate {
  :hatched   | _      => :hatched
  _          | :lost  => :lost
  :dead      | _      => :dead
  :living(_) | :awash => :awash
  :living(_) | :dry   => :dry
}

fn count_of(scene: Scene, fate: Fate) -> Int {
  scene.eggs.count(seen => fate_of(seen.life, seen.wetness) == fate)
}

pub fn eggs(scene: Scene) -> Text {
  fates = Fate.all.filter(fate => count_of(scene, fate) > 0)
  fates.map(fate => "{count_of(scene, fate)} {fate.name}").join(", ")
}

pub fn egg_row(seen: SeenEgg) -> Text {
  match seen.life {
    :hatched => "Hatched"
    :dead => if seen.wetness == :lost { "Lost" } else { "Dead" }
    :living(embryo) => {
      // This rounds down, so that a chilled egg never reads 30.0.
      tenths = embryo.warmth * 10 / egg.degree
      chill = if embryo.is_too_cold_to_grow() { ", chilled" } else { "" }
      "Day {embryo.day()} of {egg.day_count}, {tenths / 10}.{tenths % 10} °C{chill}"
    }
  }
}

pub fn why_no_undo(ended: SeenEgg) -> Str {
  match fate_of(ended.life, ended.wetness) {
    :hatched => "Can't undo: an egg has since hatched."
    :lost => "Can't undo: an egg has since been lost."
    else => "Can't undo: an egg has since died."
  }
}

pub fn height(part: Part) -> Text {
  centimeters = (F64(part.height.abs()) / 10.0).to_fixed(1)
  if part.height == survey.gap_height { return "a gap" }
  if part.height < 0 { "{centimeters} cm under" } else { "{centimeters} cm high" }
}

pub fn stem(scene: Scene, id: StemId) -> Text {
  contacts = scene.chain.size - 1
  place: Text = match scene.stems[id].place {
    :nest if contacts == 0 => "This stem is the nest's heart"
    :nest => "In the nest, {contacts.with_noun("contact", "contacts")} from its heart"
    :adrift => "Adrift, with no chain to the nest"
    :sunk => "Sunk"
    :carried if scene.hand.held_stem() == id => "Free, and in your hand"
    :carried => "In her bill"
  }

  "{place}. It's {(scene.stems[id].soak * 100.0).to_fixed(0)}% soaked."
}
