// What the grebe can see in one step, and which stem of those she'd fetch.
import ./chain { StemId, stem_count }
import ./clutch { Clutch }
import ./egg { Egg }
import ./hand { Hand }
import ./rim { Rim }
import ./rod { Rod }
import ./space { Point, radius_of }
import ./survey
import ./weave { egg_count, mooring_radius }

pub data Outlook {
  // Where the eggs and the stems lie.
  clutch: Clutch,
  lives: [Egg; egg_count],
  // She's sitting on an egg that's alive, dry and below 33 °C.
  has_egg_to_warm: Bool = false,
  // One is about to crack, or its chick is still getting out.
  is_egg_hatching: Bool = false,
  rim: Rim,
  reeds: List<Point>,
  hand: Hand,
}

pub fn Outlook.level(self) -> F64 { @clutch.level }

pub fn Outlook.stem(self, id: StemId) -> read Rod { @clutch.stems[id] }

// The hand is inside the reeds, or less than 10 cm outside them.
pub fn keeps_her_off(hand: Point) -> Bool { radius_of(hand) < mooring_radius + 10.0 }

// A stem that trails this far outside the moorings is fetched, even if it still touches the nest.
pub fn is_trailing(stem: Rod) -> Bool { radius_of(stem.middle()) > mooring_radius + 8.0 }

pub fn Outlook.is_to_be_fetched(self, stem: StemId) -> Bool {
  if @hand.held_stem() == stem or @clutch.places[stem] == :carried { return false }
  if @clutch.places[stem] == :nest and not is_trailing(@stem(stem)) { return false }
  hand = @hand.place() else return true
  (hand - @stem(stem).middle()).length() > survey.wary_distance
}

// She'd sooner swim than dive. A stem among the moorings comes last, as it may drift back by
// itself.
pub fn Outlook.nearest_stem_to_fetch(self, from: Point) -> StemId? {
  claim if result is none and @hand is :away {
    every stem: StemId { @clutch.places.get(stem) is not some(:adrift | :sunk) }
  }

  stems = List.filled_by(stem_count, id => StemId(id)).filter(stem => @is_to_be_fetched(stem))
  stems.min_by(stem => {
    middle = @stem(stem).middle()
    effort = match @clutch.places[stem] {
      :sunk => 200.0
      else => if radius_of(middle) < mooring_radius { 400.0 } else { 0.0 }
    }

    radius_of(middle - from) + effort
  })
}
