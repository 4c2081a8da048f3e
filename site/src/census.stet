// Where every stem is: in the nest, adrift, sunk or being carried.
import ./chain {
  Group, StemId, Touch, are_touching, groups_agree, is_alone, members_touch, stem_count,
  touches_another,
}

pub table Place | label: Str {
  nest          | "In the nest"
  adrift        | "Adrift"
  sunk          | "Sunk"
  carried       | "Carried"
}

// What can be told of a stem without looking at its neighbors. One that's `moored` is afloat inside
// the ring of standing reeds, and one that's `afloat` is outside it.
pub type Situation = moored | afloat | foundered | held

// Being joined to the nest comes first, so a stem that's being tugged counts until it comes free.
table place_of(is_joined: Bool, situation: Situation) -> Place {
  true  | _                  => :nest
  false | :moored or :afloat => :adrift
  false | :foundered         => :sunk
  false | :held              => :carried
}

pub data Tally { nest: Size, adrift: Size, sunk: Size, carried: Size }

pub type Census { pub readonly nest: Group?, pub readonly places: List<Place> }
  claim @places.size == stem_count
  claim every stem: StemId {
    (@places[stem] == :nest) == (@nest is some(group) and group.has(stem))
  }
  // Every stem in the nest touches another stem of the nest.
  claim every stem: StemId {
    if @nest is some(group) and group.has(stem) {
      any other: StemId {
        other != stem and group.has(other) and are_touching(group.touches, stem, other)
      }
    }
  }

spec fn is_moored_in(group: Group, situations: [Situation], stem: Int) -> Bool {
  0 <= stem < stem_count and situations.get(stem) == :moored and group.has(stem)
}

spec fn moored_count(group: Group, situations: [Situation]) -> Int {
  range_list(0, stem_count).count(stem => is_moored_in(group, situations, stem))
}

spec fn has_two_stems(group: Group) -> Bool {
  any stem: StemId { stem != group.heart and group.has(stem) }
}

// A Group can be any stem with all that's joined to it, so this compares with every raft there is.
pub spec fn is_largest(group: Group, situations: [Situation]) -> Bool {
  every other: Group {
    if other.touches == group.touches and has_two_stems(other) {
      moored_count(other, situations) <= moored_count(group, situations)
    }
  }
}

pub spec fn has_first_heart(group: Group, situations: [Situation]) -> Bool {
  every stem in 0..group.heart { not is_moored_in(group, situations, stem) }
}

spec fn can_be_heart(situations: [Situation], touches: [Touch], stem: Int) -> Bool {
  situations.get(stem) == :moored and touches_another(touches, stem)
}

pub fn Census.new(situations: [Situation], touches: [Touch]) -> Census {
  require situations.size == stem_count

  // A stem is in the nest only by a chain of these contacts, which ends at a moored stem.
  claim if result.nest is some(group) {
    group.touches == touches and situations[group.heart] == :moored
  }

  // A stem that touches no other is never in it.
  claim every stem: StemId {
    result.places[stem] != :nest or touches_another(touches, stem)
  }

  // Whatever touches the nest is part of it.
  claim every touch in touches {
    (result.places[touch.a] == :nest) == (result.places[touch.b] == :nest)
  }

  // No group of two or more stems has more that are moored, and the first of them is the heart.
  claim if result.nest is some(group) {
    is_largest(group, situations) and has_first_heart(group, situations)
  }

  // There's a nest for as long as any moored stem touches another.
  claim (result.nest is none)
    == (every stem: StemId { not can_be_heart(situations, touches, stem) })
  claim every stem: StemId {
    place = result.places[stem]
    place == :nest
      or ((place == :carried) == (situations[stem] == :held)
        and (place == :sunk) == (situations[stem] == :foundered))
  }

  nest = largest_moored_group(situations, touches)
  places = List.filled_by(
    stem_count,
    stem => place_of(nest is some(group) and group.has(stem), situations[stem]),
  )

  Census { nest, places }
}

// The group of two or more with the most moored stems. Its heart is the first of them.
fn largest_moored_group(situations: [Situation], touches: [Touch]) -> Group? {
  require situations.size == stem_count

  claim (result is none) == (every stem: StemId { not can_be_heart(situations, touches, stem) })
  claim if result is some(group) {
    group.touches == touches
      and can_be_heart(situations, touches, group.heart)
      and is_largest(group, situations)
      and has_first_heart(group, situations)
  }

  // Passing over the stems that are alone loses no group of two or more.
  prove every other: Group {
    every stem: StemId {
      every next: StemId {
        if other.has(stem) and other.has(next) and stem != next {
          touches_another(other.touches, stem)
        }
      }
    }
  } by {
    members_touch(other, stem, next)
  }

  var largest: Group? = none, most = 0
  var is_counted = List.filled(stem_count, false)
  for heart in 0..stem_count {
    invariant if largest is none { not is_counted.has(true) }

    invariant if largest is some(best) {
      best.touches == touches
        and can_be_heart(situations, touches, best.heart)
        and most == moored_count(best, situations)
        and has_first_heart(best, situations)
    }

    invariant every stem in 0..heart {
      if can_be_heart(situations, touches, stem) { is_counted[stem] }
    }

    // A group is counted all at once, and none that's been counted beats the largest.
    invariant every other: Group {
      every stem: StemId {
        if other.touches == touches and other.has(stem) and is_counted[stem] {
          moored_count(other, situations) <= most and every next: StemId {
            if is_moored_in(other, situations, next) { is_counted[next] }
          }
        }
      }
    }

    if situations[heart] != :moored or is_counted[heart] or is_alone(touches, heart) { continue }
    group = Group(heart, touches)
    prove has_first_heart(group, situations)
    spec before = is_counted
    var size = 0
    for stem in 0..stem_count {
      invariant size == range_list(0, stem).count(other => is_moored_in(group, situations, other))
      invariant every other: StemId {
        is_counted[other]
          == (before[other] or (other < stem and is_moored_in(group, situations, other)))
      }

      if situations[stem] == :moored and group.has(stem) {
        is_counted[stem] = true
        size += 1
      }
    }

    // Starting from any other of its stems would have given this same group.
    prove every other: Group {
      every stem: StemId {
        if other.touches == touches and other.has(stem) and group.has(stem) {
          moored_count(other, situations) == size
            and every next: StemId { other.has(next) == group.has(next) }
        }
      }
    } by {
      counts_agree(other, group, stem, situations)
    }

    if largest is none or size > most { (largest, most) = (group, size) }
  }

  largest
}

proof fn counts_agree(one: Group, other: Group, shared: StemId, situations: [Situation]) {
  require one.touches == other.touches and one.has(shared) and other.has(shared)

  claim every stem: StemId { one.has(stem) == other.has(stem) }
  claim moored_count(one, situations) == moored_count(other, situations)

  groups_agree(one, other, shared)
}

// The chain of contacts that makes this stem part of the nest, from it to the heart.
pub fn Census.chain_from(self, stem: StemId) -> List<StemId> {
  claim result.is_empty() == (@places[stem] != :nest)
  claim if @nest is some(group) and @places[stem] == :nest {
    result[0] == stem
      and result[result.size - 1] == group.heart
      and every i in 1..result.size { are_touching(group.touches, result[i - 1], result[i]) }
  }

  group = @nest else return []
  group.chain_from(stem)
}

pub fn Census.tally(self) -> Tally {
  claim result.nest + result.adrift + result.sunk + result.carried == stem_count
  claim every place: Place { result.of(place) == @places.count(other => other == place) }
  claim result.nest != 1

  Tally {
    nest: @places.count(place => place == :nest),
    adrift: @places.count(place => place == :adrift),
    sunk: @places.count(place => place == :sunk),
    carried: @places.count(place => place == :carried),
  }
}

pub fn Tally.of(self, place: Place) -> Size {
  match place {
    :nest => @nest
    :adrift => @adrift
    :sunk => @sunk
    :carried => @carried
  }
}
