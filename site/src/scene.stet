// What the page is told of the lake, once a frame.
import ./bird { Care, Errand }
import ./body { Body }
import ./census { Place, Tally }
import ./chain { StemId, stem_count }
import ./chick { Chick }
import ./clutch { EggId }
import ./egg { Egg, Wetness }
import ./hand { Grip, Hand }
import ./lake { Lake }
import ./rim { PartId, Rim, is_lowest_reachable }
import ./rod { Rod }
import ./space { Point }
import ./water { Water }
import ./weave { egg_count, first_egg }

pub data Stem { points: List<Point>, radius: F64, soak: F64, place: Place }

pub data SeenEgg { life: Egg, wetness: Wetness, is_pipping: Bool = false, ends: (Point, Point) }

pub data Scene {
  water: Water,
  stems: List<Stem>,
  reeds: List<List<Point>>,
  eggs: List<SeenEgg>,
  chicks: List<Chick>,
  tally: Tally,
  hand: Hand,
  body: Body,
  errand: Errand,
  care: Care,
  patch_count: Int,
  rim: Rim,
  // The part that she'd patch now.
  lowest: PartId?,
  // The stem that the watcher is pointing at, and the chain that joins it to the nest's heart.
  watched: StemId?,
  chain: List<StemId>,
  // Where stems touch, if the watcher asked to see that.
  contacts: List<Point>,
}

fn points_of(rod: Rod) -> List<Point> { rod.nodes.map(node => node.at) }

pub fn SeenEgg.of(lake: Lake, id: EggId) -> SeenEgg {
  (life, setting, nodes) = (lake.eggs[id], lake.setting(id), lake.heap.rods[first_egg + id].nodes)
  SeenEgg {
    life,
    wetness: setting.wetness,
    is_pipping: life.is_pipping(setting),
    ends: (nodes[0].at, nodes[1].at),
  }
}

// What the page is told follows the lake's rules as it now is.
pub spec fn Scene.is_true_to(self, lake: Lake) -> Bool {
  @stems.size == stem_count
    and (every stem: StemId { @stems[stem].place == lake.census.places[stem] })
    and (every place: Place {
      @tally.of(place) == lake.census.places.count(other => other == place)
    })
    and @tally.nest + @tally.adrift + @tally.sunk + @tally.carried == stem_count
    and @tally.nest != 1
    and @eggs.size == egg_count
    and (every id: EggId { @eggs[id].life == lake.eggs[id] })
    and @eggs.count(one => one.life != :hatched) + @chicks.size == 3
    and @patch_count == lake.patch_count
    and @rim == lake.rim()
    and @lowest == lake.part_to_patch()
    and (if @lowest is some(part) {
      is_lowest_reachable(@rim, part)
    } else {
      every part in @rim.parts { part.access != :reachable }
    })
    and (if @watched is some(stem) {
      @chain == lake.census.chain_from(stem)
    } else {
      @chain.is_empty()
    })
}

pub fn Scene.of(lake: Lake, watched: StemId? = none, shows_contacts: Bool = false) -> Scene {
  claim result.is_true_to(lake) and result.watched == watched

  rods = lake.heap.rods
  rim = lake.rim()
  Scene {
    water: lake.water,
    stems: List.filled_by(stem_count, id => Stem {
      points: points_of(rods[id]),
      radius: rods[id].radius,
      soak: rods[id].soak,
      place: lake.census.places[id],
    }),
    reeds: rods[stem_count..first_egg].map(reed => points_of(reed)),
    eggs: List.filled_by(egg_count, id => SeenEgg.of(lake, id)),
    chicks: lake.chicks,
    tally: lake.census.tally(),
    hand: lake.hand,
    body: lake.bird.body,
    errand: lake.bird.errand,
    care: lake.bird.care,
    patch_count: lake.patch_count,
    rim,
    lowest: rim.lowest_reachable(lake.bird.part),
    watched,
    chain: if watched is some(stem) { lake.census.chain_from(stem) } else { [] },
    contacts: if shows_contacts { lake.touching_places() } else { [] },
  }
}

pub fn Scene.place_of(self, grip: Grip) -> Point {
  points = @stems[grip.stem].points
  points[grip.segment].mix(points[grip.segment + 1], grip.share)
}
