// A rod is a string of nodes that bends but doesn't stretch. Loose stems, standing reeds and eggs
// are all rods. Masses are counted in nodes of a stem, so a force is also that node's acceleration.
import ./space { Point, origin, point }
import ./water { Water, bank_radius }

pub const gravity = 981.0

// A stem that's just under the surface takes about this many seconds to get most of the way soaked.
const soaking_seconds = 200.0
const drying_seconds = 120.0
const dry_density = 0.33

const water_drag = 9.0
const air_drag = 1.5
const reed_spring = 420.0

// This keeps a stem from jumping through its neighbors.
pub const top_speed = 200.0

pub data Node {
  at: Point,
  velocity: Point = origin,
  // The rest are worked out afresh for each step, or for each substep in the case of `was`.
  was: Point = origin,
  surface: F64 = 0.0,
  flow: Point = origin,
  load: Point = origin,
  // Whatever has hold of it may steady it, by adding to the air's drag.
  drag: F64 = air_drag,
}

// A stem's `curl` is its natural curve, in radians at each node, and `sodden_density` is how heavy
// it can get, where water is 1. A reed springs back to a line that goes up by `rise` at each node.
// A hatched egg only keeps its place in the list. It doesn't move, and nothing meets it.
pub type Kind =
  | stem(curl: F64, sodden_density: F64)
  | reed(root: Point, rise: Point)
  | egg
  | hatched

pub data Rod {
  kind: Kind,
  nodes: List<Node>,
  radius: F64,
  // The distance between one node and the next.
  span: F64,
  // This goes from 0 for a dry stem to 1 for one that can hold no more.
  soak: F64 = 0.0,
}

// However they've moved or soaked, none has been added, dropped, cut or swapped for another.
pub spec fn are_same_rods(now: [Rod], before: [Rod]) -> Bool {
  now.size == before.size and every id, rod in now {
    identical(rod, Rod { ..before[id], nodes: rod.nodes, soak: rod.soak })
      and rod.nodes.size == before[id].nodes.size
  }
}

pub fn Rod.through(kind: Kind, places: [Point], radius: F64) -> Rod {
  require places.size >= 2

  Rod { kind, nodes: places.map(at => Node { at }), radius, span: (places[1] - places[0]).length() }
}

// A stem's middle node. An egg has none, so it has clutch.middle_of and clutch.end_of instead.
pub fn Rod.middle(self) -> Point { @nodes[@nodes.size / 2].at }

// The point that's `share` of the way from one node to the next.
pub fn Rod.along(self, segment: Int, share: F64) -> Point {
  @nodes[segment].at.mix(@nodes[segment + 1].at, share)
}

pub fn Rod.density(self) -> F64 {
  match @kind {
    :stem(_, sodden_density) => space.mix(dry_density, sodden_density, @soak)
    :reed(_, _) => 1.0
    :egg | :hatched => 1.12
  }
}

// How far a push moves one of its nodes, which is one over that node's mass.
pub fn Rod.give(self) -> F64 {
  match @kind {
    :stem(_, _) => 1.0
    :reed(_, _) => 0.3
    :egg | :hatched => 0.5
  }
}

// How much of a node is under water, from 0 to 1.
fn immersion(node: Node, radius: F64) -> F64 {
  ((node.surface - node.at.z) / (2.0 * radius) + 0.5).clamp(0.0, 1.0)
}

pub fn Rod.is_under_water(self) -> Bool { @nodes.all(node => immersion(node, @radius) == 1.0) }

pub fn Rod.is_on_bed(self) -> Bool { @nodes.any(node => node.at.z < @radius + 0.1) }

// Begins a step. A stem soaks faster the deeper it is, and dries where it's clear of the water.
pub fn Rod.feel(edit self, water: Water, seconds: F64) {
  var change = 0.0
  for edit node in @nodes {
    node.surface = water.height_at(node.at)
    node.flow = water.flow_at(node.at) * (node.at.z / water.level).clamp(0.0, 1.0)
    node.load = origin
    node.drag = air_drag
    wet = immersion(node, @radius)
    pressure = 1.0 + max(node.surface - node.at.z - 8.0, 0.0)
    soaking = wet * pressure * (1.0 - @soak) / soaking_seconds
    change += if wet > 0.0 { soaking } else { -@soak / drying_seconds }
  }

  @soak = (@soak + change / F64(@nodes.size) * seconds).clamp(0.0, 1.0)
}

// Begins a substep, by moving each node as if it were alone.
pub fn Rod.coast(edit self, seconds: F64) {
  if @kind is :hatched { return }
  (density, give) = (@density(), @give())
  for i, edit node in @nodes {
    wet = immersion(node, @radius)
    force = match @kind {
      :reed(root, rise) => (root + rise * F64(i) - node.at) * reed_spring
      else => point(0.0, 0.0, (wet - density) * gravity)
    }

    drag = (node.flow - node.velocity) * (wet * water_drag) - node.velocity * node.drag
    node.velocity += (force + drag + node.load * give) * seconds
    node.was = node.at
    node.at += space.limited(node.velocity, top_speed) * seconds
  }
}

// Moves the nodes back toward the rod's own length and curve.
pub fn Rod.keep_shape(edit self) {
  match @kind {
    :stem(curl, _) => @straighten(curl, space.mix(0.5, 0.16, @soak))
    :reed(root, _) => {
      @straighten(0.0, 0.9)
      @nodes[0].at = root
    }
    :egg | :hatched => {}
  }

  for i in 1..@nodes.size {
    step = @nodes[i].at - @nodes[i - 1].at
    excess = step * (0.5 - 0.5 * @span / (step.length() + 1e-9))
    @nodes[i - 1].at += excess
    @nodes[i].at -= excess
  }
}

// A curved stem lies flat, so its natural bend is always to the side.
fn Rod.straighten(edit self, curl: F64, stiffness: F64) {
  for i in 2..@nodes.size {
    (before, here, after) = (@nodes[i - 2].at, @nodes[i - 1].at, @nodes[i].at)
    natural = point(before.y - after.y, after.x - before.x, 0.0) * (curl / 2.0)
    kink = (before + after - here * 2.0 - natural) * (stiffness / 6.0)
    @nodes[i - 2].at -= kink
    @nodes[i - 1].at += kink * 2.0
    @nodes[i].at -= kink
  }
}

// Ends a substep. The mud and the bank stop whatever reaches them, and each node keeps the speed
// that it really had.
pub fn Rod.come_to_rest(edit self, seconds: F64) {
  if @kind is :hatched { return }
  for edit node in @nodes {
    if node.at.z < @radius and @kind is not :reed(_, _) {
      node.at = space.at_height(node.at.mix(node.was, 0.05), @radius)
    }

    radius = space.radius_of(node.at)
    if radius > bank_radius {
      node.at = space.at_height(node.at * (bank_radius / radius), node.at.z)
    }

    node.velocity = (node.at - node.was) * (1.0 / seconds)
  }
}
