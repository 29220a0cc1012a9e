// Follows sunlight to the board, both straight from the sky and by way of the dish.
import shading { Vec2, vec2 }
import ./board { Board, Spot, Square, columns, rows, spot }
import ./dish { Dish, half_length, mirrored }
import ./heat { CellId, Heat }
import ./weather { Sun }

// The heat that full sun brings in one tick, for each cell of its width.
const sunlight: F32 = 7000.0

// The dish is round, so it reaches farther into the picture than a pot does, and gathers this many
// times the light for its width. The foil sends most of that on.
const dish_depth: F32 = 5.5
const foil_shine: F32 = 0.85

pub const dish_rays = 56
const sky_ray_spacing: F32 = 2.0

// A ray that meets nothing is followed this far.
const longest_ray: F32 = 260.0

// `path` is every cell on the ray's line, nearest first, and `distances` is how far along the line
// each one begins. `crossed` is the squares that it goes through, full or empty.
pub data Ray {
  from: Vec2,
  heading: Vec2,
  energy: u32,
  path: List<CellId> = [],
  distances: List<F32> = [],
  crossed: ProofOnly<List<Spot>> = proof_only([]),
}

// The ray goes from square to square with no gaps, and its path is everything that's in them on
// this board, be it solid or straw.
spec fn Ray.is_traced_on(self, board: Board) -> Bool {
  is_unbroken(@crossed) and @path == @crossed.flat_map(place => cells_in(board.at(place)))
}

pub spec fn are_traced_on(rays: [Ray], board: Board) -> Bool {
  every ray in rays { ray.is_traced_on(board) }
}

// Whether a cell is in the ray's way, with nothing but glass in front of it.
pub spec fn Ray.meets_first(self, id: Int, heat: Heat) -> Bool {
  any at, met in @path {
    met == id and every nearer in 0..at { heat.cells.get(@path[nearer])?.material == :glass }
  }
}

spec fn is_unbroken(walk: [Spot]) -> Bool {
  every i in 1..walk.size {
    (walk[i].x - walk[i - 1].x).abs() + (walk[i].y - walk[i - 1].y).abs() == 1
  }
}

spec fn cells_in(square: Square) -> [CellId] {
  match square {
    :solid(id) | :straw(id) => [id]
    :air | :ground => []
  }
}

// Where a ray stops: on the first thing that absorbs it, on the ground, or out of sight.
pub fn Ray.end(self, heat: Heat) -> Vec2 {
  if heat.first_absorber(@path) is some(at) { return @from + @heading * @distances[at] }
  to_ground = if @heading.y > 0.0 { (F32(rows) - @from.y) / @heading.y } else { longest_ray }
  @from + @heading * min(to_ground, longest_ray)
}

// The rays that leave the foil. Any part of it that's in the shadow of a pot sends none.
pub fn from_dish(dish: Dish, sun: Sun, board: Board, heat: Heat) -> List<Ray> {
  claim are_traced_on(result, board)

  var rays = List<Ray>()
  if sun.strength == 0.0 { return rays }

  spacing = 2.0 * half_length / F32(dish_rays)
  for number in 0..dish_rays {
    along = (F32(number) + 0.5) * spacing - half_length
    (point, normal) = (dish.point_at(along), dish.normal_at(along))
    if heat.first_absorber(cast(board, point, sun.toward, 0).path) is not none { continue }
    width = normal.dot(sun.toward) * spacing * dish_depth * foil_shine
    rays.push(cast(board, point, mirrored(sun.toward, normal), energy_of(sun, width)))
  }

  rays
}

// The rays that fall straight on the board, evenly spaced from its top left to its bottom right.
pub fn from_sky(sun: Sun, board: Board) -> List<Ray> {
  claim are_traced_on(result, board)

  if sun.strength == 0.0 { return [] }

  across = sun.toward.perpendicular()
  width = across.dot(vec2(F32(columns), F32(rows)))
  List.filled_by((width / sky_ray_spacing).to_int_clamped(0, 999), number => {
    from = across * ((F32(number) + 0.5) * sky_ray_spacing) + sun.toward * F32(columns + rows)
    cast(board, from, sun.toward * -1.0, energy_of(sun, sky_ray_spacing))
  })
}

fn energy_of(sun: Sun, width: F32) -> u32 {
  u32((sunlight * sun.strength * width).to_int_clamped(0, 1_000_000))
}

// Walks a line across the board. Each step crosses one side of a square and never a corner, so no
// square that the line touches is skipped.
fn cast(board: Board, from: Vec2, heading: Vec2, energy: u32) -> Ray {
  claim result.is_traced_on(board) and result.energy == energy

  var ray = Ray { from, heading, energy }
  pace = vec2(pace_of(heading.x), pace_of(heading.y))
  (to_origin, to_far_corner) = (from * -1.0 * pace, (vec2(F32(columns), F32(rows)) - from) * pace)
  (enters, leaves) = (to_origin.min(to_far_corner), to_origin.max(to_far_corner))
  last = min(leaves.x, leaves.y)

  var distance = max(max(enters.x, enters.y), 0.0)
  var place = Spot.under(from + heading * (distance + 0.001))
  step = spot(if pace.x > 0.0 { 1 } else { -1 }, if pace.y > 0.0 { 1 } else { -1 })
  var next = (place.center() + step.corner() * 0.5 - from) * pace
  while distance < last {
    invariant ray.is_traced_on(board) and is_unbroken(ray.crossed + [place])

    ray.crossed = proof_only(ray.crossed + [place])
    if board.at(place).cell() is some(id) {
      ray.path.push(id)
      ray.distances.push(distance)
    }

    distance = min(next.x, next.y)
    if next.x < next.y {
      place.x += step.x
      next.x += pace.x.abs()
    } else {
      place.y += step.y
      next.y += pace.y.abs()
    }
  }

  ray
}

// How far a ray goes for each unit that it gains along one axis.
fn pace_of(heading: F32) -> F32 {
  if heading.abs() < 0.000001 { 1_000_000.0 } else { 1.0 / heading }
}
