// The things that the camper has brought or found. Each has one outline, from which the rules cut
// its cells and the shaders draw it, so what's seen is what's simulated.
import shading { Vec2, abs, sin, vec2 }
import ./material { Material, cooks_above }

// Sizes are in cells.
pub table Kind | label: Str   | material: Material | width: Int | height: Int {
  pot          | "Big pot"    | :iron              | 44         | 23
  small_pot    | "Small pot"  | :iron              | 28         | 22
  dome         | "Glass dome" | :glass             | 60         | 37
  slab         | "Slab"       | :stone             | 38         | 8
  cobble       | "Cobble"     | :stone             | 14         | 10
  potato       | "Potato"     | :tuber             | 15         | 11
  yam          | "Yam"        | :tuber             | 26         | 13
  apple        | "Apple"      | :fruit             | 11         | 10
  loaf         | "Loaf"       | :dough             | 20         | 12
  egg          | "Egg"        | :egg               | 9          | 7
}

pub fn Kind.is_food(self) -> Bool { self is :potato | :yam | :apple | :loaf | :egg }

// What's served as dinner is just what can cook.
claim every kind: Kind { kind.is_food() == (cooks_above(kind.material) is not none) }

pub fn Kind.is_pot(self) -> Bool { self is :pot | :small_pot }

pub fn Kind.half_size(self) -> Vec2 { vec2(F32(@width), F32(@height)) / 2.0 }

// About how far a point is outside the outline, or below zero if it's inside. The point is
// measured from the middle of the thing, with y running down.
pub fn Kind.distance(self, at: Vec2) -> F32 {
  half = @half_size()
  match self {
    :pot | :small_pot => pot_distance(at, half)
    :dome => dome_distance(at, half)
    :slab => box_distance(vec2(at.x + sin(at.y * 0.5) * 0.4, at.y), half - vec2(0.4, 0.0), 2.6)
    :cobble => pebble_distance(at, half, 2.7)
    :potato => pebble_distance(at, half, 2.35) + 0.12 + sin(at.x * 0.6 + at.y * 0.5) * 0.2
    :yam => pebble_distance(vec2(at.x, at.y + sin(at.x * 0.24) * 0.5), half - vec2(0.0, 0.3), 1.9)
    :apple => max(pebble_distance(at, half, 2.3), 1.6 - (at + vec2(0.0, half.y + 0.6)).length())
    :loaf => max(pebble_distance(at - vec2(0.0, 2.0), half + vec2(0.0, 2.0), 2.4), at.y - half.y)
    :egg => pebble_distance(vec2(at.x, at.y * (1.0 + at.x * 0.03)), half, 2.0)
  }
}

// Walls are two cells thick, so that neither air nor light slips between their corners.
const wall: F32 = 2.0

// The outside of a pot, without its rim and its knob.
pub fn pot_body_distance(at: Vec2, half: Vec2) -> F32 {
  box_distance(at - vec2(0.0, 1.5), half - vec2(2.0, 1.5), 4.5)
}

fn pot_distance(at: Vec2, half: Vec2) -> F32 {
  body = pot_body_distance(at, half)
  rim = box_distance(at + vec2(0.0, half.y - 7.0), vec2(half.x, 1.0), 0.9)
  knob = box_distance(at + vec2(0.0, half.y - 2.0), vec2(2.6, 2.0), 1.4)
  max(min(body, min(rim, knob)), -body - wall)
}

// The outside of a dome, as if it went on below its open end.
pub fn dome_body_distance(at: Vec2, half: Vec2) -> F32 {
  box_distance(at - vec2(0.0, half.y + 3.0), vec2(half.x, half.y * 2.0), 21.0)
}

fn dome_distance(at: Vec2, half: Vec2) -> F32 {
  body = dome_body_distance(at, half)
  knob = (at + vec2(0.0, half.y - 2.0)).length() - 2.0
  max(max(min(body, knob), -body - wall), at.y - half.y)
}

pub fn box_distance(at: Vec2, half: Vec2, corner: F32) -> F32 {
  outside = at.abs() - half + corner
  outside.max(Vec2.zero()).length() + min(max(outside.x, outside.y), 0.0) - corner
}

// A squareness of 2 gives an ellipse, and more than that gives it shoulders.
fn pebble_distance(at: Vec2, half: Vec2, squareness: F32) -> F32 {
  across = max(abs(at.x / half.x), 0.001).pow(squareness)
  down = max(abs(at.y / half.y), 0.001).pow(squareness)
  ((across + down).pow(1.0 / squareness) - 1.0) * min(half.x, half.y)
}
