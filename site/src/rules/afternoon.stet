// The afternoons that there are to play: what's for dinner, and what the sky will do.
import ./shape { Kind }
import ./weather { Weather }

pub table Afternoon | title: Str       | brief: Str {
  potatoes          | "Three potatoes" | "Three potatoes, and clouds by a quarter to five."
  patchy            | "Patchy sky"     | "An egg and two apples. The glass is broken, and the sun keeps going in."
  windy             | "A stiff breeze" | "A loaf and a potato, in a wind, and the pots were left at home."
  early_front       | "An early front" | "One huge yam, and the sun is gone by half past three."
}

// The list of pieces always begins with this gear, and the food comes after it.
pub const gear: List<Kind> = [:pot, :small_pot, :dome, :slab, :cobble, :cobble]

// These are positions in that list.
pub const big_pot = 0
pub const small_pot = 1
pub const dome = 2
pub const slab = 3
pub const cobble = 4
pub const first_food = gear.size

pub fn Afternoon.menu(self) -> List<Kind> {
  match self {
    :potatoes => [:potato, :potato, :potato]
    :patchy => [:egg, :apple, :apple]
    :windy => [:loaf, :potato]
    :early_front => [:yam]
  }
}

// Whether the camper has this piece of gear with her.
pub fn Afternoon.has(self, kind: Kind) -> Bool {
  match self {
    :patchy => kind != :dome
    :windy => not kind.is_pot()
    :potatoes | :early_front => true
  }
}

pub fn Afternoon.weather(self) -> Weather {
  match self {
    :potatoes => Weather { clouds_arrive: 110.0, wind: 5 }
    :patchy => Weather { clouds_arrive: 110.0, passing: [24.0, 52.0, 68.0, 90.0], wind: 20 }
    :windy => Weather { clouds_arrive: 120.0, wind: 90 }
    :early_front => Weather { clouds_arrive: 60.0, wind: 15 }
  }
}

pub fn Afternoon.next(self) -> Afternoon { Afternoon.all[(Int(self) + 1) % Afternoon.all.size] }
