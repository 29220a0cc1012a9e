// The afternoons that there are to play: what's for dinner, and what the sky will do.
import ./shape { Kind }
import ./weather { Weather }

pub table Afternoon | title: Str       | brief: Str {
  potatoes          | "Three potatoes" | "Three potatoes, and clouds by a quarter to five."
  patchy            | "Patchy sky"     | "An egg and two apples scorch easily, and the sun keeps going in."
  windy             | "A stiff breeze" | "A loaf and a potato to bake, in a wind that strips the heat away."
  early_front       | "An early front" | "One huge yam, and the sun is gone by a quarter to four."
}

// Every afternoon has the same gear, and its food comes after that in the list of pieces.
pub const gear: List<Kind> = [:pot, :small_pot, :dome, :slab, :cobble, :cobble]

pub fn Afternoon.menu(self) -> List<Kind> {
  match self {
    :potatoes => [:potato, :potato, :potato]
    :patchy => [:egg, :apple, :apple]
    :windy => [:loaf, :potato]
    :early_front => [:yam]
  }
}

pub fn Afternoon.weather(self) -> Weather {
  match self {
    :potatoes => Weather { clouds_arrive: 110.0, wind: 5 }
    :patchy => Weather { clouds_arrive: 110.0, passing: [24.0, 52.0, 68.0, 90.0], wind: 20 }
    :windy => Weather { clouds_arrive: 130.0, passing: [60.0], wind: 90 }
    :early_front => Weather { clouds_arrive: 70.0, wind: 15 }
  }
}

pub fn Afternoon.next(self) -> Afternoon { Afternoon.all[(Int(self) + 1) % Afternoon.all.size] }
