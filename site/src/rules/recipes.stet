// How the camper would cook each dinner.
import shading { vec2 }
import ./afternoon { Afternoon, big_pot, cobble, dome, first_food, slab }
import ./cook { Step, carrying_y }
import ./layout { PieceId }

const strewing_y: F32 = 4.0

pub fn recipe_for(afternoon: Afternoon) -> List<Step> {
  claim not result.has(:press(:baste))

  match afternoon {
    :potatoes => potatoes()
    :patchy => patchy()
    :windy => windy()
    :early_front => early_front()
  }
}

// She spoils one potato on purpose, which leaves the player a score to beat.
fn potatoes() -> List<Step> {
  say("I'll show you how. Take over whenever you like.")
    + carry(first_food, 14.0, 54.0)
    + aim(22.0, 60.0)
    + carry(slab, 76.0, 56.0)
    + carry(big_pot, 78.0, 40.0)
    + carry(first_food + 1, 70.0, 44.0)
    + carry(first_food + 2, 86.0, 44.0)
    + carry(dome, 77.0, 41.0)
    + at(12.0, "The quick way is to put a potato right in the beam…")
    + at(38.0, "…which burns the skin, and leaves the heart raw.")
    + carry(first_food, 126.0, 54.0)
    + aim(64.0, 54.0)
    + at(45.0, "Better to heat stone and iron. Glass lets the light in, and keeps the wind off.")
    + at(65.0, "The sun keeps moving, so I keep turning the dish.")
    + at(85.0, "Clouds. The potatoes aren't done, but the slab is full of sunshine.")
    + at(108.0, "Straw will keep the heat in.")
    + put_away(dome)
    + bury(53.0, 103.0, passes: 3)
    + at(135.0, "No sun at all, and it's still cooking. Now we wait.")
}

fn patchy() -> List<Step> {
  say("These cook at a low heat, so they go in the pot together.")
    + put_away(slab)
    + carry(big_pot, 50.0, 48.0)
    + carry(first_food, 61.0, 53.0)
    + carry(first_food + 1, 38.0, 52.0)
    + carry(first_food + 2, 50.0, 52.0)
    + aim(42.0, 52.0)
    + at(14.0, "With no glass, straw on the shady side will see us through the gaps.")
    + bury(56.0, 76.0, passes: 2)
    + at(104.0, "That's the last of the sun. Now the sunny side gets tucked in too.")
    + bury(25.0, 50.0, passes: 4)
}

fn windy() -> List<Step> {
  say("With no pots, I'll heat stones, under glass and out of the wind.")
    + carry(cobble, 46.0, 47.0)
    + carry(cobble + 1, 61.0, 47.0)
    + carry(dome, 56.0, 41.0)
    + aim(48.0, 53.0)
    + at(112.0, "The stones are roaring hot, and the clouds are near. In goes dinner.")
    + put_away(dome)
    + carry(cobble, 30.0, 55.0)
    + carry(cobble + 1, 82.0, 55.0)
    + carry(first_food + 1, 46.0, 46.0)
    + carry(first_food, 64.0, 46.0)
    + carry(cobble, 46.0, 36.0)
    + carry(cobble + 1, 64.0, 35.0)
    + bury(36.0, 76.0, passes: 3)
    + at(135.0, "A hot stone under straw keeps cooking.")
}

fn early_front() -> List<Step> {
  say("There's no time to cook it in the sun. I'll store all the heat I can.")
    + put_away(slab)
    + carry(big_pot, 50.0, 48.0)
    + carry(first_food, 52.0, 50.0)
    + aim(40.0, 52.0)
    + carry(dome, 50.0, 41.0)
    + at(62.0, "It's barely begun. Straw will have to do the rest.")
    + put_away(dome)
    + bury(27.0, 73.0, passes: 3)
}

fn say(words: Str) -> List<Step> { [:say(words)] }

fn at(seconds: F32, words: Str) -> List<Step> { [:wait_until(seconds), :say(words)] }

fn carry(id: PieceId, x: F32, y: F32) -> List<Step> {
  [:fetch(id), :lift, :go(vec2(x, carrying_y)), :go(vec2(x, y)), :release]
}

fn put_away(id: PieceId) -> List<Step> {
  [:fetch(id), :lift, :go(vec2(20.0, carrying_y)), :go(vec2(20.0, 68.0)), :release]
}

fn aim(x: F32, y: F32) -> List<Step> {
  [:reach_for_focus, :press(:hand), :go(vec2(x, y)), :release]
}

// Strews straw back and forth between two columns.
fn bury(left: F32, right: F32, passes: Int) -> List<Step> {
  var steps: List<Step> = [:go(vec2(left, strewing_y)), :press(:straw)]
  for pass in 0..passes {
    steps.push(:go(vec2(if pass % 2 == 0 { right } else { left }, strewing_y)))
  }

  steps.push(:release)
  steps
}
