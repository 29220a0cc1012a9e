// What the page's panels show, read off the world at each frame.
import shading { Camera2d, Vec2, vec2 }
import ./art/dinner
import ./art/scene { view_for }
import ./commands { Pace }
import ./marks { times_over }
import ./rules/account { Account }
import ./rules/advice { advice_for }
import ./rules/afternoon { Afternoon, gear }
import ./rules/camp { Camp, Spoonfuls }
import ./rules/hand { Grip, Tool }
import ./rules/log { Entry, Times }
import ./rules/probe
import ./rules/serving { Serving }
import ./world { World }

// `is_unpacked` has an entry for each piece of gear. `opened` is how many pieces of dinner have
// been sliced open, or none before sunset. `keyed_hand` is where the keys have put the hand, from
// (0, 0) at the top left of the window to (1, 1). `probe`, `seconds`, `account`, `dinner` and
// `opened` are of the camp that's shown, and the rest are always of the present. `times` is empty
// except at sunset, and there's a `log` only during a look.
pub data Report {
  afternoon: Afternoon,
  tool: Tool,
  spoonfuls: Spoonfuls,
  within_reach: Grip,
  is_unpacked: List<Bool>,
  is_following: Bool,
  is_camper_cooking: Bool,
  words: Text,
  probe: Text?,
  keyed_hand: Vec2?,
  pace: Pace,
  is_looking_back: Bool,
  present_seconds: F32,
  seconds: F32,
  account: Account,
  dinner: List<Serving>,
  opened: Size?,
  times: List<Times>,
  log: Log?,
}

// `foods` has each one's entry at every mark so far, and `mark` is the one that's being looked at.
// `tags` is a point on each food at that mark, measured as `keyed_hand` is.
pub data Log { foods: List<List<Entry>>, mark: Size, tags: List<Vec2> }

pub fn Report.of(world: World, window: Vec2) -> Report {
  (camp, shown, camera) = (world.camp, world.camp_shown(), view_for(window))
  (player, is_looking_back) = (world.player, world.is_looking_back())
  pointing = player.pointing(is_looking_back: is_looking_back)
  can_probe = is_looking_back or (player.hand.grip == :empty and not camp.has_sun_set())
  Report {
    afternoon: camp.afternoon,
    tool: player.hand.tool,
    spoonfuls: camp.spoonfuls,
    within_reach: player.hand_shown(is_looking_back: is_looking_back).within_reach(camp),
    is_unpacked: camp.hearth.layout.pieces[..gear.size].map(piece => piece.place is not none),
    is_following: camp.is_following,
    is_camper_cooking: world.cook is not none,
    words: world.cook?.words else advice_for(camp, player.hand).words,
    probe: if can_probe and pointing?.at is some(at) {
      probe.describe(shown.hearth, at)
    } else {
      none
    },
    keyed_hand: if pointing is some(it) and it.is_by_keys {
      in_window(it.at, camera)
    } else {
      none
    },
    pace: world.pace,
    is_looking_back,
    present_seconds: camp.seconds(),
    seconds: shown.seconds(),
    account: Account.of(shown.hearth.heat),
    dinner: shown.dinner(),
    opened: count_opened(world),
    times: if shown.has_sun_set() { times_over(world.marks, camp) } else { [] },
    log: world.looking_at.map(mark => Log {
      foods: log_of(world),
      mark,
      tags: tags_of(shown, camera),
    }),
  }
}

fn log_of(world: World) -> List<List<Entry>> {
  List.filled_by(world.camp.food().size, food => world.marks.map(mark => mark.log[food]))
}

// A tag is on a food's far shoulder, so it hides neither the heart nor the side that the beam
// burns.
fn tags_of(camp: Camp, camera: Camera2d) -> List<Vec2> {
  camp.food().map(id => {
    food = camp.hearth.layout.pieces[id]
    center = food.center() else panic("a food is in the pack")
    in_window(center + food.kind.half_size() * vec2(0.5, -0.55), camera)
  })
}

fn in_window(point: Vec2, camera: Camera2d) -> Vec2 { (point - camera.top_left) / camera.size }

fn count_opened(world: World) -> Size? {
  if not world.camp_shown().has_sun_set() { return none }
  dinner.portions(world.camp, world.stage.since_sunset).count(portion => portion.open > 0.5)
}
