// What the camper says while the player is cooking.
import ./camp { Camp }
import ./hand { Hand }
import ./straw

const opening_seconds: F32 = 8.0
const warning_seconds: F32 = 22.0
const scorching_celsius = 220

// This much straw is about enough to cover a pot.
const enough_straw = 400

pub table Advice | words: Str {
  carrying       | "Set it down anywhere. To pack it away, drop it below the ground."
  begin          | "Drag things into place, and drag in the open air to aim the dish."
  scorching      | "Something's scorching! Widen the beam, or put iron in its way."
  missing        | "The light is landing on nothing. Drag the ring onto something dark."
  clouds_near    | "The clouds are nearly here. Get all the heat you can into stone and iron."
  sun_is_in      | "It's only a small cloud."
  cover_up       | "That's the last of the sun. Bury everything in straw, before it cools."
  wait           | "All tucked in. You can hurry the clock to sunset."
  carry_on       | "The sun keeps moving, so keep an eye on the light."
}

// The most pressing thing to say.
pub fn advice_for(camp: Camp, hand: Hand) -> Advice {
  if hand.grip is :piece(id, _) and not camp.hearth.layout.pieces[id].kind.is_food() {
    return :carrying
  }

  if camp.seconds() < opening_seconds { return :begin }
  if is_scorching(camp) { return :scorching }
  if camp.have_clouds_come() {
    return if is_tucked_in(camp) { :wait } else { :cover_up }
  }

  if camp.weather.clouds_arrive - camp.seconds() < warning_seconds { return :clouds_near }
  if camp.sun().strength < 0.5 { return :sun_is_in }
  landing = camp.dish_rays.count(ray => camp.hearth.heat.first_absorber(ray.path) is not none)
  if landing * 3 < camp.dish_rays.size { :missing } else { :carry_on }
}

// Whether there's plenty of straw out, and some of it is over every part of the dinner.
fn is_tucked_in(camp: Camp) -> Bool {
  layout = camp.hearth.layout
  straw.strewn(layout.board).size >= enough_straw and camp.food().all(id => {
    corner = layout.pieces[id].place else return false
    layout.pieces[id].parts.all(part => straw.lies_over(layout.board, corner.shifted(part.offset)))
  })
}

fn is_scorching(camp: Camp) -> Bool {
  camp.food().any(id => {
    camp.hearth.layout.pieces[id].parts.any(
      part => camp.hearth.heat.cells[part.cell].celsius() > scorching_celsius
    )
  })
}
