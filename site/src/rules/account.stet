// Where the afternoon's sunlight is now, under the headings that the player sees.
import ./cell { Cell }
import ./heat { Heat }
import ./material { cooks_above }

pub data Account { in_food: Int, in_gear: Int, to_air: Int, to_ground: Int, as_steam: Int }

pub fn Account.of(heat: Heat) -> Account {
  claim result.stored() == heat.cells.sum(cell => cell.heat)
  claim result.stored() + result.lost() == heat.absorbed

  // Each part is under its own heading.
  claim result.in_food == heat.cells.sum(cell => heat_if_edible(cell))
  claim result.to_air == heat.lost_to_air and result.to_ground == heat.lost_to_ground
  claim result.as_steam == heat.lost_as_steam

  var in_food = 0, in_gear = 0
  for done, cell in heat.cells {
    invariant in_food + in_gear == heat.cells[..done].sum(it => it.heat)
    invariant in_food == heat.cells[..done].sum(it => heat_if_edible(it))

    if is_food(cell) { in_food += cell.heat } else { in_gear += cell.heat }
  }

  Account {
    in_food,
    in_gear,
    to_air: heat.lost_to_air,
    to_ground: heat.lost_to_ground,
    as_steam: heat.lost_as_steam,
  }
}

pub fn Account.stored(self) -> Int { @in_food + @in_gear }

pub fn Account.lost(self) -> Int { @to_air + @to_ground + @as_steam }

fn is_food(cell: Cell) -> Bool { cooks_above(cell.material) is not none }

spec fn heat_if_edible(cell: Cell) -> Int {
  if cell.material is :tuber | :fruit | :dough | :egg { cell.heat } else { 0 }
}
