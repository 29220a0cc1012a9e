import ./material { Material }

// Lays a drawing on the ground, with its left end at a column. `#` is stone, `g` is glass, `s` is
// straw and `p` is potato. Cells are numbered in the order that they're read.
fn scene(drawing: [Str], left: Int = 50) -> (Board, Heat) {
  var board = Board.new(), heat = Heat.new()
  for y, row in drawing {
    for x, mark in row.bytes {
      material = material_of(mark) else continue
      id = heat.add(material)
      board.set(
        spot(left + x, rows - drawing.size + y),
        if mark == 's' { :straw(id) } else { :solid(id) },
      )
    }
  }

  (board, heat)
}

table material_of(mark: u8) -> Material? {
  '#'  => :stone
  'g'  => :glass
  's'  => :straw
  'p'  => :tuber
  else => none
}

fn survey(drawing: [Str], wind: Percent = 0) -> Contacts {
  (board, heat) = scene(drawing)
  Contacts.survey(board, heat, wind)
}

fn Contacts.between(self, a: CellId, b: CellId) -> List<Int> {
  @links.filter(link => link.a == a and link.b == b).map(link => Int(link.conductance))
}

fn Contacts.losses(self, cell: CellId, sink: Sink) -> List<Int> {
  @leaks.filter(leak => leak.cell == cell and leak.sink == sink).map(leak => Int(leak.conductance))
}

test "a stone loses heat to the ground by its underside, and to the air by the other three" {
  (board, cold) = scene(["#"], left: each(0, 50, columns - 1))
  var heat = cold
  contacts = Contacts.survey(board, heat, 0)
  expect contacts.losses(0, :ground) == [39] and contacts.losses(0, :air) == [74, 74, 74]

  heat.shine([0], 3_058_824)  // This warms it by 100 degrees.
  contacts.pass_heat(edit heat)
  expect 3850 < heat.lost_to_ground <= 3900 and 22_000 < heat.lost_to_air <= 22_200
}

test "a stone that's held up loses nothing to the ground, and a buried one nothing to the air" {
  (held, buried) = (survey(["#", "."]), survey([".s.", "s#s"]))
  expect held.losses(0, :ground).is_empty() and held.losses(0, :air).size == 4
  expect buried.losses(2, :ground) == [39] and buried.losses(2, :air).is_empty()
}

test "wind and glowing both add to what the air takes, and not to what the ground does" {
  windy = survey(["#"], wind: 100)
  expect windy.losses(0, :air) == [220, 220, 220] and windy.losses(0, :ground) == [39]

  (board, cold) = scene(["#"])
  var heat = cold
  heat.shine([0], 12_235_295)  // This takes it to 420 °C.
  glowing = Contacts.survey(board, heat, 0)
  expect glowing.losses(0, :air) == [148, 148, 148] and glowing.losses(0, :ground) == [39]
}

test "touching cells pass heat at the rate of their two materials, and corners pass none" {
  expect survey(["##"]).between(0, 1) == [6000] and survey(["p", "p"]).between(0, 1) == [800]
  expect survey(["#p"]).between(0, 1) == [1411] and survey(["s", "#"]).between(0, 1) == [79]
  expect survey(["gg"]).between(0, 1) == [900]
  expect survey(["#.", ".#"]).links.is_empty() and survey(["#.#"]).links.is_empty()
}

test "a dry crust passes heat half as fast" {
  (board, wet) = scene(["pp"])
  var heat = wet
  for id in 0..2 { heat.shine([id], 19_000_000) }
  expect Contacts.survey(board, heat, 0).between(0, 1) == [400]
}

test "trapped air passes heat from wall to wall and to the ground, and little of it to glass" {
  stone = survey([".##.", "#..#"])
  expect stone.between(2, 3) == [249] and stone.losses(0, :ground) == [39]
  expect stone.losses(0, :air).size == 2 and stone.is_trapped(spot(51, rows - 1))
  expect survey([".##.", "#..g"]).between(2, 3) == [31]
  expect survey([".##.", "g..#"]).between(2, 3) == [31]

  holed = survey([".#..", "#..#"])
  expect holed.between(2, 3).is_empty() and not holed.is_trapped(spot(51, rows - 1))
}

test "it's the hotter wall whose glow crosses trapped air" {
  (board, cold) = scene([".##.", "#..#"])
  var heat = cold
  heat.shine([each(2, 3)], 12_235_295)  // This takes it to 420 °C.
  expect Contacts.survey(board, heat, 0).between(2, 3) == [478]
}

test "air is outdoors if it's open to the top of the board, or to either side" {
  for (drawing, left, place) in [
    (["##", ".#"], 0, spot(0, rows - 1)),
    (["##", "#."], columns - 2, spot(columns - 1, rows - 1)),
  ] {
    (board, heat) = scene(drawing, left: left)
    expect not Contacts.survey(board, heat, 0).is_trapped(place)
  }

  expect not survey(List.filled(rows, "#.#")).is_trapped(spot(51, rows - 1))
}

// Whether air can get out of a heap that's four rows high, found the slow way.
fn is_open(board: Board, from: Spot) -> Bool {
  var reached: List<Spot> = [from], next = 0
  while next < reached.size {
    place = copy reached[next]
    if place.x < 0 or place.y < rows - 4 { return true }
    for (x, y) in [(1, 0), (-1, 0), (0, 1), (0, -1)] {
      beside = spot(place.x + x, place.y + y)
      if board.at(beside) == :air and not reached.has(beside) { reached.push(beside) }
    }

    next += 1
  }

  false
}

type Mark = air | stone | straw

test "in any heap, every side of every cell has just the contact that it should" (
  marks: [[Mark; 6]; 4],
) {
  drawing = marks.map(row => row.map(mark => [".", "#", "s"][Int(mark)]).join(""))
  (board, heat) = scene(drawing.map(row => row[..]), left: 0)
  var links = List<(CellId, CellId)>(), leaks = List<(CellId, Sink)>()
  for x in 0..6 {
    for y in rows - 4..rows {
      id = board.at(spot(x, y)).cell() else continue
      for (across, down) in [(1, 0), (-1, 0), (0, 1), (0, -1)] {
        var facing = spot(x + across, y + down)
        if board.at(facing) == :air and is_open(board, facing) {
          leaks.push((id, :air))
          continue
        }

        while board.at(facing) == :air { facing = spot(facing.x + across, facing.y + down) }
        if board.at(facing).cell() is some(other) {
          if across + down > 0 { links.push((min(id, other), max(id, other))) }
        } else {
          leaks.push((id, :ground))
        }
      }
    }
  }

  contacts = Contacts.survey(board, heat, 0)
  expect contacts.links.map(link => (link.a, link.b)).sorted() == links.sorted()
  expect contacts.leaks.map(leak => (leak.cell, Int(leak.sink))).sorted()
    == leaks.map(((id, sink)) => (id, Int(sink))).sorted()
}
