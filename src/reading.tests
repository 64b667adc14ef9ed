import ./floor { Tile }

// Takes a picture with one P in a wall, and returns it with an o wherever that panel can be read.
fn readable(facing: Direction, range: ReadingRange, picture: [Str]) -> List<Text> {
  floor = Floor.new(picture.map(row => {
    row.char_list().map(symbol => if symbol == '.' { Tile.floor } else { Tile.wall })
  }))

  top = picture.find_where(row => row.has('P')) else panic("there's no P")
  left = picture[top].find('P') else panic("there's no P")
  mount = Mount { cell: Cell { x: left, y: top }, facing, range }

  var rows = List<Text>()
  for y, row in picture {
    var marked = ""
    for x, symbol in row.char_list() {
      marked.push_char(if can_read(floor, mount, Cell { x, y }) { 'o' } else { symbol })
    }

    rows.push(marked)
  }

  rows
}

test "a panel is read within its range, and not from behind or beside it" {
  room = [".......", "...P...", ".......", ".......", ".......", "......."]
  expect readable(:south, 1, room)[..4] == [".......", "...P...", "...o...", "......."]
  expect readable(:south, 3, room)
    == [".......", "...P...", ".ooooo.", ".ooooo.", "..ooo..", "......."]
  expect readable(:west, 2, room)[..4] == [".oo....", ".ooP...", ".oo....", "......."]
}

test "a wall hides a panel, but it can be glimpsed through a gap" {
  expect readable(:south, 9, ["#P#", "...", "###", "..."]) == ["#P#", "ooo", "###", "..."]
  expect readable(:south, 9, ["##P##", ".....", "##.##", "....."])
    == ["##P##", "ooooo", "##o##", "..o.."]
}

test "nobody reads through the crack between two corners" {
  expect readable(:south, 9, ["P##", ".#.", "#..", "..."]) == ["P##", "o#.", "#..", "..."]
}

// Says the same as the README, in floats: samples the line of sight closely, and looks for a wall.
fn can_read_by_sampling(floor: Floor, mount: Mount, cell: Cell) -> Bool {
  (normal_x, normal_y) = (F64(mount.facing.dx), F64(mount.facing.dy))
  (face_x, face_y) = (F64(mount.cell.x) + normal_x / 2.0, F64(mount.cell.y) + normal_y / 2.0)
  (dx, dy) = (F64(cell.x) - face_x, F64(cell.y) - face_y)
  if dx * normal_x + dy * normal_y <= 0.0 { return false }
  if (dx * dx + dy * dy).sqrt() > F64(mount.range) { return false }

  // In a room this small, a line that clips a corner stays in it for over 1/200 of its length.
  for sample in 1..=400 {
    along = F64(sample) / 400.0
    x = (face_x + dx * along).round().to_int() else panic("it's in the room")
    y = (face_y + dy * along).round().to_int() else panic("it's in the room")
    if floor.tile(Cell { x, y }) is not :floor { return false }
  }

  true
}

type Coordinate = Int where 0 <= it < 7
type ShortRange = Int where 1 <= it <= 9

test "reading agrees with a sampled line of sight" (
  walls: List<(Coordinate, Coordinate)>,
  at: (Coordinate, Coordinate),
  facing: Direction,
  range: ShortRange,
) {
  var rows = List.filled(7, List.filled(7, Tile.floor))
  for (x, y) in walls { rows[y][x] = :wall }
  rows[at.1][at.0] = :wall
  floor = Floor.new(rows)
  mount = Mount { cell: Cell { x: at.0, y: at.1 }, facing, range }
  for y in -1..=7 {
    for x in -1..=7 {
      cell = Cell { x, y }
      expect can_read(floor, mount, cell) == can_read_by_sampling(floor, mount, cell)
    }
  }
}
