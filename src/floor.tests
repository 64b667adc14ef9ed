import ./plan_file

const start = Cell { x: 0, y: 0 }
const middle = Cell { x: 1, y: 0 }
const end = Cell { x: 2, y: 0 }

fn corridor(between: Tile) -> Floor { Floor.new([[:entrance, between, :floor], [:floor, :floor]]) }

test "a door is passed both ways" {
  floor = corridor(:door)
  expect floor.step(start, :east) == middle and floor.step(middle, :east) == end
  expect floor.step(end, :west) == middle and floor.step(middle, :west) == start
}

test "a one-way door is entered and left only along its arrow" {
  floor = corridor(:one_way(:east))
  expect floor.step(start, :east) == middle and floor.step(middle, :east) == end
  expect floor.step(end, :west) is none and floor.step(middle, :west) is none
  expect floor.step(middle, :south) is none and floor.step(Cell { x: 1, y: 1 }, :north) is none
}

test "nobody walks into a wall or off the plan" {
  expect corridor(each(Tile.wall, Tile.outside)).step(start, :east) is none
  expect corridor(:floor).step(start, each(Direction.north, Direction.west)) is none
  expect corridor(:floor).step(end, each(Direction.east, Direction.south)) is none
}

fn drawn(rows: Str) -> Floor { plan_file.parse("map\n{rows}\nend").floor }

// Checks that each press on the door at (1, 1) gives the next picture, and the last one the first.
fn expect_cycle(pictures: [Text]) {
  for at, picture in pictures {
    var floor = drawn(picture)
    floor.cycle_door(Cell { x: 1, y: 1 })
    expect floor == drawn(pictures[(at + 1) % pictures.size])
  }
}

test "a door cycles through the two ways across its wall" {
  expect_cycle([".#.\n*+.\n.#.", ".#.\n*>.\n.#.", ".#.\n*<.\n.#."])
}

test "a wide door changes as one" {
  expect_cycle(["*...\n+++#\n....", "*...\n^^^#\n....", "*...\nvvv#\n...."])
}

test "other doors are left alone, even in the same wall or right behind it" {
  expect_cycle(["+", "^", "v"].map(door => "*+...\n#{door}#+#\n..+.."))
  expect_cycle(["+", ">", "<"].map(door => "####\n*{door}+.\n####"))
}

test "a door on open floor can point any way" {
  expect_cycle(["+", "^", ">", "v", "<"].map(door => "*..\n.{door}.\n..."))
}

test "a walk is retraced up to its first step that's no longer legal" {
  expect corridor(:one_way(:east)).retrace([start, middle, end, middle]) == [start, middle, end]
  expect corridor(:one_way(:west)).retrace([start, middle, end]) == [start]
}
