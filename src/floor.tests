const start = Cell { x: 0, y: 0 }
const middle = Cell { x: 1, y: 0 }
const end = Cell { x: 2, y: 0 }

fn corridor(between: Tile) -> Floor { Floor.new([[:entrance, between, :floor], [:floor, :floor]]) }

test "a door is passed both ways" {
  floor = corridor(:door)
  expect floor.step(start, :east) == middle and floor.step(middle, :east) == end
  expect floor.step(end, :west) == middle and floor.step(middle, :west) == start
}

test "a one-way door is entered and left only along its arrow" {
  floor = corridor(:one_way(:east))
  expect floor.step(start, :east) == middle and floor.step(middle, :east) == end
  expect floor.step(end, :west) is none and floor.step(middle, :west) is none
  expect floor.step(middle, :south) is none and floor.step(Cell { x: 1, y: 1 }, :north) is none
}

test "nobody walks into a wall or off the plan" {
  expect corridor(each(Tile.wall, Tile.outside)).step(start, :east) is none
  expect corridor(:floor).step(start, each(Direction.north, Direction.west)) is none
  expect corridor(:floor).step(end, each(Direction.east, Direction.south)) is none
}
