// The building: its cells, and which steps between them are legal.

// Columns count to the east and rows to the south, both from 0.
pub data Cell { x: Int, y: Int }

pub table Direction | dx: Int | dy: Int {
  north             | 0       | -1
  east              | 1       | 0
  south             | 0       | 1
  west              | -1      | 0
}

pub type Tile = outside | wall | floor | entrance | exit | door | one_way(Direction)

// Rows may differ in length. Whatever lies beyond them is outside.
pub type Floor { pub readonly rows: List<List<Tile>> }

pub fn Direction.opposite(self) -> Direction { @clockwise().clockwise() }

pub fn Direction.clockwise(self) -> Direction { Direction.all[(Int(self) + 1) % 4] }

pub fn Cell.next(self, direction: Direction) -> Cell {
  Cell { x: @x + direction.dx, y: @y + direction.dy }
}

pub fn Floor.new(take rows: List<List<Tile>>) -> Floor { Floor { rows } }

pub fn Floor.width(self) -> Size { @rows.map(row => row.size).max() else 0 }

pub fn Floor.tile(self, cell: Cell) -> Tile {
  if 0 <= cell.y < @rows.size and 0 <= cell.x < @rows[cell.y].size {
    @rows[cell.y][cell.x]
  } else {
    :outside
  }
}

// Whether a visitor can stand in this cell, and see across it.
pub fn Floor.is_open(self, cell: Cell) -> Bool { @tile(cell) is not (:outside | :wall) }

// Returns the entrances in reading order.
pub fn Floor.entrances(self) -> List<Cell> {
  claim every cell: Cell { result.has(cell) == (@tile(cell) is :entrance) }

  var found = List<Cell>()
  for y, row in @rows {
    invariant every cell: Cell { found.has(cell) == (cell.y < y and @tile(cell) is :entrance) }

    for x, tile in row {
      invariant every cell: Cell {
        found.has(cell) == ((cell.y < y or cell.y == y and cell.x < x) and @tile(cell) is :entrance)
      }

      if tile is :entrance { found.push(Cell { x, y }) }
    }
  }

  found
}

fn Tile.lets_through(self, direction: Direction) -> Bool {
  match self {
    :outside | :wall => false
    :one_way(allowed) => direction == allowed
    :floor | :entrance | :exit | :door => true
  }
}

// Returns where one step leads, or none if a wall or a one-way door is in the way.
pub fn Floor.step(self, from: Cell, direction: Direction) -> Cell? {
  claim if result is some(to) { to == from.next(direction) and @is_step(from, to) }
  claim if result is none {
    every to: Cell {
      not (lies_toward(from, to, direction) and @is_step(from, to))
    }
  }

  if not @tile(from).lets_through(direction) { return none }
  to = from.next(direction)
  if @tile(to).lets_through(direction) { to } else { none }
}

// Returns as much of the walk, from its start, as is legal on this floor.
pub fn Floor.retrace(self, walk: [Cell]) -> List<Cell> {
  require walk.size > 0 and @tile(walk[0]) is :entrance
  claim @is_legal(result) and result.is_prefix_of(walk)

  var size = 1
  while size < walk.size and Direction.all.any(way => @step(walk[size - 1], way) == walk[size]) {
    size += 1
  }

  copy walk[..size]
}

pub fn Floor.is_door(self, cell: Cell) -> Bool { @tile(cell) is :door | :one_way(_) }

// Makes a door one-way, then one-way in the other direction, and then two-way again.
pub fn Floor.cycle_door(edit self, door: Cell) {
  require @is_door(door)
  claim every cell: Cell {
    if (old self).is_door(cell) { @is_door(cell) } else { @tile(cell) == (old self).tile(cell) }
  }

  (cells, arrows) = @doorway(door)
  next = if @tile(door) is :one_way(arrow) and arrows.find(arrow) is some(at) { at + 1 } else { 0 }
  tile = if arrows.get(next) is some(arrow) { Tile.one_way(arrow) } else { Tile.door }
  for cell in cells { @rows[cell.y][cell.x] = tile }
}

// Returns the cells of a door, which may be several wide, and the ways through it. A door that
// doesn't span a gap in a wall could point any way.
fn Floor.doorway(self, door: Cell) -> (List<Cell>, List<Direction>) {
  require @is_door(door)
  claim every cell in result.0 { @is_door(cell) }

  if @span(door, :east) is some(cells) { return (cells, [:north, :south]) }
  if @span(door, :south) is some(cells) { return (cells, [:east, :west]) }
  ([door], copy Direction.all[..])
}

// Returns the line of door cells through this one, if it ends at a wall on both sides.
fn Floor.span(self, door: Cell, along: Direction) -> List<Cell>? {
  claim if result is some(cells) {
    every cell in cells { @is_door(cell) }
  }

  var end = door, cells = List<Cell>()
  while @is_door(end) { end = end.next(along.opposite()) }
  if @is_open(end) { return none }

  end = end.next(along)
  while @is_door(end) {
    cells.push(end)
    end = end.next(along)
  }

  if @is_open(end) { none } else { cells }
}

pub spec fn lies_toward(from: Cell, to: Cell, direction: Direction) -> Bool {
  to.x - from.x == direction.dx and to.y - from.y == direction.dy
}

// A step joins two open cells that share a side, and follows the arrow of either that has one.
pub spec fn Floor.is_step(self, from: Cell, to: Cell) -> Bool {
  @is_open(from)
    and @is_open(to)
    and (to.x - from.x).abs() + (to.y - from.y).abs() == 1
    and if @tile(from) is :one_way(arrow) { lies_toward(from, to, arrow) }
    and if @tile(to) is :one_way(arrow) { lies_toward(from, to, arrow) }
}

// A walk starts at an entrance, goes on by steps, and may stop anywhere.
pub spec fn Floor.is_legal(self, walk: [Cell]) -> Bool {
  walk.size > 0
    and @tile(walk[0]) is :entrance
    and every at in 1..walk.size { @is_step(walk[at - 1], walk[at]) }
}
