// The building: its cells, and which steps between them are legal.

// Columns count to the east and rows to the south, both from 0.
pub data Cell { x: Int, y: Int }

pub table Direction | dx: Int | dy: Int {
  north             | 0       | -1
  east              | 1       | 0
  south             | 0       | 1
  west              | -1      | 0
}

pub type Tile = outside | wall | floor | entrance | exit | door | one_way(Direction)

// Rows may differ in length. Whatever lies beyond them is outside.
pub type Floor { pub readonly rows: List<List<Tile>> }

pub fn Direction.opposite(self) -> Direction { Direction.all[(Int(self) + 2) % 4] }

pub fn Cell.next(self, direction: Direction) -> Cell {
  Cell { x: @x + direction.dx, y: @y + direction.dy }
}

pub fn Floor.new(take rows: List<List<Tile>>) -> Floor { Floor { rows } }

pub fn Floor.width(self) -> Size { @rows.map(row => row.size).max() else 0 }

pub fn Floor.tile(self, cell: Cell) -> Tile {
  if 0 <= cell.y < @rows.size and 0 <= cell.x < @rows[cell.y].size {
    @rows[cell.y][cell.x]
  } else {
    :outside
  }
}

// Whether a visitor can stand in this cell, and see across it.
pub fn Floor.is_open(self, cell: Cell) -> Bool { @tile(cell) is not (:outside | :wall) }

// Returns the entrances in reading order.
pub fn Floor.entrances(self) -> List<Cell> {
  claim every cell: Cell { result.has(cell) == (@tile(cell) is :entrance) }

  var found = List<Cell>()
  for y, row in @rows {
    invariant every cell: Cell { found.has(cell) == (cell.y < y and @tile(cell) is :entrance) }

    for x, tile in row {
      invariant every cell: Cell {
        found.has(cell) == ((cell.y < y or cell.y == y and cell.x < x) and @tile(cell) is :entrance)
      }

      if tile is :entrance { found.push(Cell { x, y }) }
    }
  }

  found
}

fn Tile.lets_through(self, direction: Direction) -> Bool {
  match self {
    :outside | :wall => false
    :one_way(allowed) => direction == allowed
    :floor | :entrance | :exit | :door => true
  }
}

// Returns where one step leads, or none if a wall or a one-way door is in the way.
pub fn Floor.step(self, from: Cell, direction: Direction) -> Cell? {
  claim if result is some(to) { to == from.next(direction) and @is_step(from, to) }
  claim if result is none {
    every to: Cell {
      not (lies_toward(from, to, direction) and @is_step(from, to))
    }
  }

  if not @tile(from).lets_through(direction) { return none }
  to = from.next(direction)
  if @tile(to).lets_through(direction) { to } else { none }
}

pub spec fn lies_toward(from: Cell, to: Cell, direction: Direction) -> Bool {
  to.x - from.x == direction.dx and to.y - from.y == direction.dy
}

// A step joins two open cells that share a side, and follows the arrow of either that has one.
pub spec fn Floor.is_step(self, from: Cell, to: Cell) -> Bool {
  @is_open(from)
    and @is_open(to)
    and (to.x - from.x).abs() + (to.y - from.y).abs() == 1
    and if @tile(from) is :one_way(arrow) { lies_toward(from, to, arrow) }
    and if @tile(to) is :one_way(arrow) { lies_toward(from, to, arrow) }
}

// A walk starts at an entrance, goes on by steps, and may stop anywhere.
pub spec fn Floor.is_legal(self, walk: [Cell]) -> Bool {
  walk.size > 0
    and @tile(walk[0]) is :entrance
    and every at in 1..walk.size { @is_step(walk[at - 1], walk[at]) }
}
