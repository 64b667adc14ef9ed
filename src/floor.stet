// The building: its cells, and which steps between them are legal.

// Columns count to the east and rows to the south, both from 0.
pub data Cell { x: Int, y: Int }

pub table Direction | dx: Int | dy: Int {
  north             | 0       | -1
  east              | 1       | 0
  south             | 0       | 1
  west              | -1      | 0
}

pub type Tile = outside | wall | floor | entrance | exit | door | one_way(Direction)

// The cells of a door, which may be several wide, and the ways that it can be made to point.
pub data Doorway { cells: List<Cell>, arrows: List<Direction> }

// Rows may differ in length. Whatever lies beyond them is outside.
pub type Floor { pub readonly rows: List<List<Tile>> }

pub fn Direction.opposite(self) -> Direction { @clockwise().clockwise() }

pub fn Direction.clockwise(self) -> Direction { Direction.all[(Int(self) + 1) % 4] }

pub fn Cell.next(self, direction: Direction) -> Cell {
  Cell { x: @x + direction.dx, y: @y + direction.dy }
}

pub fn Floor.new(take rows: List<List<Tile>>) -> Floor { Floor { rows } }

pub fn Floor.width(self) -> Size { @rows.map(row => row.size).max() else 0 }

// Whether the cell is on the map, which is as wide as its longest row.
pub fn Floor.spans(self, cell: Cell) -> Bool { 0 <= cell.x < @width() and 0 <= cell.y < @rows.size }

pub fn Floor.tile(self, cell: Cell) -> Tile {
  if 0 <= cell.y < @rows.size and 0 <= cell.x < @rows[cell.y].size {
    @rows[cell.y][cell.x]
  } else {
    :outside
  }
}

// Whether a visitor can stand in this cell, and see across it.
pub fn Floor.is_open(self, cell: Cell) -> Bool { @tile(cell) is not (:outside | :wall) }

// Returns the entrances in reading order.
pub fn Floor.entrances(self) -> List<Cell> {
  claim every cell: Cell { result.has(cell) == (@tile(cell) is :entrance) }

  var found = List<Cell>()
  for y, row in @rows {
    invariant every cell: Cell { found.has(cell) == (cell.y < y and @tile(cell) is :entrance) }

    for x, tile in row {
      invariant every cell: Cell {
        found.has(cell) == ((cell.y < y or cell.y == y and cell.x < x) and @tile(cell) is :entrance)
      }

      if tile is :entrance { found.push(Cell { x, y }) }
    }
  }

  found
}

// Returns the cells that a visitor could stand in, in reading order.
pub fn Floor.open_cells(self) -> List<Cell> {
  claim every cell: Cell { result.has(cell) == @is_open(cell) }
  claim is_in_reading_order(result)

  var found = List<Cell>()
  for y, row in @rows {
    invariant every cell: Cell { found.has(cell) == (cell.y < y and @is_open(cell)) }
    invariant is_in_reading_order(found)

    for x in 0..row.size {
      invariant every cell: Cell {
        found.has(cell) == ((cell.y < y or cell.y == y and cell.x < x) and @is_open(cell))
      }

      invariant is_in_reading_order(found)

      if @is_open(Cell { x, y }) { found.push(Cell { x, y }) }
    }
  }

  found
}

fn Tile.lets_through(self, direction: Direction) -> Bool {
  match self {
    :outside | :wall => false
    :one_way(allowed) => direction == allowed
    :floor | :entrance | :exit | :door => true
  }
}

// Returns where one step leads, or none if a wall or a one-way door is in the way.
pub fn Floor.step(self, from: Cell, direction: Direction) -> Cell? {
  claim if result is some(to) { to == from.next(direction) and @is_step(from, to) }
  claim if result is none {
    every to: Cell {
      not (lies_toward(from, to, direction) and @is_step(from, to))
    }
  }

  if not @tile(from).lets_through(direction) { return none }
  to = from.next(direction)
  if @tile(to).lets_through(direction) { to } else { none }
}

// Returns as much of the walk, from its start, as is legal on this floor.
pub fn Floor.retrace(self, walk: [Cell]) -> List<Cell> {
  require walk.size > 0 and @tile(walk[0]) is :entrance
  claim @is_retraced(walk, result)

  var size = 1
  while size < walk.size and Direction.all.any(way => @step(walk[size - 1], way) == walk[size]) {
    size += 1
  }

  copy walk[..size]
}

pub fn Floor.is_door(self, cell: Cell) -> Bool { @tile(cell) is :door | :one_way(_) }

pub fn Floor.with_two_way_doors(self) -> Floor {
  claim has_same_outline(self, result) and every cell: Cell {
    result.tile(cell) == if @is_door(cell) { Tile.door } else { @tile(cell) }
  }

  Floor {
    rows: @rows.map(row => row.map(tile => if tile is :one_way(_) { Tile.door } else { tile })),
  }
}

// Makes a door one-way, then one-way in the other direction, and then two-way again.
pub fn Floor.cycle_door(edit self, door: Cell) {
  require @is_door(door)
  claim is_door_cycled(old self, self, door)

  // She always sees a change, and no wall moves.
  claim @tile(door) != (old self).tile(door)
  claim every cell: Cell {
    if (old self).is_door(cell) { @is_door(cell) } else { @tile(cell) == (old self).tile(cell) }
  }

  arrows = @doorway(door).arrows
  next = if @tile(door) is :one_way(arrow) and arrows.find(arrow) is some(at) { at + 1 } else { 0 }
  tile = if arrows.get(next) is some(arrow) { Tile.one_way(arrow) } else { Tile.door }
  @set_door(door, tile)
}

pub fn Floor.set_door(edit self, door: Cell, setting: Tile) {
  require @is_door(door)
  claim identical(self, (old self).with_door(door, setting))
  claim has_same_outline(old self, self) and every cell: Cell {
    @tile(cell) == if (old self).is_same_door(door, cell) { setting } else { (old self).tile(cell) }
  }

  claim if setting is :door | :one_way(_) { differs_only_in_doors(old self, self) }

  cells = @doorway(door).cells
  for at, cell in cells {
    invariant every other: Cell {
      @tile(other) == if cells[..at].has(other) { setting } else { (old self).tile(other) }
    }

    @rows[cell.y][cell.x] = setting
  }

  proof tiles_make_the_floor(self, (old self).with_door(door, setting))
}

// Returns the door that this cell is a part of. One that doesn't span a gap in a wall could point
// any way.
pub fn Floor.doorway(self, door: Cell) -> Doorway {
  require @is_door(door)
  claim every cell in result.cells { @is_door(cell) }
  claim every cell: Cell { result.cells.has(cell) == @is_same_door(door, cell) }
  claim result.arrows
    == if @fills_gap(door, :east) {
      [Direction.north, :south]
    } else if @fills_gap(door, :south) {
      [Direction.east, :west]
    } else {
      [Direction.north, :east, :south, :west]
    }

  if @span(door, :east) is some(cells) { return Doorway { cells, arrows: [:north, :south] } }
  if @span(door, :south) is some(cells) { return Doorway { cells, arrows: [:east, :west] } }
  Doorway { cells: [door], arrows: copy Direction.all[..] }
}

// Returns the line of door cells through this one, if it ends at a wall on both sides.
fn Floor.span(self, door: Cell, along: Direction) -> List<Cell>? {
  proved require @is_door(door) and along is :east | :south
  claim if result is some(cells) {
    every cell in cells { @is_door(cell) }
  }

  claim (result is not none) == @fills_gap(door, along)
  claim if result is some(cells) {
    every cell: Cell {
      cells.has(cell) == (@is_door(cell) and @adjoins(door, cell, along))
    }
  }

  var end = door, cells = List<Cell>()
  while @is_door(end) {
    invariant line_of(end, along) == line_of(door, along)
      and place_of(end, along) <= place_of(door, along)
    invariant every cell: Cell {
      if line_of(cell, along) == line_of(door, along)
          and place_of(end, along) < place_of(cell, along) <= place_of(door, along) {
        @is_door(cell)
      }
    }

    end = end.next(along.opposite())
  }

  if @is_open(end) { return none }

  spec start = end
  end = end.next(along)
  while @is_door(end) {
    invariant line_of(end, along) == line_of(door, along)
      and place_of(start, along) < place_of(end, along)
    invariant every cell: Cell {
      cells.has(cell)
        == (line_of(cell, along) == line_of(door, along)
          and place_of(start, along) < place_of(cell, along) < place_of(end, along))
    }

    invariant every cell in cells { @is_door(cell) }

    cells.push(end)
    end = end.next(along)
  }

  if @is_open(end) { none } else { cells }
}

pub spec fn lies_toward(from: Cell, to: Cell, direction: Direction) -> Bool {
  to.x - from.x == direction.dx and to.y - from.y == direction.dy
}

// A step joins two open cells that share a side, and follows the arrow of either that has one.
pub spec fn Floor.is_step(self, from: Cell, to: Cell) -> Bool {
  @is_open(from)
    and @is_open(to)
    and (to.x - from.x).abs() + (to.y - from.y).abs() == 1
    and if @tile(from) is :one_way(arrow) { lies_toward(from, to, arrow) }
    and if @tile(to) is :one_way(arrow) { lies_toward(from, to, arrow) }
}

// A walk starts at an entrance, goes on by steps, and may stop anywhere.
pub spec fn Floor.is_legal(self, walk: [Cell]) -> Bool {
  walk.size > 0
    and @tile(walk[0]) is :entrance
    and every at in 1..walk.size { @is_step(walk[at - 1], walk[at]) }
}

// This reads the rows for itself, so it doesn't rest on `tile` and `is_open` as the code does.
pub proof fn a_walk_stays_on_the_floor(floor: Floor, walk: [Cell], at: Int) {
  require floor.is_legal(walk) and 0 <= at < walk.size
  claim 0 <= walk[at].y < floor.rows.size
    and 0 <= walk[at].x < floor.rows[walk[at].y].size
    and floor.rows[walk[at].y][walk[at].x] is not (:wall | :outside)
}

// The kept part of the walk is legal, and stops only at the end or at a step that isn't.
pub spec fn Floor.is_retraced(self, walk: [Cell], kept: [Cell]) -> Bool {
  @is_legal(kept)
    and kept.is_prefix_of(walk)
    and (kept.size == walk.size or not @is_step(walk[kept.size - 1], walk[kept.size]))
}

// So no longer part of it is legal, and a walk that's still legal is kept whole.
pub proof fn retracing_keeps_the_most(floor: Floor, walk: [Cell], kept: [Cell], part: [Cell]) {
  require floor.is_retraced(walk, kept) and floor.is_legal(part) and part.is_prefix_of(walk)
  claim part.size <= kept.size
}

// For a line that runs east, these are a cell's row and column. For one that runs south, they're
// its column and row.
pub spec fn line_of(cell: Cell, along: Direction) -> Int {
  if along is :east { cell.y } else { cell.x }
}

pub spec fn place_of(cell: Cell, along: Direction) -> Int {
  if along is :east { cell.x } else { cell.y }
}

pub spec fn lies_between(cell: Cell, one: Cell, other: Cell, along: Direction) -> Bool {
  line_of(cell, along) == line_of(one, along)
    and (place_of(one, along) < place_of(cell, along) < place_of(other, along)
      or place_of(other, along) < place_of(cell, along) < place_of(one, along))
}

// The cell is in line with the door, and there's nothing but door between them.
pub spec fn Floor.adjoins(self, door: Cell, cell: Cell, along: Direction) -> Bool {
  line_of(cell, along) == line_of(door, along) and every between: Cell {
    if lies_between(between, door, cell, along) { @is_door(between) }
  }
}

// The line of door cells through this one has no open cell at either end.
pub spec fn Floor.fills_gap(self, door: Cell, along: Direction) -> Bool {
  every cell: Cell {
    if @adjoins(door, cell, along) and @is_open(cell) { @is_door(cell) }
  }
}

// A door is all the cells that fill one gap in a wall, or else just the one cell.
pub spec fn Floor.is_same_door(self, door: Cell, cell: Cell) -> Bool {
  if @fills_gap(door, :east) { return @is_door(cell) and @adjoins(door, cell, :east) }
  if @fills_gap(door, :south) { return @is_door(cell) and @adjoins(door, cell, :south) }
  cell == door
}

// A door in a wall goes through the two ways across it, and any other door through all four.
pub spec fn Floor.next_setting(self, door: Cell) -> Tile {
  if @fills_gap(door, :east) {
    match @tile(door) {
      :one_way(:north) => :one_way(:south)
      :one_way(:south) => :door
      else => :one_way(:north)
    }
  } else if @fills_gap(door, :south) {
    match @tile(door) {
      :one_way(:east) => :one_way(:west)
      :one_way(:west) => :door
      else => :one_way(:east)
    }
  } else {
    match @tile(door) {
      :one_way(:north) => :one_way(:east)
      :one_way(:east) => :one_way(:south)
      :one_way(:south) => :one_way(:west)
      :one_way(:west) => :door
      else => :one_way(:north)
    }
  }
}

pub spec fn has_same_outline(before: Floor, after: Floor) -> Bool {
  after.rows.size == before.rows.size
    and every y in 0..before.rows.size { after.rows[y].size == before.rows[y].size }
}

// All of this door has gone on to its next setting, and nothing else has changed.
pub spec fn is_door_cycled(before: Floor, after: Floor, door: Cell) -> Bool {
  has_same_outline(before, after) and every cell: Cell {
    after.tile(cell)
      == if before.is_same_door(door, cell) { before.next_setting(door) } else { before.tile(cell) }
  }
}

pub spec fn is_in_reading_order(cells: [Cell]) -> Bool {
  every later, cell in cells {
    every earlier in 0..later {
      cells[earlier].y < cell.y or cells[earlier].y == cell.y and cells[earlier].x < cell.x
    }
  }
}

pub spec fn differs_only_in_doors(before: Floor, after: Floor) -> Bool {
  has_same_outline(before, after) and every cell: Cell {
    if before.is_door(cell) { after.is_door(cell) } else { after.tile(cell) == before.tile(cell) }
  }
}

// Any door can be two-way. One in a wall can point across it, and any other can point any way.
pub spec fn Floor.can_set(self, door: Cell, setting: Tile) -> Bool {
  :one_way(arrow) = setting else return setting is :door
  if @fills_gap(door, :east) { return arrow is :north | :south }
  if @fills_gap(door, :south) { arrow is :east | :west } else { true }
}

pub spec fn Floor.with_door(self, door: Cell, setting: Tile) -> Floor {
  opaque

  claim has_same_outline(self, result)
  claim if @is_door(door) {
    every cell: Cell {
      result.tile(cell) == if @is_same_door(door, cell) { setting } else { @tile(cell) }
    }
  }

  Floor {
    rows: range_list(0, @rows.size).map(y => range_list(0, @rows[y].size).map(x => {
      if @is_same_door(door, Cell { x, y }) { setting } else { @rows[y][x] }
    })),
  }
}

pub proof fn tiles_make_the_floor(one: Floor, other: Floor) {
  require has_same_outline(one, other) and every cell: Cell { one.tile(cell) == other.tile(cell) }
  claim identical(one, other)

  prove every y, row in one.rows { row == other.rows[y] } by {
    prove every x in 0..row.size { row[x] == other.rows[y][x] } by {
      same_tile(one, other, Cell { x, y })
    }
  }
}

proof fn same_tile(one: Floor, other: Floor, at: Cell) {
  require every cell: Cell { one.tile(cell) == other.tile(cell) }
  claim one.tile(at) == other.tile(at)
}

pub proof fn stays_open(before: Floor, after: Floor, cell: Cell) {
  require differs_only_in_doors(before, after)
  claim after.is_open(cell) == before.is_open(cell)
}
