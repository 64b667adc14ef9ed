// The open cells of a floor, numbered, and the steps between them. A search of this keeps no walks,
// and is many times as quick as one in routes.stet. Finding cures takes thousands of them.
import ./floor { Cell, Direction, Floor }
import ./reading { Mount, can_read }

pub type Network {
  pub readonly floor: Floor,
  // A cell's number is its position here.
  pub readonly cells: List<Cell>,
  numbers: Map<Cell, Size>,
  entrances: List<Size>,
  // Where a step in each direction leads from each cell. One that's blocked stays where it is.
  steps: List<[Size; 4]>,
}

pub fn Network.new(floor: Floor) -> Network {
  cells = floor.open_cells()
  var numbers = Map<Cell, Size>()
  for number, cell in cells { numbers[cell] = number }

  entrances = floor.entrances().map(cell => numbers[cell])
  Network { floor, cells, numbers, entrances, steps: steps_between(floor, cells, numbers) }
}

// Returns the network of a floor that differs only in its doors. The cells keep their numbers.
pub fn Network.rerouted(self, floor: Floor) -> Network {
  Network {
    floor,
    cells: @cells,
    numbers: @numbers,
    entrances: @entrances,
    steps: steps_between(floor, @cells, @numbers),
  }
}

fn steps_between(floor: Floor, cells: [Cell], numbers: Map<Cell, Size>) -> List<[Size; 4]> {
  cells.map(from => [
    numbers[floor.step(from, :north) else from],
    numbers[floor.step(from, :east) else from],
    numbers[floor.step(from, :south) else from],
    numbers[floor.step(from, :west) else from],
  ])
}

// Returns the numbers of the cells that the panel can be read from.
pub fn Network.sight(self, mount: Mount) -> List<Size> {
  (rows, middle) = (@floor.rows, mount.cell)
  var found = List<Size>()
  for y in max(middle.y - mount.range, 0)..min(middle.y + mount.range + 1, rows.size) {
    for x in max(middle.x - mount.range, 0)..min(middle.x + mount.range + 1, rows[y].size) {
      if can_read(@floor, mount, Cell { x, y }) { found.push(@numbers[Cell { x, y }]) }
    }
  }

  found
}

// Returns whether a visitor can get to each cell, if he goes no further than any of the stops.
pub fn Network.flood(self, stops: [Bool]) -> List<Bool> {
  require stops.size == @cells.size

  var reached = List.filled(@cells.size, false), queue = copy @entrances, next = 0
  for entrance in @entrances { reached[entrance] = true }
  while next < queue.size {
    from = queue[next]
    next += 1
    if stops[from] { continue }
    for to in @steps[from] {
      if not reached[to] {
        reached[to] = true
        queue.push(to)
      }
    }
  }

  reached
}
