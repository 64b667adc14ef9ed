// The open cells of a floor, numbered, and the steps between them. A search of this keeps no walks,
// and is many times as quick as one in routes.stet. Finding cures takes thousands of them.
part proofs/network

import ./floor { Cell, Floor, differs_only_in_doors }
import ./reading { Mount, can_read }

pub type Network {
  pub readonly floor: Floor,
  // A cell's number is its position here.
  pub readonly cells: List<Cell>,
  numbers: Map<Cell, Size>,
  entrances: List<Size>,
  // Where a step in each direction leads from each cell. One that's blocked stays where it is.
  steps: List<[Size; 4]>,
}
  claim is_numbering(@floor, @cells, @numbers)
  claim every number: Size {
    @entrances.has(number) == (number < @cells.size and @floor.tile(@cells[number]) is :entrance)
  }
  claim are_steps(@floor, @cells, @steps)

pub fn Network.new(floor: Floor) -> Network {
  claim identical(result.floor, floor)

  cells = floor.open_cells()
  var numbers = Map<Cell, Size>()
  for number, cell in cells {
    invariant every done in 0..number { numbers.get(cells[done]) == done }
    invariant every other, at in numbers { at < number and cells[at] == other }

    numbers[cell] = number
  }

  entrances = floor.entrances().map(cell => numbers[cell])
  Network { floor, cells, numbers, entrances, steps: steps_between(floor, cells, numbers) }
}

// Returns the network of a floor that differs only in its doors. The cells keep their numbers.
pub fn Network.rerouted(self, floor: Floor) -> Network {
  proved require differs_only_in_doors(@floor, floor)
  claim identical(result.floor, floor) and result.cells == @cells

  Network {
    floor,
    cells: @cells,
    numbers: @numbers,
    entrances: @entrances,
    steps: steps_between(floor, @cells, @numbers),
  }
}

fn steps_between(floor: Floor, cells: [Cell], numbers: Map<Cell, Size>) -> List<[Size; 4]> {
  proved require is_numbering(floor, cells, numbers)
  claim are_steps(floor, cells, result)

  cells.map(from => [
    numbers[floor.step(from, :north) else from],
    numbers[floor.step(from, :east) else from],
    numbers[floor.step(from, :south) else from],
    numbers[floor.step(from, :west) else from],
  ])
}

// Returns the numbers of the cells that the panel can be read from.
pub fn Network.sight(self, mount: Mount) -> List<Size> {
  claim is_sight(@floor, @cells, mount, result)

  (rows, middle) = (@floor.rows, mount.cell)
  var found = List<Size>()
  for y in max(middle.y - mount.range, 0)..min(middle.y + mount.range + 1, rows.size) {
    invariant every number: Size {
      found.has(number)
        == (number < @cells.size
          and @cells[number].y < y
          and can_read(@floor, mount, @cells[number]))
    }

    for x in max(middle.x - mount.range, 0)..min(middle.x + mount.range + 1, rows[y].size) {
      invariant every number: Size {
        found.has(number)
          == (number < @cells.size
            and (@cells[number].y < y or @cells[number].y == y and @cells[number].x < x)
            and can_read(@floor, mount, @cells[number]))
      }

      if can_read(@floor, mount, Cell { x, y }) { found.push(@numbers[Cell { x, y }]) }
    }
  }

  found
}

// Returns whether a visitor can get to each cell, if he goes no further than any of the stops.
pub fn Network.flood(self, stops: [Bool]) -> List<Bool> {
  require stops.size == @cells.size
  claim result.size == @cells.size
  claim every number, cell in @cells { result[number] == @can_get_to(stops, cell) }

  var reached = List.filled(@cells.size, false), queue = copy @entrances, next = 0
  for at, entrance in @entrances {
    invariant every number in 0..@cells.size { reached[number] == @entrances[..at].has(number) }

    reached[entrance] = true
  }

  prove every at, number in queue { is_within(self, stops, @cells[number], at + 1) } by {
    walk_is_witness(self, stops, [@cells[number]], at + 1)
  }

  while next < queue.size {
    invariant every number in 0..@cells.size { reached[number] == queue.has(number) }
    invariant every number in @entrances { reached[number] }
    invariant every at, number in queue { is_within(self, stops, @cells[number], at + 1) }
    invariant every at in 0..next {
      stops[queue[at]] or every to in @steps[queue[at]] { reached[to] }
    }

    from = queue[next]
    next += 1
    if stops[from] { continue }
    for way, to in @steps[from] {
      invariant every done in 0..way { reached[@steps[from][done]] }

      if not reached[to] {
        reached[to] = true
        queue.push(to)
        proof one_step_further(self, stops, @cells[from], next, @cells[to], queue.size)
      }
    }
  }

  proof flood_is_exact(self, stops, reached)
  reached
}

// The rest of this file is the vocabulary of the claims.

spec fn is_numbering(floor: Floor, cells: [Cell], numbers: Map<Cell, Size>) -> Bool {
  (every cell: Cell { numbers.has(cell) == floor.is_open(cell) })
    and (every cell, number in numbers { number < cells.size and cells[number] == cell })
    and every number, cell in cells { numbers.get(cell) == number }
}

spec fn are_steps(floor: Floor, cells: [Cell], steps: [[Size; 4]]) -> Bool {
  steps.size == cells.size and every from, cell in cells {
    (every to in steps[from] {
      to < cells.size and (to == from or floor.is_step(cell, cells[to]))
    })
      and every to, other in cells {
        if floor.is_step(cell, other) {
          any listed in steps[from] { listed == to }
        }
      }
  }
}

pub spec fn is_sight(floor: Floor, cells: [Cell], mount: Mount, sight: [Size]) -> Bool {
  every number: Size {
    sight.has(number) == (number < cells.size and can_read(floor, mount, cells[number]))
  }
}

// The walk is legal, and has no stop before its last cell.
pub spec fn Network.avoids(self, stops: [Bool], walk: [Cell]) -> Bool {
  @floor.is_legal(walk) and every at in 0..walk.size - 1 { not @is_stop(stops, walk[at]) }
}

pub spec fn Network.is_stop(self, stops: [Bool], cell: Cell) -> Bool {
  @numbers.get(cell) is some(number) and stops.get(number) == true
}

pub spec fn Network.can_get_to(self, stops: [Bool], cell: Cell) -> Bool {
  any walk: List<Cell> { @avoids(stops, walk) and walk[walk.size - 1] == cell }
}
