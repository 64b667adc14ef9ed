// Finds everywhere that a visitor can get to without reading certain panels on the way.
part proofs/routes

import ./floor { Cell, Direction, Floor, lies_toward }
import ./reading { Mount, can_read_any }

// The result of a search from all the entrances at once. It goes into the range of an avoided
// panel but no further, since a panel that he reads there is read too early.
pub type Routes {
  pub readonly floor: Floor,
  pub readonly avoided: List<Mount>,
  // Each cell that was reached, nearest first, and the one before it. An entrance has none.
  pub readonly came_from: Map<Cell, Cell?>,
}
  claim is_traceable(@floor, @avoided, @came_from)
  claim every cell: Cell {
    if @floor.tile(cell) is :entrance { @came_from.has(cell) }
  }
  claim every cell, _ in @came_from { is_expanded(@floor, @avoided, @came_from, cell) }
  claim every cell, _ in @came_from { has_walk_to(@floor, cell) }

pub spec fn has_walk_to(floor: Floor, cell: Cell) -> Bool {
  opaque
  any walk: List<Cell> { floor.is_legal(walk) and walk[walk.size - 1] == cell }
}

// Each cell was reached by a legal step, from a cell where no avoided panel is read.
spec fn is_traceable(floor: Floor, avoided: [Mount], came_from: Map<Cell, Cell?>) -> Bool {
  every cell, previous in came_from {
    match previous {
      some(from) =>
        came_from.has(from) and floor.is_step(from, cell) and not can_read_any(floor, avoided, from)
      none => floor.tile(cell) is :entrance
    }
  }
}

// The search has taken every step that it may from this cell.
spec fn is_expanded(
  floor: Floor,
  avoided: [Mount],
  came_from: Map<Cell, Cell?>,
  cell: Cell,
) -> Bool {
  can_read_any(floor, avoided, cell) or every to: Cell {
    if floor.is_step(cell, to) { came_from.has(to) }
  }
}

pub fn explore(floor: Floor, avoided: [Mount]) -> Routes {
  claim result.floor == floor and result.avoided == avoided

  var queue = floor.entrances(), came_from = Map<Cell, Cell?>()
  for at, entrance in queue {
    invariant is_traceable(floor, avoided, came_from)
    invariant every cell: Cell { came_from.has(cell) == queue[..at].has(cell) }

    came_from[entrance] = none
  }

  prove every at, cell in queue { is_within(floor, cell, at + 1) } by {
    walk_is_witness(floor, [cell], at + 1)
  }

  var next = 0
  while next < queue.size {
    invariant 0 <= next <= queue.size
    invariant is_traceable(floor, avoided, came_from)
    invariant every cell: Cell {
      if floor.tile(cell) is :entrance { came_from.has(cell) }
    }

    invariant every cell: Cell { came_from.has(cell) == queue.has(cell) }
    invariant every at in 0..next { is_expanded(floor, avoided, came_from, queue[at]) }
    invariant every at, cell in queue { is_within(floor, cell, at + 1) }

    cell = queue[next]
    next += 1
    if can_read_any(floor, avoided, cell) { continue }
    for done, direction in Direction.all {
      invariant every at in 0..next - 1 { is_expanded(floor, avoided, came_from, queue[at]) }
      invariant every to: Cell {
        if floor.is_step(cell, to)
            and any way in 0..done { lies_toward(cell, to, Direction.all[way]) } {
          came_from.has(to)
        }
      }

      if floor.step(cell, direction) is some(to) and not came_from.has(to) {
        came_from[to] = cell
        queue.push(to)
        proof one_step_further(floor, cell, next, to, queue.size)
      }
    }
  }

  Routes { floor, avoided: copy avoided, came_from }
}

// A legal walk on which no avoided panel is read before the last step.
pub spec fn bypasses(floor: Floor, avoided: [Mount], walk: [Cell]) -> Bool {
  floor.is_legal(walk)
    and every at in 0..walk.size - 1 { not can_read_any(floor, avoided, walk[at]) }
}

// Returns a shortest walk to a cell that was reached.
pub fn Routes.walk_to(self, end: Cell) -> List<Cell> {
  require @came_from.has(end)
  claim bypasses(@floor, @avoided, result) and result[result.size - 1] == end

  var backward: List<Cell> = [end], cell = end
  while @came_from[cell] is some(previous) {
    invariant backward.size > 0 and backward[0] == end and backward[backward.size - 1] == cell
    invariant every at in 1..backward.size {
      @floor.is_step(backward[at], backward[at - 1])
        and not can_read_any(@floor, @avoided, backward[at])
    }

    backward.push(previous)
    cell = previous
  }

  backward.reversed()
}

// Returns a shortest walk that reads the target no later than any avoided panel, if there is one.
pub fn Routes.walk_to_read(self, target: Mount) -> List<Cell>? {
  claim if result is some(walk) {
    bypasses(@floor, @avoided, walk) and reading.can_read(@floor, target, walk[walk.size - 1])
  }

  claim if result is none {
    every walk: List<Cell> {
      if bypasses(@floor, @avoided, walk) {
        not reading.can_read(@floor, target, walk[walk.size - 1])
      }
    }
  }

  for cell, _ in @came_from {
    if reading.can_read(@floor, target, cell) { return @walk_to(cell) }
  }

  // Any such walk ends in a cell that the loop has just tried.
  prove every walk: List<Cell> {
    if bypasses(@floor, @avoided, walk) { @came_from.has(walk[walk.size - 1]) }
  }

  none
}

// No walk escapes the search: it holds the entrances, and every step out of a cell that it holds.
pub proof fn Routes.misses_no_walk(self, walk: [Cell], at: Int) {
  require bypasses(@floor, @avoided, walk) and 0 <= at < walk.size
  claim @came_from.has(walk[at])

  if at > 0 { @misses_no_walk(walk, at - 1) }
}
