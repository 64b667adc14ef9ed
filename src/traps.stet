// Finds one-way doors that shut a visitor in. Without this, sealing him in would pass for a cure.
part proofs/traps

import ./floor { Cell, Direction, Floor }
import ./routes { Routes, has_walk_to }

pub data Traps {
  // Every cell of a door that takes a visitor from where he could leave to where he can't.
  cells: Set<Cell>,
  // A walk into each of those doors. A wide door gets one, into the nearest of its cells that
  // traps.
  walks: List<List<Cell>>,
}

// `stuck` is from `dead_ends`.
pub fn find(routes: Routes, stuck: Set<Cell>) -> Traps {
  proved require routes.avoided.is_empty() and are_dead_ends(routes, stuck)
  claim every cell: Cell { result.cells.has(cell) == is_trapping(routes.floor, cell) }
  claim every walk in result.walks { shows_trap(routes.floor, walk) }
  claim every walk: List<Cell> {
    if shows_trap(routes.floor, walk) {
      any listed in result.walks { ends_in_door(routes.floor, listed, walk[walk.size - 1]) }
    }
  }

  claim has_no_door_twice(routes.floor, result.walks)

  var cells = Set<Cell>(), walks = List<List<Cell>>(), listed_cells = Set<Cell>()
  for cell, previous in routes.came_from {
    invariant every door in cells { is_trapping(routes.floor, door) and listed_cells.has(door) }
    invariant every walk in walks { shows_trap(routes.floor, walk) }
    invariant has_no_door_twice(routes.floor, walks)
    invariant every door: Cell {
      listed_cells.has(door) == any listed in walks { ends_in_door(routes.floor, listed, door) }
    }

    invariant every door, before in routes.came_from {
      if not _rest.has(door) and before is some(from) and not stuck.has(from) and stuck.has(door) {
        cells.has(door)
      }
    }

    if previous is some(from) and not stuck.has(from) and stuck.has(cell) {
      proof every_walk_in_shows_the_trap(routes.floor, from, cell)
      _ = cells.add(cell)
      if listed_cells.has(cell) { continue }
      walks.push(routes.walk_to(cell))
      listed_cells.extend(routes.floor.doorway(cell).cells)
    }
  }

  prove every walk: List<Cell> {
    if shows_trap(routes.floor, walk) { cells.has(walk[walk.size - 1]) }
  } by {
    // The search reached the cell before the door, and a one-way door has no other way in.
    routes.misses_no_walk(walk, walk.size - 2)
    prove routes.came_from[walk[walk.size - 1]] == walk[walk.size - 2]
  }

  Traps { cells, walks }
}

// Returns all the cells of the door that the walk ends in.
pub fn last_door(floor: Floor, walk: [Cell]) -> List<Cell> {
  claim every cell: Cell { result.has(cell) == ends_in_door(floor, walk, cell) }

  floor.doorway(walk[walk.size - 1]).cells
}

// Returns the cells that a visitor can get to, but can't get out from.
pub fn dead_ends(routes: Routes) -> Set<Cell> {
  proved require routes.avoided.is_empty()
  claim are_dead_ends(routes, result)

  can_leave = cells_with_a_way_out(routes)
  Set.of(routes.came_from.keys().filter(cell => not can_leave.has(cell)))
}

// Works backward from the exits and the entrances, since he may leave by either.
fn cells_with_a_way_out(routes: Routes) -> Set<Cell> {
  proved require routes.avoided.is_empty()
  claim every cell, _ in routes.came_from { result.has(cell) == has_way_out(routes.floor, cell) }

  floor = routes.floor
  var queue = routes.came_from.keys().filter(cell => floor.tile(cell) is :entrance | :exit)
  var flooded = Set.of(queue), next = 0
  prove every cell in queue { has_way_out(floor, cell) } by { can_leave_by(floor, cell) }
  while next < queue.size {
    invariant every cell: Cell { flooded.has(cell) == queue.has(cell) }
    invariant every cell in queue { has_way_out(floor, cell) }

    invariant every at in 0..next {
      every from: Cell {
        if floor.is_step(from, queue[at]) { flooded.has(from) }
      }
    }

    cell = queue[next]
    next += 1
    for from in cells_leading_to(floor, cell) {
      proof can_leave_through(floor, from, cell)
      if flooded.add(from) { queue.push(from) }
    }
  }

  prove every trail: Trail {
    if leads_out(floor, trail) and routes.came_from.has(trail.cells[0]) {
      flooded.has(trail.cells[0])
    }
  } by {
    flood_is_complete(routes, flooded, trail, 0)
  }

  flooded
}

fn cells_leading_to(floor: Floor, cell: Cell) -> List<Cell> {
  claim every from: Cell { result.has(from) == floor.is_step(from, cell) }

  Direction.all.filter_map(direction => {
    from = cell.next(direction.opposite())
    if floor.step(from, direction) is none { none } else { from }
  })
}

// The rest of this file is the vocabulary of the claims.

// Unlike a List, this has no limit on its length.
pub spec data Trail { cells: List<Cell> }

// The trail goes by legal steps to an exit or an entrance.
pub spec fn leads_out(floor: Floor, trail: Trail) -> Bool {
  trail.cells.size > 0
    and floor.tile(trail.cells[trail.cells.size - 1]) is :entrance | :exit
    and every at in 1..trail.cells.size { floor.is_step(trail.cells[at - 1], trail.cells[at]) }
}

pub spec fn has_way_out(floor: Floor, cell: Cell) -> Bool {
  opaque
  any trail: Trail { leads_out(floor, trail) and trail.cells[0] == cell }
}

pub spec fn are_dead_ends(routes: Routes, cells: Set<Cell>) -> Bool {
  every cell, _ in routes.came_from { cells.has(cell) == not has_way_out(routes.floor, cell) }
}

// The walk is legal, and its last step is into a one-way door. He could have left until that step,
// and now he can't.
pub spec fn shows_trap(floor: Floor, walk: [Cell]) -> Bool {
  floor.is_legal(walk)
    and walk.size > 1
    and floor.tile(walk[walk.size - 1]) is :one_way(_)
    and has_way_out(floor, walk[walk.size - 2])
    and not has_way_out(floor, walk[walk.size - 1])
}

pub spec fn is_trapping(floor: Floor, door: Cell) -> Bool {
  any walk: List<Cell> { shows_trap(floor, walk) and walk[walk.size - 1] == door }
}

// The walk ends in this cell, or in another cell of the same wide door.
pub spec fn ends_in_door(floor: Floor, walk: [Cell], door: Cell) -> Bool {
  walk.size > 0 and floor.is_same_door(walk[walk.size - 1], door)
}

spec fn has_no_door_twice(floor: Floor, walks: [List<Cell>]) -> Bool {
  every later, walk in walks {
    walk.size > 0
      and every earlier in 0..later { not ends_in_door(floor, walks[earlier], walk[walk.size - 1]) }
  }
}
