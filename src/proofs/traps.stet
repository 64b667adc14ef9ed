// Why the flood from the ways out finds exactly the cells that a visitor can leave from,
// and what follows for a walk.
part of traps

proof fn trail_is_way_out(floor: Floor, trail: Trail) {
  require leads_out(floor, trail)
  claim has_way_out(floor, trail.cells[0])
}

pub proof fn can_leave_by(floor: Floor, cell: Cell) {
  require floor.tile(cell) is :entrance | :exit
  claim has_way_out(floor, cell)

  trail_is_way_out(floor, Trail { cells: [cell] })
}

proof fn can_leave_through(floor: Floor, from: Cell, to: Cell) {
  require floor.is_step(from, to) and has_way_out(floor, to)
  claim has_way_out(floor, from)

  prove every trail: Trail {
    if leads_out(floor, trail) and trail.cells[0] == to { has_way_out(floor, from) }
  } by {
    trail_is_way_out(floor, Trail { cells: [from] + trail.cells })
  }
}

// A visitor who can leave now could have left at any earlier step.
pub proof fn could_leave_earlier(floor: Floor, walk: [Cell], step: Int) {
  require floor.is_legal(walk) and 0 <= step < walk.size
  require has_way_out(floor, walk[walk.size - 1])
  claim has_way_out(floor, walk[step])
  decreases walk.size - step

  if step + 1 < walk.size {
    could_leave_earlier(floor, walk, step + 1)
    can_leave_through(floor, walk[step], walk[step + 1])
  }
}

// Any other step can be taken back, or was the only one that he could take.
pub proof fn only_a_one_way_door_traps(floor: Floor, from: Cell, to: Cell) {
  require floor.is_step(from, to) and has_way_out(floor, from) and not has_way_out(floor, to)
  claim floor.tile(to) is :one_way(_)

  if floor.tile(from) is :one_way(_) {
    prove every trail: Trail {
      if leads_out(floor, trail) { trail.cells[0] != from }
    } by {
      if trail.cells[0] == from {
        prove trail.cells.size > 1 and floor.is_step(trail.cells[0], trail.cells[1])
        prove trail.cells[1] == to
        trail_is_way_out(floor, Trail { cells: trail.cells[1..] })
      }
    }
  } else if floor.tile(to) is not :one_way(_) {
    can_leave_through(floor, to, from)
  }
}

// Such a door has only one way in, so it doesn't matter how he came to it.
proof fn every_walk_in_shows_the_trap(floor: Floor, from: Cell, door: Cell) {
  require floor.is_step(from, door) and has_way_out(floor, from) and not has_way_out(floor, door)
  require has_walk_to(floor, door)
  claim is_trapping(floor, door)
  claim every walk: List<Cell> {
    if floor.is_legal(walk) and walk[walk.size - 1] == door { shows_trap(floor, walk) }
  }

  only_a_one_way_door_traps(floor, from, door)
}

// A trail from a cell that was reached ends at a way out that was reached, where the flood began.
proof fn flood_is_complete(routes: Routes, flooded: Set<Cell>, trail: Trail, at: Int) {
  require routes.avoided.is_empty()
  require every cell, _ in routes.came_from {
    if routes.floor.tile(cell) is :entrance | :exit { flooded.has(cell) }
  }

  require every to in flooded {
    every from: Cell {
      if routes.floor.is_step(from, to) { flooded.has(from) }
    }
  }

  require leads_out(routes.floor, trail) and 0 <= at < trail.cells.size
  require routes.came_from.has(trail.cells[at])
  claim flooded.has(trail.cells[at])
  decreases trail.cells.size - at

  if at + 1 < trail.cells.size { flood_is_complete(routes, flooded, trail, at + 1) }
}
