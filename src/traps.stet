// Finds one-way doors that shut a visitor in. Without this, sealing him in would pass for a cure.
import graph
import ./floor { Cell, Direction, Floor }
import ./routes { Routes }

// Returns a walk into each door that takes a visitor from where he could leave to where he can't.
pub fn find(routes: Routes) -> List<List<Cell>> {
  claim every walk in result { routes.floor.is_legal(walk) }

  can_leave = cells_with_a_way_out(routes)
  var walks = List<List<Cell>>()
  for cell, previous in routes.came_from {
    if previous is some(from) and can_leave.has(from) and not can_leave.has(cell) {
      walks.push(routes.walk_to(cell))
    }
  }

  walks
}

// Works backward from the exits and the entrances, since he may leave by either.
fn cells_with_a_way_out(routes: Routes) -> Set<Cell> {
  floor = routes.floor
  ways_out = routes.came_from.keys().filter(cell => floor.tile(cell) is :entrance | :exit)
  graph.reachable(ways_out, cell => cells_leading_to(floor, cell))
}

fn cells_leading_to(floor: Floor, cell: Cell) -> List<Cell> {
  Direction.all.filter_map(direction => {
    from = cell.next(direction.opposite())
    if floor.step(from, direction) is none { none } else { from }
  })
}
