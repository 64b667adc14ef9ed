// Why there's a walk to each cell that a search reaches, even if nobody asks for it.
part of routes

// A List can only be so long, so the proof has to count the cells of a walk.
spec fn is_within(floor: Floor, cell: Cell, most: Int) -> Bool {
  opaque
  any walk: List<Cell> {
    floor.is_legal(walk) and walk[walk.size - 1] == cell and walk.size <= most
  }
}

proof fn walk_is_witness(floor: Floor, walk: List<Cell>, most: Int) {
  require floor.is_legal(walk) and walk.size <= most
  claim is_within(floor, walk[walk.size - 1], most)
}

proof fn one_step_further(floor: Floor, from: Cell, near: Int, to: Cell, far: Int) {
  require is_within(floor, from, near) and near < far <= 1 << 48 and floor.is_step(from, to)
  claim is_within(floor, to, far)

  prove every walk: List<Cell> {
    if floor.is_legal(walk) and walk[walk.size - 1] == from and walk.size <= near {
      is_within(floor, to, far)
    }
  } by {
    walk_is_witness(floor, walk + [to], far)
  }
}
