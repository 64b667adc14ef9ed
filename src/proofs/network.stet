// Why a flood reaches exactly the cells that a walk can get to.
part of network

// A List can only be so long, so the proof has to count the cells of a walk.
spec fn is_within(network: Network, stops: [Bool], cell: Cell, most: Int) -> Bool {
  opaque
  any walk: List<Cell> {
    network.avoids(stops, walk) and walk[walk.size - 1] == cell and walk.size <= most
  }
}

proof fn walk_is_witness(network: Network, stops: [Bool], walk: List<Cell>, most: Int) {
  require network.avoids(stops, walk) and walk.size <= most <= 1 << 48
  claim is_within(network, stops, walk[walk.size - 1], most)
}

proof fn one_step_further(
  network: Network,
  stops: [Bool],
  from: Cell,
  near: Int,
  to: Cell,
  far: Int,
) {
  require is_within(network, stops, from, near) and near < far <= 1 << 48
  require network.floor.is_step(from, to) and not network.is_stop(stops, from)
  claim is_within(network, stops, to, far)

  prove every walk: List<Cell> {
    if network.avoids(stops, walk) and walk[walk.size - 1] == from and walk.size <= near {
      is_within(network, stops, to, far)
    }
  } by {
    walk_is_witness(network, stops, walk + [to], far)
  }
}

// The flood holds the entrances, and every step out of a cell that it holds, unless that's a stop.
spec fn is_closed(network: Network, stops: [Bool], reached: [Bool]) -> Bool {
  reached.size == network.cells.size
    and stops.size == network.cells.size
    and (every number in network.entrances { reached[number] })
    and every from in 0..network.cells.size {
      if reached[from] and not stops[from] {
        every to in network.steps[from] { reached[to] }
      }
    }
}

proof fn misses_no_walk(network: Network, stops: [Bool], reached: [Bool], walk: [Cell], at: Int) {
  require is_closed(network, stops, reached) and network.avoids(stops, walk) and 0 <= at < walk.size
  claim network.numbers.get(walk[at]) is some(number) and reached[number]

  if at > 0 { misses_no_walk(network, stops, reached, walk, at - 1) }
}

proof fn flood_is_exact(network: Network, stops: [Bool], reached: [Bool]) {
  require is_closed(network, stops, reached)
  require every number, cell in network.cells {
    if reached[number] { network.can_get_to(stops, cell) }
  }

  claim every number, cell in network.cells { reached[number] == network.can_get_to(stops, cell) }

  prove every walk: List<Cell> {
    if network.avoids(stops, walk) {
      network.numbers.get(walk[walk.size - 1]) is some(number) and reached[number]
    }
  } by {
    misses_no_walk(network, stops, reached, walk, walk.size - 1)
  }
}
