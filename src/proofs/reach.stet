// Why a flood that was worked out for one plan is right for another.
part of reach

proof fn stops_are_the_group(network: Network, mounts: [Mount], group: [Size], stops: [Bool]) {
  require stops.size == network.cells.size
  require every number, cell in network.cells {
    stops[number] == reads_any(network.floor, mounts, group, cell)
  }

  claim every walk: List<Cell> {
    network.avoids(stops, walk) == goes_around(network.floor, mounts, group, walk)
  }
}
