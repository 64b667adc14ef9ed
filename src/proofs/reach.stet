// Why a flood that was worked out for one plan is right for another.
part of reach

proof fn stops_are_the_group(network: Network, mounts: [Mount], group: [Size], stops: [Bool]) {
  require stops.size == network.cells.size
  require every number, cell in network.cells {
    stops[number] == reads_any(network.floor, mounts, group, cell)
  }

  claim every walk: List<Cell> {
    network.avoids(stops, walk) == goes_around(network.floor, mounts, group, walk)
  }
}

proof fn other_panels_play_no_part(
  floor: Floor,
  cells: [Cell],
  before: [Mount],
  after: [Mount],
  group: [Size],
  reached: [Bool],
) {
  require after.size == before.size
    and every panel in group { after.get(panel) == before.get(panel) }
  require is_flood(floor, cells, before, group, reached)
  claim is_flood(floor, cells, after, group, reached)
}
