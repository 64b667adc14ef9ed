import ./changes
import ./routes
import ./sketches { sketch }
import ./story

test "a sight is all the cells that a panel can be read from, however far that is" (seed: u64) {
  exhibition = sketch(seed)
  network = Network.new(exhibition.floor)
  for panel in exhibition.panels {
    for mount in [panel.mount, Mount { ..panel.mount, range: 1_000_000 }] {
      expect network.sight(mount).map(number => network.cells[number])
        == network.cells.filter(cell => can_read(exhibition.floor, mount, cell))
    }
  }
}

fn expect_same_reach(network: Network, avoided: [Mount]) {
  stops = network.cells.map(cell => reading.can_read_any(network.floor, avoided, cell))
  came_from = routes.explore(network.floor, avoided).came_from
  expect network.flood(stops) == network.cells.map(cell => came_from.has(cell))
}

test "a flood reaches what the search for walks does, before and after a door changes" (seed: u64) {
  exhibition = sketch(seed)
  network = Network.new(exhibition.floor)
  avoided = story.mounts_that(exhibition, :introduce, "crime")
  expect_same_reach(network, avoided)
  for change in changes.of_doors(exhibition.floor) {
    expect_same_reach(network.rerouted(changes.apply(exhibition, change).floor), avoided)
  }
}
