import ./plan_file

// A ring of corridor. Each panel is read only from the cell in front of it.
const ring = """
  range 1
  panel A faces south
  panel B faces west
  map
  ##A###
  *....B
  #.##.#
  #....#
  end
  """

// Returns how many steps it takes to read B without first reading A.
fn steps_to_bypass(plan: Str) -> Int? {
  exhibition = plan_file.parse(plan)
  routes = explore(exhibition.floor, [exhibition.panels[0].mount])
  routes.walk_to_read(exhibition.panels[1].mount).map(walk => walk.size - 1)
}

test "it goes the long way around to avoid a panel" { expect steps_to_bypass(ring) == 8 }

test "a one-way door closes that way only if it points against it" {
  expect steps_to_bypass(ring.replace("#....#", "#.>..#")) == 8
  expect steps_to_bypass(ring.replace("#....#", "#.<..#")) is none
}

test "it starts from whichever entrance is nearer" {
  expect steps_to_bypass(ring.replace("#....#", "#....*")) == 3
}

test "reading both at the same step counts as a bypass" {
  expect steps_to_bypass("range 1\npanel A faces south\npanel B faces west\nmap\n#A#\n*.B\nend")
    == 1
}
