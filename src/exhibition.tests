import ./plan_file

fn gallery() -> Exhibition {
  plan_file.parse("panel A faces south\npanel B faces south\nmap\nAB#\n*.+\n#..\nend")
}

test "a panel moves to any side of a free wall that has floor in front of it" {
  var exhibition = gallery()
  exhibition.move_panel(0, Cell { x: 0, y: 2 }, :north)
  exhibition.move_panel(0, Cell { x: 0, y: 2 }, :east)
  expect exhibition.panel_at(Cell { x: 0, y: 0 }) is none
  expect exhibition.panels_in_range(Cell { x: 2, y: 2 }).map(panel => panel.mark) == ['A', 'B']
}

test "anywhere else is refused" {
  var exhibition = gallery()
  expect exhibition.move_panel(0, Cell { x: each(0..=3), y: 1 }, :south) fails :not_a_wall
  expect exhibition.move_panel(0, Cell { x: 1, y: 0 }, :south) fails :taken
  expect exhibition.move_panel(
    0,
    Cell { x: 2, y: 0 },
    each(Direction.east, Direction.west),
  ) fails :no_floor
}
