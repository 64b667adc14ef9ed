fn complaint(source: Str) -> Text {
  _ = parse(source) catch e { return "{e.line else 0}: {e.message}" }
  "accepted"
}

test "a map is read symbol by symbol" {
  plan = parse("// A comment.\ntitle  Two rooms \n\nmap\n #.*=+\n^>v<\nend\n")
  expect plan.title == "Two rooms"
  expect plan.floor.rows[0] == [:outside, :wall, :floor, :entrance, :exit, :door]
  expect plan.floor.rows[1] == Direction.all.map(arrow => Tile.one_way(arrow))
}

test "a file from Windows is read the same" {
  expect parse("\u{feff}map\r\n.*\r\nend\r\n").floor.entrances() == [Cell { x: 1, y: 0 }]
}

test "a mistake in the map is reported with its line" {
  expect complaint("") == "0: there's no map"
  expect complaint("\nmap\n*.") == "2: this map has no 'end'"
  expect complaint("map\n..\nend") == "1: this map has no entrance, which is drawn as *"
  expect complaint("map\n*?\nend") == "2: '?' isn't a map symbol, or the mark of a panel or room"
  expect complaint("map *\nend") == "1: the map begins on the line after 'map'"
  expect complaint("map\n*\nend\nmap") == "4: a plan has only one map"
  expect complaint("####") == "1: a line can't begin with '####'"
}

const two_panels = "map\nA#B\n*..\nend\n"

test "a panel hangs where its mark is, with its tags and text" {
  plan = parse(
    two_panels + """
      range 2
      panel A faces south: Wreck: the facts
        introduces The  Wreck
        text It sank.
        text Nobody knows why.
      panel B faces south
        range 5
        assumes the wreck
        gives away the motive
      """
  )
  expect plan.floor.rows[0] == [:wall, :wall, :wall]
  expect plan.panels[0] == Panel {
    mark: 'A',
    title: "Wreck: the facts",
    mount: Mount { cell: Cell { x: 0, y: 0 }, facing: :south, range: 2 },
    text: "It sank. Nobody knows why.",
    introduces: ["The Wreck"],
  }

  expect plan.panels[1] == Panel {
    mark: 'B',
    title: "",
    mount: Mount { cell: Cell { x: 2, y: 0 }, facing: :south, range: 5 },
    assumes: ["The Wreck"],
    gives_away: ["the motive"],
  }
}

test "a mistake in a panel is reported with its line" {
  (lines, expected) = each(
    ("panel B", "6: expected something like 'panel A faces south: Its title'"),
    ("panel B faces up", "6: a panel faces north, east, south or west"),
    ("panel B faces west", "6: there's no floor west of panel B"),
    ("panel BB faces south", "6: a mark is a single character, unlike 'BB'"),
    ("panel 字 faces south", "6: '字' wouldn't fit in a cell of the map"),
    ("panel v faces south", "6: 'v' already means something on a map"),
    ("panel A faces south", "6: 'A' is already taken"),
    ("panel B faces south\npanel C faces south", "7: panel C isn't on the map"),
    ("range 0", "6: a range is a whole number of cells, from 1 to a million"),
    ("range far", "6: a range is a whole number of cells, from 1 to a million"),
    ("assumes", "6: the idea's name is missing"),
    ("gives up", "6: expected 'gives away' and an idea"),
    ("introduces x\nassumes X", "7: panel A is already tagged with 'x'"),
  )
  expect complaint("{two_panels}panel A faces south\n{lines}") == expected
}

test "a tag needs a panel, and a panel hangs in one place" {
  expect complaint("assumes x") == "1: this line belongs below a 'panel' line"
  expect complaint("panel A faces south\nmap\nA\n*A\nend") == "4: 'A' is on the map twice"
}

test "a room's mark stands on floor, and is checked like a panel's" {
  expect parse("room 1: Foyer\nmap\n*1\nend").floor.rows[0] == [:entrance, :floor]
  expect complaint("room Foyer") == "1: expected something like 'room 1: Foyer'"
  expect complaint("room 1: Foyer\npanel 1 faces east") == "2: '1' is already taken"
  expect complaint("room 1: Foyer\nmap\n*\nend") == "1: room 1 isn't on the map"
}

test "no text makes the reader panic" (source: Text) { _ = complaint("map\n*\nend\n{source}") }

test "rewriting changes only the map and the way that a panel faces" {
  before = """
    \u{feff}panel  A  faces  south :It faces south
    // faces south
    room 1: Hall
    map
     #A#
    *1.+.
     ###
    end
    """
  after = before.replace("  south", "  north").replace("#A#", "###").replace("+.\n ###", ">.\n A##")
  var arranged = parse(before)
  arranged.move_panel(0, Cell { x: 1, y: 2 }, :north)
  arranged.floor.cycle_door(Cell { x: 3, y: 1 })

  ending = each("\n", "\r\n")
  expect rewrite(before.replace("\n", ending), arranged) == after.replace("\n", ending)
}

const sample: Str = embed "../plans/marigold.plan"

type Column = Int where 0 <= it < 23
type Row = Int where 0 <= it < 16

test "any edits can be written, and undoing them gives the first text back" (
  edits: List<(u8, Column, Row, Direction)>,
) {
  original = parse(sample)
  var arranged = copy original
  for (choice, x, y, facing) in edits {
    cell = Cell { x, y }
    if arranged.floor.is_door(cell) { arranged.floor.cycle_door(cell) }
    arranged.move_panel(choice % arranged.panels.size, cell, facing) catch _ {}
  }

  expect rewrite(rewrite(sample, arranged), original) == sample
}

test "an arrangement that would spell 'end' is refused" {
  source =
    "panel e faces south\npanel n faces south\npanel d faces south\nmap\nen#\n*..\n..d\n...\nend"
  var arranged = parse(source)
  arranged.move_panel(2, Cell { x: 2, y: 0 }, :south)
  expect rewrite(source, arranged) fails PlanError { .. }
}
