import ./floor { Cell, Direction }

fn complaint(source: Str) -> Text {
  _ = parse(source) catch e { return "{e.line else 0}: {e.message}" }
  "accepted"
}

test "a map is read symbol by symbol" {
  plan = parse("// A comment.\ntitle  Two rooms \n\nmap\n #.*=+\n^>v<\nend\n")
  expect plan.title == "Two rooms"
  expect plan.floor.rows[0] == [:outside, :wall, :floor, :entrance, :exit, :door]
  expect plan.floor.rows[1] == Direction.all.map(arrow => Tile.one_way(arrow))
}

test "a file from Windows is read the same" {
  expect parse("\u{feff}map\r\n.*\r\nend\r\n").floor.entrances() == [Cell { x: 1, y: 0 }]
}

test "a mistake in the map is reported with its line" {
  expect complaint("") == "0: there's no map"
  expect complaint("\nmap\n*.") == "2: this map has no 'end'"
  expect complaint("map\n..\nend") == "1: this map has no entrance, which is drawn as *"
  expect complaint("map\n*?\nend") == "2: '?' means nothing on a map"
  expect complaint("map *\nend") == "1: the map begins on the line after 'map'"
  expect complaint("map\n*\nend\nmap") == "4: a plan has only one map"
  expect complaint("####") == "1: a line can't begin with '####'"
}

test "no text makes the reader panic" (source: Text) { _ = complaint("map\n*\nend\n{source}") }
