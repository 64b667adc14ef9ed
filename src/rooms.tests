import ./plan_file

const suite = "room 1: Hall\nroom 2: West end\nroom 3: East end\nmap\n*1.+..+2....3\nend"

fn names_at(columns: [Int]) -> List<Text> {
  plan_file.parse(suite).rooms.along(columns.map(x => Cell { x, y: 0 }))
}

test "a name stops at a door, and shares an open space by distance" {
  expect names_at([2]) == ["Hall"] and names_at([0, 3, 4, 5, 6]).is_empty()
  expect names_at([9]) == ["West end"] and names_at([10]) == ["East end"]
}

test "a room is named once for each visit" {
  expect names_at([1, 2, 7, 8, 2, 1]) == ["Hall", "West end", "Hall"]
}
