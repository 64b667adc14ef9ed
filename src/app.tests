// These tests hand the app a plan as f would. Those in reloading.tests press the key.
import ./samples { corridor, sample }
import ./sketches { sketch }
import ./view { Screen, every_key, searching, tall_screen }

test "a reload keeps the mode, and ends whatever she was in the middle of" {
  keys = each("pjjc", "pjj\r", "pjja\r")
  var screen = Screen.new(sample)
  screen.press(keys)
  screen.wait(2)
  before = copy screen.app
  screen.reload(sample)
  screen.wait(2)

  app = screen.app
  expect app.mode == before.mode and app.walk == before.walk and app.selected == 0
  expect app.search is none and app.demonstration is none
  expect app.cursor == Cursor { cell: before.cursor.cell } and not app.can_undo()
}

test "a reload abandons a search" {
  var screen = searching()
  screen.reload(corridor)
  screen.wait(1)
  expect screen.sidebar_words() == "The story holds in any order."
}

test "he keeps his own entrance if it's still there, and otherwise a new visitor takes the first" {
  (row, x, size) = each(("*..>..*", 4, 3), ("*..>#.*", 5, 2), (".*.>.*=", 1, 1), ("..*", 2, 1))
  var screen = Screen.new(corridor)
  screen.press("nhh")
  screen.reload(corridor.replace("*..>..*", row))
  expect screen.app.position() == Cell { x, y: 1 } and screen.app.walk.size == size
}

test "the cursor stays wherever it could be moved to, and otherwise goes to the visitor" {
  (map, x, y) = each(
    ("#\n*..\n####", 3, 2),
    ("####\n*..\n#", 3, 2),
    ("###\n*..\n###", 1, 1),
    ("####\n*...", 1, 1),
  )
  var screen = Screen.new(corridor)
  screen.press("lallj")
  screen.reload("map\n{map}\nend")
  expect screen.app.cursor.cell == Cell { x, y }
}

test "undoing a reload finds the visitor and the cursor a place on the older map" {
  var screen = Screen.new(corridor)
  screen.reload(sample)
  screen.press("kkau")
  expect screen.text.contains("Corridor") and not screen.app.can_undo()
  expect screen.app.walk == [Cell { x: 0, y: 1 }] and screen.app.cursor.cell == Cell { x: 0, y: 1 }
}

test "whatever she was doing, a reload gives a fresh start's list, and undo the old one" (
  seeds: (u64, u64),
  before: [u8; 8],
  after: [u8; 8],
) {
  set_time_limit(120s)
  keys = every_key.map(key => Text(key)) + ["pc"]
  var screen = tall_screen(sketch(seeds.0))
  screen.press(before.map(choice => keys[choice % keys.size]).join(""))
  earlier = copy screen.app.report
  screen.app.reload(sketch(seeds.1))

  var reloaded = tall_screen(sketch(seeds.1)), fresh = tall_screen(sketch(seeds.1))
  reloaded.app = screen.app
  reloaded.press("p")
  fresh.press("p")
  expect reloaded.app.exhibition() == fresh.app.exhibition()
  expect reloaded.app.report.findings == fresh.app.report.findings
  expect reloaded.sidebar_words() == fresh.sidebar_words()
  reloaded.press("u")
  if earlier.exhibition != fresh.app.exhibition() {
    expect reloaded.app.exhibition() == earlier.exhibition
    expect reloaded.app.report.findings == earlier.findings
  }

  // Nothing that's left from the old plan trips up the keys.
  screen.press(after.map(choice => keys[choice % keys.size]).join(""))
  while screen.app.can_undo() { screen.app.undo() }
  expect screen.app.exhibition() == sketch(seeds.0)
}
