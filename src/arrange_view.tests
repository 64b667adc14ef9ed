// Moving panels and changing doors.
import ./floor { Cell }
import ./keys { down_arrow, escape, shift_tab }
import ./report { Report }
import ./samples { sample }
import ./view { Screen }

// A visitor who comes in at the east end reads B too early.
const two_ended = """
  range 1
  panel A faces south
    introduces the murder
  panel B faces south
    assumes the murder
  map
  ##A#B####
  *.....+.*
  #########
  end
  """

// The cursor

test "Tab goes around the panels and doors, and the cursor stays on the plan" {
  var screen = Screen.new(two_ended)
  screen.press("a\t\t")
  expect screen.app.cursor.cell == Cell { x: 2, y: 0 } and screen.says("introduces the murder")
  screen.press(shift_tab)
  expect screen.app.cursor.cell == Cell { x: 6, y: 1 }
  screen.press("llll{down_arrow}{down_arrow}")
  expect screen.app.cursor.cell == Cell { x: 8, y: 2 }
}

test "with no panel or door, Tab and Enter do nothing" {
  var screen = Screen.new("map\n*..=\nend")
  screen.press("al")
  before = copy screen.text
  expect screen.says("Put the cursor on a panel or a door.")
  for key in ["\t", shift_tab, "\r"] {
    screen.press(key)
    expect screen.text == before
  }
}

// Edits

test "making a door one-way clears a problem, and undo brings it back" {
  var screen = Screen.new(two_ended)
  screen.press("a\t")
  expect screen.text.contains("1 problem") and screen.says("A two-way door.")
  screen.press("\r")
  expect screen.text.contains("0 problems") and screen.says("A one-way door, which leads east.")
  screen.press("u")
  expect screen.text.contains("1 problem") and not screen.text.contains("undo")
}

test "a panel is carried to another wall, and turns to face the room" {
  var screen = Screen.new(two_ended)
  screen.press("pa\rhhj\r")
  expect screen.says("A panel has to hang on a wall.") and screen.text.contains("1 problem")
  screen.press("k\r")
  expect screen.says("Another panel hangs there.")
  screen.press("jjl\r")
  expect screen.text.contains("B▲") and not screen.text.contains("B▼")
  expect screen.app.exhibition().panels[1].mount.cell == Cell { x: 3, y: 2 }
}

test "a panel that's put back, or hung where it was, is no edit" {
  var screen = Screen.new(two_ended)
  screen.press("pa\r" + each("l{escape}", "lh\r", "lwa"))
  screen.session.advance(1s)
  screen.press("")
  expect screen.app.cursor.carried is none and not screen.app.can_undo()
}

test "r turns a panel to the other side of its wall" {
  var screen = Screen.new("panel A faces south\nmap\n*..\n#A+\n...\nend")
  screen.press("a\t\rr\r")
  expect screen.app.exhibition().panels[0].mount.facing == :north
  screen.press("\rrr\r")
  expect screen.app.exhibition().panels[0].mount.facing == :south
}

test "when an edit shortens the list, the selection goes back to a problem" {
  var screen = Screen.new("panel A faces east\nmap\n.<*>.A.\nend")
  screen.press("pja\r")
  expect screen.text.contains("1 problem 1 out of reach")
  screen.press("p\r\r")
  expect screen.app.mode is :walk and screen.app.walk.size == 2
}

test "after an edit the visitor retraces his walk, as far as he still can" {
  var screen = Screen.new(two_ended)
  screen.press("p\r\r")
  expect screen.says("Baffled: B assumes the murder")
  screen.press("a\t\rw")
  expect screen.app.position() == Cell { x: 7, y: 1 } and screen.says("Nothing has gone wrong.")
}

test "the sample's seven problems can all be mended" {
  var screen = Screen.new(sample)
  expect screen.text.contains("7 problems")
  screen.press("akkkll\r\r")                           // The shop can't be entered from the foyer.
  screen.press("{"k".repeat(12)}\r{"j".repeat(6)}\r")  // B hangs by the way into the harbor.
  screen.press("{"l".repeat(8)}jj\rhhhhkkkk\r")        // C hangs by the way out of it.
  screen.press("kkkklll\rjjhhh\r")                     // D hangs just inside the storm.
  expect screen.text.contains("0 problems") and screen.says("The story holds in any order.")
}

// Undo

test "u undoes one edit at a time, latest first, and not while she carries a panel" {
  var screen = Screen.new(two_ended)
  var reports: List<Frozen<Report>> = [screen.app.report]
  for keys in ["a\t\r", "\t\rl\r", "\t\t\r"] {
    screen.press(keys)
    expect screen.app.exhibition() != reports[reports.size - 1].exhibition
    reports.push(screen.app.report)
  }

  screen.press("\t\ru\r")
  while reports.pop() is some(report) {
    expect screen.app.exhibition() == report.exhibition
    expect screen.app.report.findings == report.findings
    screen.press("u")
  }
}

test "u undoes in the list of problems too, and stays there" {
  var screen = Screen.new(two_ended)
  screen.press("a\t\rp")
  expect screen.text.contains("0 problems") and screen.text.contains("u undo")
  screen.press("u")
  expect screen.text.contains("1 problem") and not screen.text.contains("undo")
  expect screen.app.mode is :problems
}
