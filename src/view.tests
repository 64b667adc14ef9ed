// A Screen types at the view, with no terminal. The tests of each part of the screen share it.
import ./cursor { Cursor }
import ./exhibition { Exhibition, Panel }
import ./floor { Cell }
import ./keys { backspace, down_arrow, escape, right_arrow, shift_tab }
import ./plan_file
import ./report { Report }
import ./samples { corridor, hairpin_in_a_hall, sample }
import ./sketches { sketch }
import ./visit

pub type Screen {
  pub app: App,
  pub session: ui.Session,
  pub text: Text = "",
  pub runs: List<List<tui.Run>> = [],
}

pub fn Screen.new(plan: Str, size: (Int, Int) = (80, 24)) -> Screen {
  Screen.of(plan_file.parse(plan), size)
}

pub fn Screen.of(exhibition: Exhibition, size: (Int, Int) = (80, 24)) -> Screen {
  var screen = Screen { app: App.new(exhibition), session: ui.Session.new(size) }
  screen.press("")
  screen
}

pub fn Screen.press(edit self, keys: Str) {
  @session.send_keys(keys, uses_alt: false)
  frame = @session.render((edit provider) => with ui.View = edit provider { show(edit @app) })
  (@text, @runs) = (frame.text(), frame.runs())
}

// Returns the words in the leftmost box of each row, and those in the rightmost, however they're
// wrapped.
fn Screen.boxed_words(self) -> (Text, Text) {
  var left = List<Str>(), right = List<Str>()
  for line in @text.lines() {
    boxed = line.split_text("│").list()
    if boxed.size >= 3 {
      left.extend(boxed[1].words().list())
      right.extend(boxed[boxed.size - 2].words().list())
    }
  }

  (left.join(" "), right.join(" "))
}

// Whether a box on the screen has these words in it.
pub fn Screen.says(self, words: Str) -> Bool {
  (left, right) = @boxed_words()
  "{left} {right}".contains(words)
}

pub fn Screen.sidebar_words(self) -> Text {
  (_, right) = @boxed_words()
  right
}

test "the visitor walks by arrows or letters, and leaves a trail" {
  var screen = Screen.new(corridor)
  expect screen.text.contains("Corridor") and screen.text.contains("@ · · ►►· · IN")
  screen.press("{right_arrow}l")
  expect screen.text.contains("IN• @ ►►· · IN")
}

test "walls and one-way doors stop him" {
  var screen = Screen.new(corridor)
  screen.press("hjkllllhhh")
  expect screen.app.position() == Cell { x: 4, y: 1 } and screen.app.walk.size == 5
}

test "rewinding takes steps back as far as the entrance" {
  var screen = Screen.new(corridor)
  screen.press("llll" + backspace.repeat(2))
  expect screen.app.position() == Cell { x: 2, y: 1 }
  screen.press(backspace.repeat(9))
  expect screen.app.walk == [Cell { x: 0, y: 1 }]
}

test "new visitors take the entrances in turn" {
  var screen = Screen.new(corridor)
  screen.press("lln")
  expect screen.app.walk == [Cell { x: 6, y: 1 }]
  screen.press("n")
  expect screen.app.walk == [Cell { x: 0, y: 1 }]
}

test "a plan that's wider than the screen scrolls with the visitor" {
  var screen = Screen.new("map\n*{".".repeat(99)}=\nend")
  expect not screen.text.contains("EX")
  screen.press("l".repeat(99))
  expect screen.text.contains("@ EX") and not screen.text.contains("IN")
}

test "a panel shows which way it faces, and where it can be read from" {
  screen = Screen.new("range 2\npanel A faces south\nmap\n###A###\n*......\nend")
  expect screen.text.contains("██████A▼██████") and screen.text.contains("@ · ░░░░░░· ·")
}

// It's tall enough that nothing in the sidebar scrolls.
pub fn tall_screen(exhibition: Exhibition) -> Screen { Screen.of(exhibition, (80, 80)) }

test "rooms are named on the plan and along a problem's walk" {
  var screen = Screen.new("""
    room 1: Entrance hall
    room 2: Shop
    panel A faces west
      range 1
      assumes x
    map
    *1..+..2..A
    end
    """)
  expect screen.text.contains("@ Entra…::· Shop· ░░◄A")
  screen.press("p")
  expect screen.says("Entrance hall › Shop")
}

fn gallery(range: Int, tag: Str = "") -> Screen {
  Screen.new(
    "room 1: Gallery\npanel A faces south\nrange {range}\n{tag}\nmap\n#########A#\n*...1.....=\n###########\nend"
  )
}

// Returns the parts of the rooms' names that have this color.
fn Screen.names_in(self, color: tui.Color) -> Text {
  @runs.join([])
    .filter(run => run.style.italic and run.style.color == color)
    .map(run => run.text)
    .join("")
}

test "a room's name gives way to his footprints, and comes back when they're gone" {
  var screen = gallery(range: 2)
  expect screen.text.contains("Gallery")
  screen.press("l".repeat(9))
  expect screen.text.contains("IN• • • • • • • •░@ EX")
  screen.press("n")
  expect screen.text.contains("Gallery")
}

test "a room's name gives way to a problem's walk" {
  var screen = gallery(range: 2, tag: "assumes x")
  screen.press(each("p", "pa"))
  expect screen.text.contains("IN• • • • • • • @ ")
}

test "the part of a name that covers the shading has its color" {
  var screen = gallery(range: 6)
  expect screen.names_in(:usual) == "Gall" and screen.names_in(:blue) == "ery"

  // The shading of the panel at the cursor has no color to give.
  screen.press("a{"l".repeat(9)}k")
  expect screen.runs.join([]).filter(run => run.style.underline).map(run => run.text) == ["ery"]
}

// Lets this many beats of a demonstration go by.
pub fn Screen.wait(edit self, beats: Int) {
  for _ in 0..beats {
    @session.advance(demonstration_pace)
    @press("")
  }
}

// Returns the words that the sidebar has under "Flags".
pub fn Screen.flags(self) -> Text { @sidebar_words().cut_text(" Knows").0.trim_prefix("Flags ") }

pub const no_flags = "Nothing has gone wrong."

// A visitor who comes in at the east end reads B too early.
const two_ended = """
  range 1
  panel A faces south
    introduces the murder
  panel B faces south
    assumes the murder
  map
  ##A#B####
  *.....+.*
  #########
  end
  """

test "making a door one-way clears a problem, and undo brings it back" {
  var screen = Screen.new(two_ended)
  screen.press("a\t")
  expect screen.text.contains("1 problem") and screen.says("A two-way door.")
  screen.press("\r")
  expect screen.text.contains("0 problems") and screen.says("A one-way door, which leads east.")
  screen.press("u")
  expect screen.text.contains("1 problem") and not screen.text.contains("undo")
}

test "u undoes one edit at a time, latest first, and not while she carries a panel" {
  var screen = Screen.new(two_ended)
  var reports: List<Frozen<Report>> = [screen.app.report]
  for keys in ["a\t\r", "\t\rl\r", "\t\t\r"] {
    screen.press(keys)
    expect screen.app.exhibition() != reports[reports.size - 1].exhibition
    reports.push(screen.app.report)
  }

  screen.press("\t\ru\r")
  while reports.pop() is some(report) {
    expect screen.app.exhibition() == report.exhibition
    expect screen.app.report.findings == report.findings
    screen.press("u")
  }
}

test "u undoes in the list of problems too, and stays there" {
  var screen = Screen.new(two_ended)
  screen.press("a\t\rp")
  expect screen.text.contains("0 problems") and screen.text.contains("u undo")
  screen.press("u")
  expect screen.text.contains("1 problem") and not screen.text.contains("undo")
  expect screen.app.mode is :problems
}

test "when an edit shortens the list, the selection goes back to a problem" {
  var screen = Screen.new("panel A faces east\nmap\n.<*>.A.\nend")
  screen.press("pja\r")
  expect screen.text.contains("1 problem 1 out of reach")
  screen.press("p\r\r")
  expect screen.app.mode is :walk and screen.app.walk.size == 2
}

test "a panel is carried to another wall, and turns to face the room" {
  var screen = Screen.new(two_ended)
  screen.press("pa\rhhj\r")
  expect screen.says("A panel has to hang on a wall.") and screen.text.contains("1 problem")
  screen.press("k\r")
  expect screen.says("Another panel hangs there.")
  screen.press("jjl\r")
  expect screen.text.contains("B▲") and not screen.text.contains("B▼")
  expect screen.app.exhibition().panels[1].mount.cell == Cell { x: 3, y: 2 }
}

test "a panel that's put back, or hung where it was, is no edit" {
  var screen = Screen.new(two_ended)
  screen.press("pa\r" + each("l{escape}", "lh\r", "lwa"))
  screen.session.advance(1s)
  screen.press("")
  expect screen.app.cursor.carried is none and not screen.app.can_undo()
}

test "r turns a panel to the other side of its wall" {
  var screen = Screen.new("panel A faces south\nmap\n*..\n#A+\n...\nend")
  screen.press("a\t\rr\r")
  expect screen.app.exhibition().panels[0].mount.facing == :north
  screen.press("\rrr\r")
  expect screen.app.exhibition().panels[0].mount.facing == :south
}

test "Tab goes around the panels and doors, and the cursor stays on the plan" {
  var screen = Screen.new(two_ended)
  screen.press("a\t\t")
  expect screen.app.cursor.cell == Cell { x: 2, y: 0 } and screen.says("introduces the murder")
  screen.press(shift_tab)
  expect screen.app.cursor.cell == Cell { x: 6, y: 1 }
  screen.press("llll{down_arrow}{down_arrow}")
  expect screen.app.cursor.cell == Cell { x: 8, y: 2 }
}

test "after an edit the visitor retraces his walk, as far as he still can" {
  var screen = Screen.new(two_ended)
  screen.press("p\r\r")
  expect screen.says("Baffled: B assumes the murder")
  screen.press("a\t\rw")
  expect screen.app.position() == Cell { x: 7, y: 1 } and screen.says("Nothing has gone wrong.")
}

test "the sample's seven problems can all be mended" {
  var screen = Screen.new(sample)
  expect screen.text.contains("7 problems")
  screen.press("akkkll\r\r")                           // The shop can't be entered from the foyer.
  screen.press("{"k".repeat(12)}\r{"j".repeat(6)}\r")  // B hangs by the way into the harbor.
  screen.press("{"l".repeat(8)}jj\rhhhhkkkk\r")        // C hangs by the way out of it.
  screen.press("kkkklll\rjjhhh\r")                     // D hangs just inside the storm.
  expect screen.text.contains("0 problems") and screen.says("The story holds in any order.")
}

pub const every_key = [
  "h",
  "j",
  "k",
  "l",
  "\r",
  "\r",
  "\t",
  "\t",
  "r",
  "u",
  "n",
  "w",
  "p",
  "a",
  "a",
  backspace,
]

test "whatever she types, the list foresees her visitor's flags, and no tag is lost" (
  seed: u64,
  choices: List<u8>,
) {
  original = sketch(seed)
  var screen = Screen.of(original)
  for choice in choices {
    screen.press(every_key[choice % every_key.size])
    exhibition = screen.app.exhibition()
    for flag in visit.flags(screen.app.report, screen.app.walk) {
      expect screen.app.report.findings.any(found => match flag.trouble {
        :unmet(need) => found is :unmet(listed, _) and listed == need
        :trapped(listed) => found == :trap(listed)
      })
    }

    for index, panel in exhibition.panels {
      expect exhibition.refusal(index, panel.mount.cell, panel.mount.facing) is none
      expect Panel { ..panel, mount: original.panels[index].mount } == original.panels[index]
    }
  }

  while screen.app.can_undo() { screen.app.undo() }
  expect screen.app.exhibition() == original
}

test "every mode can be drawn on a screen of any size" (columns: u8, rows: u8) {
  set_time_limit(120s)
  var screen = Screen.new(sample, (Int(columns), Int(rows)))
  screen.press("tjtptjta\rtjt?")
  expect screen.app.cursor.carried is not none and screen.app.is_showing_help
}

// Tabs, wide letters and marks that take no room all upset a name's width.
const awkward_letters: List<Text> = [
  "a",
  " ",
  "\t",
  "字",
  "\u{301}",
  "\u{200d}",
  "\u{200f}",
  "\u{fe0f}",
  "❤",
  "🇫",
  "\x1b",
  "\u{600}",
]

type RoomWidth = Int where 1 <= it <= 6

test "no room's name covers its walls" (letters: List<u8>, width: RoomWidth, place: u8) {
  name = letters.map(letter => awkward_letters[letter % awkward_letters.size]).join("")
  west = place % width
  screen =
    Screen.new("room 1: {name}\nmap\n*#{".".repeat(west)}1{".".repeat(width - west - 1)}#=\nend")
  expect screen.text.contains("@ ██") and screen.text.contains("██EX")
}

// Returns the rows of the window that t opens, without its border, its scroll bar and its keys.
fn Screen.window_lines(self) -> List<Text> {
  @text.lines()
    .filter(
      line => line.starts_with("│ ") and line.count("│") == 2 and not line.contains("escape close")
    )
    .map(line => line.replace("│", "").replace("┃", ""))
}

pub fn Screen.window_words(self) -> List<Text> {
  @window_lines().join(" ").words().map(word => Text(word))
}

// Opens the window, and returns all that she sees as she scrolls down it, without the spaces.
pub fn Screen.read_through(edit self) -> Text {
  @press("t")
  var seen = @window_lines().join("")
  loop {
    before = copy @text
    @press("j")
    if @text == before { return without_spaces(seen) }
    seen.add(@window_lines().last() else panic("the window is open"))
  }
}

pub fn without_spaces(text: Str) -> Text { text.words().list().join("") }

pub fn small_plan(panels: Str, map: Str) -> Screen {
  Screen.new("range 1\n{panels}\nmap\n{map}\nend")
}

// A test's clock stands still, so a search that c begins would end in its first turn.
pub fn searching() -> Screen {
  var screen = Screen.new(sample)
  screen.press("pj")
  screen.app.ask_for_cures()
  screen.press("")
  screen
}

pub fn Screen.reload(edit self, plan: Str) {
  @app.reload(plan_file.parse(plan))
  @press("")
}

test "a reload keeps the mode, and ends whatever she was in the middle of" {
  keys = each("pjjc", "pjj\r", "pjja\r")
  var screen = Screen.new(sample)
  screen.press(keys)
  screen.wait(2)
  before = copy screen.app
  screen.reload(sample)
  screen.wait(2)

  app = screen.app
  expect app.mode == before.mode and app.walk == before.walk and app.selected == 0
  expect app.search is none and app.demonstration is none
  expect app.cursor == Cursor { cell: before.cursor.cell } and not app.can_undo()
}

test "a reload abandons a search" {
  var screen = searching()
  screen.reload(corridor)
  screen.wait(1)
  expect screen.sidebar_words() == "The story holds in any order."
}

test "he keeps his own entrance if it's still there, and otherwise a new visitor takes the first" {
  (row, x, size) = each(("*..>..*", 4, 3), ("*..>#.*", 5, 2), (".*.>.*=", 1, 1), ("..*", 2, 1))
  var screen = Screen.new(corridor)
  screen.press("nhh")
  screen.reload(corridor.replace("*..>..*", row))
  expect screen.app.position() == Cell { x, y: 1 } and screen.app.walk.size == size
}

test "the cursor stays wherever it could be moved to, and otherwise goes to the visitor" {
  (map, x, y) = each(
    ("#\n*..\n####", 3, 2),
    ("####\n*..\n#", 3, 2),
    ("###\n*..\n###", 1, 1),
    ("####\n*...", 1, 1),
  )
  var screen = Screen.new(corridor)
  screen.press("lallj")
  screen.reload("map\n{map}\nend")
  expect screen.app.cursor.cell == Cell { x, y }
}

test "undoing a reload finds the visitor and the cursor a place on the older map" {
  var screen = Screen.new(corridor)
  screen.reload(sample)
  screen.press("kkau")
  expect screen.text.contains("Corridor") and not screen.app.can_undo()
  expect screen.app.walk == [Cell { x: 0, y: 1 }] and screen.app.cursor.cell == Cell { x: 0, y: 1 }
}

test "whatever she was doing, a reload gives a fresh start's list, and undo the old one" (
  seeds: (u64, u64),
  before: [u8; 8],
  after: [u8; 8],
) {
  set_time_limit(120s)
  keys = every_key.map(key => Text(key)) + ["pc"]
  var screen = tall_screen(sketch(seeds.0))
  screen.press(before.map(choice => keys[choice % keys.size]).join(""))
  earlier = copy screen.app.report
  screen.app.reload(sketch(seeds.1))

  var reloaded = tall_screen(sketch(seeds.1)), fresh = tall_screen(sketch(seeds.1))
  reloaded.app = screen.app
  reloaded.press("p")
  fresh.press("p")
  expect reloaded.app.exhibition() == fresh.app.exhibition()
  expect reloaded.app.report.findings == fresh.app.report.findings
  expect reloaded.sidebar_words() == fresh.sidebar_words()
  reloaded.press("u")
  if earlier.exhibition != fresh.app.exhibition() {
    expect reloaded.app.exhibition() == earlier.exhibition
    expect reloaded.app.report.findings == earlier.findings
  }

  // Nothing that's left from the old plan trips up the keys.
  screen.press(after.map(choice => keys[choice % keys.size]).join(""))
  while screen.app.can_undo() { screen.app.undo() }
  expect screen.app.exhibition() == sketch(seeds.0)
}

// He passes A at his second step, and B at his sixth.
pub fn two_stops(a_tags: Str, b_tags: Str) -> Screen {
  small_plan(
    "panel A faces south: One\n{a_tags}\npanel B faces south: Two\n{b_tags}",
    "##A###B##\n*.......=\n#########",
  )
}

test "ideas that look alike are one, and are shown as they were first spelled" {
  (first, second) = each(
    ("Voss’s ship", "Voss's ship"),
    ("Voss's ship", "Voss’s ship"),
    ("the\u{a0}wreck", "the wreck"),
    ("1871–72", "1871-72"),
    ("the “Marigold”", "the \"Marigold\""),
    ("shipwreck", "ship\u{ad}wreck"),
  )
  var screen = two_stops("introduces {first}", "assumes {second}")
  screen.press("llllll")
  expect screen.sidebar_words() == "Flags {no_flags} Knows ✓ {first}"
  screen.press("p")
  expect screen.sidebar_words() == "The story holds in any order. • Safe: B assumes {first}"
}

test "a missing apostrophe or accent still makes another idea" {
  (first, second) = each(("Vosss ship", "Voss's ship"), ("résumé", "resume"))
  var screen = two_stops("introduces {first}", "assumes {second}")
  screen.press("p")
  expect screen.sidebar_words() == "• Baffled: B assumes {second}"
}

test "a cure can bring in an introduction that's spelled another way" {
  var screen = two_stops("assumes Voss’s ship", "introduces Voss's ship")
  screen.press("pc")
  expect screen.says("Baffled: A assumes Voss’s ship") and screen.says("Move B")
  screen.press("\r")
  expect screen.says("Safe: A assumes Voss’s ship")
}

test "an accent that was typed separately makes no other idea, and the first spelling is shown" {
  var screen = Screen.new(
    hairpin_in_a_hall
      .replace("A faces south", "A faces north")
      .replace("introduces the murder", "introduces Caf\u{e9}")
      .replace("assumes the murder", "assumes cafe\u{301}")
  )
  screen.press("p")
  expect screen.sidebar_words() == "The story holds in any order. • Safe: B assumes Caf\u{e9}"
}

test "with no panel or door, Tab and Enter do nothing" {
  var screen = Screen.new("map\n*..=\nend")
  screen.press("al")
  before = copy screen.text
  expect screen.says("Put the cursor on a panel or a door.")
  for key in ["\t", shift_tab, "\r"] {
    screen.press(key)
    expect screen.text == before
  }
}
