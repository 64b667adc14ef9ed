// A Screen types at the view, with no terminal. The tests of each part of the screen share it.
import ./cursor { Cursor }
import ./exhibition { Exhibition, Panel }
import ./floor { Cell }
import ./keys { backspace, right_arrow }
import ./plan_file
import ./samples { corridor, hairpin_in_a_hall, sample }
import ./sketches { sketch }
import ./visit

pub type Screen {
  pub app: App,
  pub session: ui.Session,
  pub text: Text = "",
  pub runs: List<List<tui.Run>> = [],
}

pub fn Screen.new(plan: Str, size: (Int, Int) = (80, 24)) -> Screen {
  Screen.of(plan_file.parse(plan), size)
}

pub fn Screen.of(exhibition: Exhibition, size: (Int, Int) = (80, 24)) -> Screen {
  var screen = Screen { app: App.new(exhibition), session: ui.Session.new(size) }
  screen.press("")
  screen
}

pub fn Screen.press(edit self, keys: Str) {
  @session.send_keys(keys, uses_alt: false)
  frame = @session.render((edit provider) => with ui.View = edit provider { show(edit @app) })
  (@text, @runs) = (frame.text(), frame.runs())
}

// Returns the words in the leftmost box of each row, and those in the rightmost, however they're
// wrapped.
fn Screen.boxed_words(self) -> (Text, Text) {
  var left = List<Str>(), right = List<Str>()
  for line in @text.lines() {
    boxed = line.split_text("│").list()
    if boxed.size >= 3 {
      left.extend(boxed[1].words().list())
      right.extend(boxed[boxed.size - 2].words().list())
    }
  }

  (left.join(" "), right.join(" "))
}

// Whether a box on the screen has these words in it.
pub fn Screen.says(self, words: Str) -> Bool {
  (left, right) = @boxed_words()
  "{left} {right}".contains(words)
}

pub fn Screen.sidebar_words(self) -> Text {
  (_, right) = @boxed_words()
  right
}

test "the visitor walks by arrows or letters, and leaves a trail" {
  var screen = Screen.new(corridor)
  expect screen.text.contains("Corridor") and screen.text.contains("@ · · ►►· · IN")
  screen.press("{right_arrow}l")
  expect screen.text.contains("IN• @ ►►· · IN")
}

test "walls and one-way doors stop him" {
  var screen = Screen.new(corridor)
  screen.press("hjkllllhhh")
  expect screen.app.position() == Cell { x: 4, y: 1 } and screen.app.walk.size == 5
}

test "rewinding takes steps back as far as the entrance" {
  var screen = Screen.new(corridor)
  screen.press("llll" + backspace.repeat(2))
  expect screen.app.position() == Cell { x: 2, y: 1 }
  screen.press(backspace.repeat(9))
  expect screen.app.walk == [Cell { x: 0, y: 1 }]
}

test "new visitors take the entrances in turn" {
  var screen = Screen.new(corridor)
  screen.press("lln")
  expect screen.app.walk == [Cell { x: 6, y: 1 }]
  screen.press("n")
  expect screen.app.walk == [Cell { x: 0, y: 1 }]
}

// It's tall enough that nothing in the sidebar scrolls.
pub fn tall_screen(exhibition: Exhibition) -> Screen { Screen.of(exhibition, (80, 80)) }

// Lets this many beats of a demonstration go by.
pub fn Screen.wait(edit self, beats: Int) {
  for _ in 0..beats {
    @session.advance(demonstration_pace)
    @press("")
  }
}

// Returns the words that the sidebar has under "Flags".
pub fn Screen.flags(self) -> Text { @sidebar_words().cut_text(" Knows").0.trim_prefix("Flags ") }

pub const no_flags = "Nothing has gone wrong."

pub const every_key = [
  "h",
  "j",
  "k",
  "l",
  "\r",
  "\r",
  "\t",
  "\t",
  "r",
  "u",
  "n",
  "w",
  "p",
  "a",
  "a",
  backspace,
]

test "whatever she types, the list foresees her visitor's flags, and no tag is lost" (
  seed: u64,
  choices: List<u8>,
) {
  original = sketch(seed)
  var screen = Screen.of(original)
  for choice in choices {
    screen.press(every_key[choice % every_key.size])
    exhibition = screen.app.exhibition()
    for flag in visit.flags(screen.app.report, screen.app.walk) {
      expect screen.app.report.findings.any(found => match flag.trouble {
        :unmet(need) => found is :unmet(listed, _) and listed == need
        :trapped(listed) => found == :trap(listed)
      })
    }

    for index, panel in exhibition.panels {
      expect exhibition.refusal(index, panel.mount.cell, panel.mount.facing) is none
      expect Panel { ..panel, mount: original.panels[index].mount } == original.panels[index]
    }
  }

  while screen.app.can_undo() { screen.app.undo() }
  expect screen.app.exhibition() == original
}

test "every mode can be drawn on a screen of any size" (columns: u8, rows: u8) {
  set_time_limit(120s)
  var screen = Screen.new(sample, (Int(columns), Int(rows)))
  screen.press("tjtptjta\rtjt?")
  expect screen.app.cursor.carried is not none and screen.app.is_showing_help
}

// Returns the rows of the window that t opens, without its border, its scroll bar and its keys.
fn Screen.window_lines(self) -> List<Text> {
  @text.lines()
    .filter(
      line => line.starts_with("│ ") and line.count("│") == 2 and not line.contains("escape close")
    )
    .map(line => line.replace("│", "").replace("┃", ""))
}

pub fn Screen.window_words(self) -> List<Text> {
  @window_lines().join(" ").words().map(word => Text(word))
}

// Opens the window, and returns all that she sees as she scrolls down it, without the spaces.
pub fn Screen.read_through(edit self) -> Text {
  @press("t")
  var seen = @window_lines().join("")
  loop {
    before = copy @text
    @press("j")
    if @text == before { return without_spaces(seen) }
    seen.add(@window_lines().last() else panic("the window is open"))
  }
}

pub fn without_spaces(text: Str) -> Text { text.words().list().join("") }

pub fn small_plan(panels: Str, map: Str) -> Screen {
  Screen.new("range 1\n{panels}\nmap\n{map}\nend")
}

// A test's clock stands still, so a search that c begins would end in its first turn.
pub fn searching() -> Screen {
  var screen = Screen.new(sample)
  screen.press("pj")
  screen.app.ask_for_cures()
  screen.press("")
  screen
}

pub fn Screen.reload(edit self, plan: Str) {
  @app.reload(plan_file.parse(plan))
  @press("")
}

test "a reload keeps the mode, and ends whatever she was in the middle of" {
  keys = each("pjjc", "pjj\r", "pjja\r")
  var screen = Screen.new(sample)
  screen.press(keys)
  screen.wait(2)
  before = copy screen.app
  screen.reload(sample)
  screen.wait(2)

  app = screen.app
  expect app.mode == before.mode and app.walk == before.walk and app.selected == 0
  expect app.search is none and app.demonstration is none
  expect app.cursor == Cursor { cell: before.cursor.cell } and not app.can_undo()
}

test "a reload abandons a search" {
  var screen = searching()
  screen.reload(corridor)
  screen.wait(1)
  expect screen.sidebar_words() == "The story holds in any order."
}

test "he keeps his own entrance if it's still there, and otherwise a new visitor takes the first" {
  (row, x, size) = each(("*..>..*", 4, 3), ("*..>#.*", 5, 2), (".*.>.*=", 1, 1), ("..*", 2, 1))
  var screen = Screen.new(corridor)
  screen.press("nhh")
  screen.reload(corridor.replace("*..>..*", row))
  expect screen.app.position() == Cell { x, y: 1 } and screen.app.walk.size == size
}

test "the cursor stays wherever it could be moved to, and otherwise goes to the visitor" {
  (map, x, y) = each(
    ("#\n*..\n####", 3, 2),
    ("####\n*..\n#", 3, 2),
    ("###\n*..\n###", 1, 1),
    ("####\n*...", 1, 1),
  )
  var screen = Screen.new(corridor)
  screen.press("lallj")
  screen.reload("map\n{map}\nend")
  expect screen.app.cursor.cell == Cell { x, y }
}

test "undoing a reload finds the visitor and the cursor a place on the older map" {
  var screen = Screen.new(corridor)
  screen.reload(sample)
  screen.press("kkau")
  expect screen.text.contains("Corridor") and not screen.app.can_undo()
  expect screen.app.walk == [Cell { x: 0, y: 1 }] and screen.app.cursor.cell == Cell { x: 0, y: 1 }
}

test "whatever she was doing, a reload gives a fresh start's list, and undo the old one" (
  seeds: (u64, u64),
  before: [u8; 8],
  after: [u8; 8],
) {
  set_time_limit(120s)
  keys = every_key.map(key => Text(key)) + ["pc"]
  var screen = tall_screen(sketch(seeds.0))
  screen.press(before.map(choice => keys[choice % keys.size]).join(""))
  earlier = copy screen.app.report
  screen.app.reload(sketch(seeds.1))

  var reloaded = tall_screen(sketch(seeds.1)), fresh = tall_screen(sketch(seeds.1))
  reloaded.app = screen.app
  reloaded.press("p")
  fresh.press("p")
  expect reloaded.app.exhibition() == fresh.app.exhibition()
  expect reloaded.app.report.findings == fresh.app.report.findings
  expect reloaded.sidebar_words() == fresh.sidebar_words()
  reloaded.press("u")
  if earlier.exhibition != fresh.app.exhibition() {
    expect reloaded.app.exhibition() == earlier.exhibition
    expect reloaded.app.report.findings == earlier.findings
  }

  // Nothing that's left from the old plan trips up the keys.
  screen.press(after.map(choice => keys[choice % keys.size]).join(""))
  while screen.app.can_undo() { screen.app.undo() }
  expect screen.app.exhibition() == sketch(seeds.0)
}

// He passes A at his second step, and B at his sixth.
pub fn two_stops(a_tags: Str, b_tags: Str) -> Screen {
  small_plan(
    "panel A faces south: One\n{a_tags}\npanel B faces south: Two\n{b_tags}",
    "##A###B##\n*.......=\n#########",
  )
}

test "ideas that look alike are one, and are shown as they were first spelled" {
  (first, second) = each(
    ("Voss’s ship", "Voss's ship"),
    ("Voss's ship", "Voss’s ship"),
    ("the\u{a0}wreck", "the wreck"),
    ("1871–72", "1871-72"),
    ("the “Marigold”", "the \"Marigold\""),
    ("shipwreck", "ship\u{ad}wreck"),
  )
  var screen = two_stops("introduces {first}", "assumes {second}")
  screen.press("llllll")
  expect screen.sidebar_words() == "Flags {no_flags} Knows ✓ {first}"
  screen.press("p")
  expect screen.sidebar_words() == "The story holds in any order. • Safe: B assumes {first}"
}

test "a missing apostrophe or accent still makes another idea" {
  (first, second) = each(("Vosss ship", "Voss's ship"), ("résumé", "resume"))
  var screen = two_stops("introduces {first}", "assumes {second}")
  screen.press("p")
  expect screen.sidebar_words() == "• Baffled: B assumes {second}"
}

test "a cure can bring in an introduction that's spelled another way" {
  var screen = two_stops("assumes Voss’s ship", "introduces Voss's ship")
  screen.press("pc")
  expect screen.says("Baffled: A assumes Voss’s ship") and screen.says("Move B")
  screen.press("\r")
  expect screen.says("Safe: A assumes Voss’s ship")
}

test "an accent that was typed separately makes no other idea, and the first spelling is shown" {
  var screen = Screen.new(
    hairpin_in_a_hall
      .replace("A faces south", "A faces north")
      .replace("introduces the murder", "introduces Caf\u{e9}")
      .replace("assumes the murder", "assumes cafe\u{301}")
  )
  screen.press("p")
  expect screen.sidebar_words() == "The story holds in any order. • Safe: B assumes Caf\u{e9}"
}
