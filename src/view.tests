// A Screen types at the view, with no terminal. The tests of each part of the screen share it.
import ./exhibition { Exhibition, Panel }
import ./floor { Cell }
import ./keys { backspace, right_arrow }
import ./plan_file
import ./samples { corridor, sample }
import ./sketches { sketch }
import ./visit

pub type Screen {
  pub app: App,
  pub session: ui.Session,
  pub text: Text = "",
  pub runs: List<List<tui.Run>> = [],
}

pub const no_flags = "Nothing has gone wrong."

pub const every_key = [
  "h",
  "j",
  "k",
  "l",
  "\r",
  "\r",
  "\t",
  "\t",
  "r",
  "u",
  "n",
  "w",
  "p",
  "a",
  "a",
  backspace,
]

pub fn Screen.new(plan: Str, size: (Int, Int) = (80, 24)) -> Screen {
  Screen.of(plan_file.parse(plan), size)
}

pub fn Screen.of(exhibition: Exhibition, size: (Int, Int) = (80, 24)) -> Screen {
  var screen = Screen { app: App.new(exhibition), session: ui.Session.new(size) }
  screen.press("")
  screen
}

pub fn Screen.press(edit self, keys: Str) {
  @session.send_keys(keys, uses_alt: false)
  frame = @session.render((edit provider) => with ui.View = edit provider { show(edit @app) })
  (@text, @runs) = (frame.text(), frame.runs())
}

// Returns the words in the leftmost box of each row, and those in the rightmost, however they're
// wrapped.
fn Screen.boxed_words(self) -> (Text, Text) {
  var left = List<Str>(), right = List<Str>()
  for line in @text.lines() {
    boxed = line.split_text("│").list()
    if boxed.size >= 3 {
      left.extend(boxed[1].words().list())
      right.extend(boxed[boxed.size - 2].words().list())
    }
  }

  (left.join(" "), right.join(" "))
}

// Whether a box on the screen has these words in it.
pub fn Screen.says(self, words: Str) -> Bool {
  (left, right) = @boxed_words()
  "{left} {right}".contains(words)
}

pub fn Screen.sidebar_words(self) -> Text {
  (_, right) = @boxed_words()
  right
}

// Lets this many beats of a demonstration go by.
pub fn Screen.wait(edit self, beats: Int) {
  for _ in 0..beats {
    @session.advance(demonstration_pace)
    @press("")
  }
}

// Returns the words that the sidebar has under "Flags".
pub fn Screen.flags(self) -> Text { @sidebar_words().cut_text(" Knows").0.trim_prefix("Flags ") }

// Returns the rows of the window that t opens, without its border, its scroll bar and its keys.
fn Screen.window_lines(self) -> List<Text> {
  @text.lines()
    .filter(
      line => line.starts_with("│ ") and line.count("│") == 2 and not line.contains("escape close")
    )
    .map(line => line.replace("│", "").replace("┃", ""))
}

pub fn Screen.window_words(self) -> List<Text> {
  @window_lines().join(" ").words().map(word => Text(word))
}

// Opens the window, and returns all that she sees as she scrolls down it, without the spaces.
pub fn Screen.read_through(edit self) -> Text {
  @press("t")
  var seen = @window_lines().join("")
  loop {
    before = copy @text
    @press("j")
    if @text == before { return without_spaces(seen) }
    seen.add(@window_lines().last() else panic("the window is open"))
  }
}

pub fn Screen.reload(edit self, plan: Str) {
  @app.reload(plan_file.parse(plan))
  @press("")
}

// It's tall enough that nothing in the sidebar scrolls.
pub fn tall_screen(exhibition: Exhibition) -> Screen { Screen.of(exhibition, (80, 80)) }

pub fn without_spaces(text: Str) -> Text { text.words().list().join("") }

pub fn small_plan(panels: Str, map: Str) -> Screen {
  Screen.new("range 1\n{panels}\nmap\n{map}\nend")
}

// A test's clock stands still, so a search that c begins would end in its first turn.
pub fn searching() -> Screen {
  var screen = Screen.new(sample)
  screen.press("pj")
  screen.app.ask_for_cures()
  screen.press("")
  screen
}

// He passes A at his second step, and B at his sixth.
pub fn two_stops(a_tags: Str, b_tags: Str) -> Screen {
  small_plan(
    "panel A faces south: One\n{a_tags}\npanel B faces south: Two\n{b_tags}",
    "##A###B##\n*.......=\n#########",
  )
}

// Walking

test "the visitor walks by arrows or letters, and leaves a trail" {
  var screen = Screen.new(corridor)
  expect screen.text.contains("Corridor") and screen.text.contains("@ · · ►►· · IN")
  screen.press("{right_arrow}l")
  expect screen.text.contains("IN• @ ►►· · IN")
}

test "walls and one-way doors stop him" {
  var screen = Screen.new(corridor)
  screen.press("hjkllllhhh")
  expect screen.app.position() == Cell { x: 4, y: 1 } and screen.app.walk.size == 5
}

test "rewinding takes steps back as far as the entrance" {
  var screen = Screen.new(corridor)
  screen.press("llll" + backspace.repeat(2))
  expect screen.app.position() == Cell { x: 2, y: 1 }
  screen.press(backspace.repeat(9))
  expect screen.app.walk == [Cell { x: 0, y: 1 }]
}

test "new visitors take the entrances in turn" {
  var screen = Screen.new(corridor)
  screen.press("lln")
  expect screen.app.walk == [Cell { x: 6, y: 1 }]
  screen.press("n")
  expect screen.app.walk == [Cell { x: 0, y: 1 }]
}

// Any keys, on any screen

test "whatever she types, the list foresees her visitor's flags, and no tag is lost" (
  seed: u64,
  choices: List<u8>,
) {
  original = sketch(seed)
  var screen = Screen.of(original)
  for choice in choices {
    screen.press(every_key[choice % every_key.size])
    exhibition = screen.app.exhibition()
    for flag in visit.flags(screen.app.report, screen.app.walk) {
      expect screen.app.report.findings.any(found => match flag.trouble {
        :unmet(need) => found is :unmet(listed, _) and listed == need
        :trapped(listed) => found == :trap(listed)
      })
    }

    for index, panel in exhibition.panels {
      expect exhibition.refusal(index, panel.mount.cell, panel.mount.facing) is none
      expect Panel { ..panel, mount: original.panels[index].mount } == original.panels[index]
    }
  }

  while screen.app.can_undo() { screen.app.undo() }
  expect screen.app.exhibition() == original
}

test "every mode can be drawn on a screen of any size" (columns: u8, rows: u8) {
  set_time_limit(120s)
  var screen = Screen.new(sample, (Int(columns), Int(rows)))
  screen.press("tjtptjta\rtjt?")
  expect screen.app.cursor.carried is not none and screen.app.is_showing_help
}
