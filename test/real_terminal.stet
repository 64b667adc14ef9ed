// Types into the built program, PROGRAM, on a terminal of its own, and checks what it draws.
import exec
import file_details
import io
import net
import settings
import tasks
import extra/tui

const escape = "\x1b"
const shift_tab = "\x1b[Z"
const end_key = "\x1b[F"

// Plays the program's output on `screen`, which is a terminal emulator, until that shows `text`.
fn wait_for(terminal: net.Conn, edit screen: tui.Pane, text: Str) {
  while not screen.frame(0).text().contains(text) {
    output = tasks.limit_waits(60s, () => terminal.next()) catch _ { none }
    _ = screen.push(output else panic("it didn't show {text}, but {screen.frame(0).text()}"))
  }
}

// Some keys, and a text that the screen has to show after them, and how soon.
data Turn { keys: Text, expected: Text, limit: Duration = 60s, file: File = :unchanged }

// What takes the place of the plan's file before the keys are typed.
type File = unchanged | text(Text) | named_pipe | missing

// Opens the plan, takes the turns, and checks that the program then quits cleanly.
fn play(plan: Str, turns: [Turn]) {
  io.save("show.plan", plan)
  program = settings.program("PROGRAM") else panic("PROGRAM isn't set")
  options = exec.Start {
    input: :terminal,
    output: :terminal,
    rows: 24,
    columns: 80,
    input_permit: exec.any_input(),
  }

  :started(child) = exec.start("{program} show.plan", options) else panic("it didn't start")
  terminal = Exec.stream(child, :input) else panic("it has no terminal")
  var screen = tui.Pane.new(80, 24, 0)
  wait_for(terminal, edit screen, "quit")
  for turn in turns {
    match turn.file {
      :unchanged => {}
      :text(text) => io.save("show.plan", text)
      :missing => io.remove("show.plan")
      :named_pipe => {
        io.remove("show.plan")
        file_details.make_pipe("show.plan", 0o600)
      }
    }

    start = Clock.monotonic()
    terminal.add(turn.keys.bytes)
    wait_for(terminal, edit screen, turn.expected)
    taken = Clock.monotonic() - start
    if taken > turn.limit { panic("it took {taken} to show {turn.expected}") }
  }

  // Read to the end, since it can't end while the terminal's buffer is full.
  terminal.add("q".bytes)
  while tasks.limit_waits(60s, () => terminal.next()) is not none {}
  if not exec.wait_for_end(child) is :exited(0) { panic("it didn't end cleanly") }
}

// Returns the mark of the panel that has this number.
fn mark_of(number: Int) -> Char {
  Char.of(u32(0x1400 + number)) else panic("these are Canadian syllabics")
}

// Returns rooms of 9 by 9 cells with doors between them. Each has a panel at these columns of its
// north wall, whose tags are given by its number in reading order.
fn grid_of_rooms(
  rooms_across: Int,
  rooms_down: Int,
  columns: [Int],
  tags: fn(Int) -> Text,
) -> Text {
  var panels = "", rows = List<Text>(), number = 0
  for y in 0..=rooms_down * 10 {
    var row = ""
    for x in 0..=rooms_across * 10 {
      (across, down) = (x % 10, y % 10)
      is_inside = 0 < x < rooms_across * 10 and 0 < y < rooms_down * 10
      if down == 0 and y < rooms_down * 10 and columns.has(across) {
        panels.add("panel {mark_of(number)} faces south\n{tags(number)}")
        row.push_char(mark_of(number))
        number += 1
      } else if (x, y) == (0, 5) {
        row.push('*')
      } else if across != 0 and down != 0 {
        row.push('.')
      } else {
        row.push(if is_inside and (across == 5 or down == 5) { '+' } else { '#' })
      }
    }

    rows.push(row)
  }

  "{panels}map\n{rows.join("\n")}\nend\n"
}

// Returns a square of 400 rooms. Each has a panel that assumes the idea from the room before, and
// that can be read from anywhere in it.
fn huge_plan() -> Text {
  "range 15\n" + grid_of_rooms(20, 20, [2], number => "introduces {number + 1}\nassumes {number}\n")
}

// Returns rooms whose panels each introduce an idea, and assume those of the two panels before.
fn chained_plan(rooms_across: Int, rooms_down: Int, panels_each: Size) -> Text {
  columns = List.filled_by(panels_each, at => at + 1)
  "range 4\n" + grid_of_rooms(rooms_across, rooms_down, columns, number => {
    var tags = "introduces {number}\n"
    for earlier in max(number - 2, 0)..number { tags.add("assumes {earlier}\n") }
    tags
  })
}

// Returns a corridor that winds through 40 by 30 cells. Panel A, near its end, assumes an idea that
// 49 panels beyond it introduce, so each of those has about a thousand places that cure it.
fn winding_plan() -> Text {
  var plan = "range 1\npanel A faces north\nassumes x\n", rows = List<Text>(), number = 0
  for y in 0..30 {
    var row = ""
    for x in 0..40 {
      is_bend = 0 < y < 28 and x == if y % 4 == 2 { 38 } else { 1 }
      if (x, y) == (0, 1) {
        row.push('*')
      } else if y % 2 == 1 and y < 29 and 0 < x < 39 or is_bend {
        row.push('.')
      } else if (x, y) == (20, 24) {
        row.push('A')
      } else if y >= 26 and y % 2 == 0 and 1 < x < 38 and number < 49 {
        plan.add("panel {mark_of(number)} faces north\nintroduces x\n")
        row.push_char(mark_of(number))
        number += 1
      } else {
        row.push('#')
      }
    }

    rows.push(row)
  }

  "{plan}map\n{rows.join("\n")}\nend\n"
}

fn time_the_cures() {
  list = "Every route, checked"
  var turns: List<Turn> = [Turn { keys: "p", expected: list }]
  for _ in 0..90 {
    // Only a search that's over offers Escape as the way back.
    turns.push(Turn { keys: "c", expected: "escape back", limit: 2s })
    turns.push(Turn { keys: "pj", expected: list })
  }

  play(chained_plan(4, 3, panels_each: 4), turns)
  play(winding_plan(), [Turn { keys: "pc", expected: "Leaves 0 problems", limit: 2s }])
  play(chained_plan(20, 20, panels_each: 1), [
    Turn { keys: "pc", expected: "╭ Cures", limit: 2s },
    Turn { keys: escape, expected: list, limit: 1s },
    Turn { keys: "c", expected: "escape back" },
  ])
}

fn reload_the_largest_plan() {
  play("title Before\n{huge_plan()}", [
    Turn { keys: "l".repeat(199), expected: "✓ 1" },
    Turn { keys: "f", expected: "After", limit: 10s, file: :text("title After\n{huge_plan()}") },
    Turn { keys: "pus", expected: "The file has changed" },
    Turn { keys: "o", expected: "Saved." },
    Turn { keys: "f", expected: "can't be read", file: :named_pipe },
    Turn { keys: escape, expected: "q quit" },
    Turn { keys: "q", expected: "can't be read" },
    Turn { keys: "s", expected: "Not saved" },
    Turn { keys: "{escape}q", expected: "is missing", limit: 2s, file: :missing },
    Turn { keys: "{escape}s", expected: "Saved.", limit: 10s },
    Turn { keys: "q", expected: "since you saved", limit: 2s, file: :text(huge_plan()) },
    Turn { keys: "s", expected: "overwrite it", limit: 10s },
    Turn { keys: "o", expected: "Saved.", limit: 10s },
  ])
  if io.read_text("show.plan") != "title Before\n{huge_plan()}" { panic("the plan wasn't saved") }
}

fn mend_and_save_a_small_plan() {
  plan = """
    range 1
    panel A faces south
      gives away the ending
    map
    ##A#
    *+..
    end
    """
  play(plan, [
    Turn { keys: "ll", expected: "Spoiled: A gives away" },
    Turn { keys: "ah\r\r", expected: "0 problems" },
    Turn { keys: "s", expected: "Saved." },
  ])
  if io.read_text("show.plan") != plan.replace("+", "<") { panic("the door wasn't saved") }
}

fn walk_and_edit_the_largest_plan() {
  play(huge_plan(), [
    Turn { keys: "l".repeat(199), expected: "✓ 1" },
    Turn { keys: "a{shift_tab}\r", expected: "A one-way door" },
    Turn { keys: "s", expected: "Saved." },
    Turn { keys: "p\r\r", expected: "This visitor" },
  ])
}

// He's shut into the whole of the largest plan, next to a panel of 100,000 words.
fn read_a_long_panel_in_a_trap() {
  shut_in = huge_plan().replace("\n*.", "\n*>")
  play(shut_in.replace("assumes 0\n", "text {"word ".repeat(100_000)}Finis\n"), [
    Turn { keys: "ll", expected: "Trapped: a one-way door" },
    Turn { keys: "t", expected: "escape close" },
    Turn { keys: end_key, expected: "word Finis" },
    Turn { keys: "t{"l".repeat(197)}", expected: "✓ 1" },
  ])
}

fn main() {
  time_the_cures()
  reload_the_largest_plan()
  mend_and_save_a_small_plan()
  walk_and_edit_the_largest_plan()
  read_a_long_panel_in_a_trap()
}
