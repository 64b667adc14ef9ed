// Types into the built program, PROGRAM, on a terminal of its own, and checks what it draws.
import exec
import io
import net
import settings
import tasks
import extra/tui

// Plays the program's output on `screen`, which is a terminal emulator, until that shows `text`.
fn wait_for(terminal: net.Conn, edit screen: tui.Pane, text: Str) {
  while not screen.frame(0).text().contains(text) {
    output = tasks.limit_waits(60s, () => terminal.next()) catch _ { none }
    _ = screen.push(output else panic("it didn't show {text}, but {screen.frame(0).text()}"))
  }
}

// Some keys, and a text that the screen has to show after them.
data Turn { keys: Text, expected: Text }

// Opens the plan, takes the turns, and checks that the program then quits cleanly.
fn play(plan: Str, turns: [Turn]) {
  io.save("show.plan", plan)
  program = settings.program("PROGRAM") else panic("PROGRAM isn't set")
  options = exec.Start {
    input: :terminal,
    output: :terminal,
    rows: 24,
    columns: 80,
    input_permit: exec.any_input(),
  }

  :started(child) = exec.start("{program} show.plan", options) else panic("it didn't start")
  terminal = Exec.stream(child, :input) else panic("it has no terminal")
  var screen = tui.Pane.new(80, 24, 0)
  wait_for(terminal, edit screen, "quit")
  for turn in turns {
    terminal.add(turn.keys.bytes)
    wait_for(terminal, edit screen, turn.expected)
  }

  // Read to the end, since it can't end while the terminal's buffer is full.
  terminal.add("q".bytes)
  while tasks.limit_waits(60s, () => terminal.next()) is not none {}
  if not exec.wait_for_end(child) is :exited(0) { panic("it didn't end cleanly") }
}

// Returns a square of 400 rooms, with doors between all of them. Each has a panel that assumes the
// idea from the room before, and that can be read from anywhere in it.
fn huge_plan() -> Text {
  (rooms_across, room_size) = (20, 10)
  var plan = "range 15\n"
  var rows = List<Text>()
  for y in 0..=rooms_across * room_size {
    var row = ""
    for x in 0..=rooms_across * room_size {
      (across, down) = (x % room_size, y % room_size)
      is_inside = 0 < x < rooms_across * room_size and 0 < y < rooms_across * room_size
      if across == 2 and down == 0 and y < rooms_across * room_size {
        number = y / room_size * rooms_across + x / room_size
        mark = Char.of(u32(0x1400 + number)) else panic("these are Canadian syllabics")
        plan.add("panel {mark} faces south\nintroduces {number + 1}\nassumes {number}\n")
        row.push_char(mark)
      } else if (x, y) == (0, 5) {
        row.push('*')
      } else if across != 0 and down != 0 {
        row.push('.')
      } else {
        row.push(if is_inside and (across == 5 or down == 5) { '+' } else { '#' })
      }
    }

    rows.push(row)
  }

  "{plan}map\n{rows.join("\n")}\nend\n"
}

fn main() {
  plan = """
    range 1
    panel A faces south
      gives away the ending
    map
    ##A#
    *+..
    end
    """
  play(plan, [
    Turn { keys: "ll", expected: "Spoiled: A gives away" },
    Turn { keys: "ah\r\r", expected: "0 problems" },
    Turn { keys: "s", expected: "Saved." },
  ])
  if io.read_text("show.plan") != plan.replace("+", "<") { panic("the door wasn't saved") }

  play(huge_plan(), [
    Turn { keys: "l".repeat(199), expected: "✓ 1" },
    Turn { keys: "a\x1b[Z\r", expected: "A one-way door" },
    Turn { keys: "s", expected: "Saved." },
    Turn { keys: "p\r\r", expected: "This visitor" },
  ])

  // He's shut into the whole of it, next to a panel of 100,000 words.
  shut_in = huge_plan().replace("\n*.", "\n*>")
  play(shut_in.replace("assumes 0\n", "text {"word ".repeat(100_000)}Finis\n"), [
    Turn { keys: "ll", expected: "Trapped: a one-way door" },
    Turn { keys: "t", expected: "escape close" },
    Turn { keys: "\x1b[F", expected: "word Finis" },
    Turn { keys: "t{"l".repeat(197)}", expected: "✓ 1" },
  ])
}
