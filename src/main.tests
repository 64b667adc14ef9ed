// Runs the real main on a simulated machine. The tests of saving, reloading and quitting share
// these helpers.
import extra/tui
import server/scenarios {
  CommandResult, HostProcess, becomes_true, read_file, run_command, set_disk_fault, start_command,
  write_file,
}
import ./keys { escape }
import ./samples { edited_sample, sample }

// These keys make the door between the foyer and the shop one-way, out of the shop.
const edit_keys = "akkkll\r\r"

const shop = """
  map
  ##A###B##
  *.......=
  #########
  end
  panel A faces south: Shop
    gives away the culprit
  panel B faces south: The verdict
    introduces the culprit

  """

pub const three_answers = "s save and quit  d discard  escape go back"

// The program is installed there, and the scene starts it.
pub fn on_a_machine(scene: fn()) { scenarios.run(main, autostart: false, scene) }

pub fn screen(story: HostProcess) -> Text {
  var pane = tui.Pane.new(80, 24, 0)
  _ = pane.push(story.terminal_output().bytes)
  pane.frame(0).text()
}

// Types the keys, and waits for the screen to show the text.
pub fn press(story: HostProcess, keys: Str, expected: Str) {
  story.type_text(keys)
  expect becomes_true(1s, () => screen(story).contains(expected))
}

pub fn open_plan(plan: Str) -> HostProcess {
  write_file("show.plan", plan)
  story = start_command("show.plan", has_terminal: true)
  press(story, "", "q quit")
  story
}

pub fn open_sample() -> HostProcess {
  story = open_plan(sample)
  expect screen(story).contains("The Vanishing of the Marigold")
  story
}

pub fn open_and_edit() -> HostProcess {
  story = open_sample()
  press(story, edit_keys, "leads west")
  story
}

// The new text takes the old one's place, and then its folder can't be synced.
pub fn save_with_a_late_failure(story: HostProcess) {
  set_disk_fault(:error_after(1))
  press(story, "s", "Not saved")
  expect read_file("show.plan") == edited_sample()
  set_disk_fault(:ok)
  press(story, escape, "s save  q quit")
}

// Returns what's drawn for a cell of the sample.
pub fn drawn_at(story: HostProcess, x: Int, y: Int) -> Text {
  symbols = screen(story).lines()[1 + y].char_list()
  "{symbols[2 * x]}{symbols[2 * x + 1]}"
}

pub fn has_problems(story: HostProcess, count: Int) -> Bool {
  screen(story).contains("[a]rrange  {count} problems")
}

pub fn quits_unasked(story: HostProcess) -> Bool {
  story.type_text("q")
  story.wait_for_exit(1s) == 0
}

// Starting

test "it says why it can't start" with scenarios {
  on_a_machine(() => {
    expect run_command("show.plan")
      == CommandResult { exit_code: 1, stderr: "story: \"show.plan\": no such file or folder\n" }

    write_file("show.plan", "title Oops\nmop\n")
    expect run_command("show.plan") == CommandResult {
      exit_code: 1,
      stderr: "story: show.plan:2: a line can't begin with 'mop'\n",
    }

    write_file("show.plan", "title Oops\n")
    expect run_command("show.plan")
      == CommandResult { exit_code: 1, stderr: "story: show.plan: there's no map\n" }

    write_file("show.plan", "panel A faces south\n  range 6\n  range 1\nmap\nA\n*\nend\n")
    expect run_command("show.plan")
      == CommandResult { exit_code: 1, stderr: "story: show.plan:3: panel A already has a range\n" }

    write_file("show.plan", sample)
    piped = run_command("show.plan")
    expect piped.exit_code == 1 and piped.stderr.contains("can't use the terminal")
  })
}

test "a line ends in LF or CR LF" with scenarios {
  ending = each("\n", "\r\n")
  on_a_machine(() => {
    story = open_plan(shop.replace("\n", ending))
    press(story, "p", "Spoiled: A gives away the")
    expect screen(story).contains("[a]rrange  1 problem")
  })
}

test "a plan with an unusual line break doesn't open" with scenarios {
  pasted = each("\u{b}", "\u{c}", "\r", "\u{85}", "\u{2028}", "\u{2029}")
  on_a_machine(() => {
    for (plan, line) in [
      (shop.replace("Shop\n", "Shop{pasted}"), 6),
      (shop.replace("\n", "\r"), 1),
    ] {
      write_file("show.plan", plan)
      refusal = run_command("show.plan")
      expect refusal.exit_code == 1
      expect refusal.stderr.starts_with(
        "story: show.plan:{line}: this line has an unusual line break"
      )
    }
  })
}

test "a range can be a million, and no more" with scenarios {
  rest = "map\nA{".".repeat(60)}*\nend\npanel A faces east\nassumes x\n"
  on_a_machine(() => {
    story = open_plan("range 1000000\n{rest}")
    press(story, "p", "gets there in 0 steps.")
    expect screen(story).contains("[a]rrange  1 problem") and quits_unasked(story)

    write_file("show.plan", "range 1000001\n{rest}")
    expect run_command("show.plan") == CommandResult {
      exit_code: 1,
      stderr: "story: show.plan:1: a range is a whole number of cells, from 1 to a million\n",
    }
  })
}

// The bottom line

test "the bottom line has room for t beside s and q, which wait while the window is open"
    with scenarios {
  on_a_machine(() => {
    story = open_and_edit()
    press(story, "p\r", "rewind  enter skip to the end  t read all  ? help  s save  q quit")
    press(story, "tsq", "escape close")
    press(story, "t", "s save  q quit")
    expect read_file("show.plan") == sample
  })
}

test "the bottom line has room for the cures' keys, and s leaves the preview out" with scenarios {
  on_a_machine(() => {
    story = open_and_edit()
    press(story, "p", "enter watch this walk  c cures  u undo  t read all  ? help  s save  q quit")
    press(
      story,
      "c",
      "h prev  l next  enter apply  escape back  t read all  ? help  s save  q quit",
    )
    press(story, "s", "Saved.")
    expect read_file("show.plan") == edited_sample()
  })
}

// The whole job

test "the first cure of the top problem, four times over, mends the sample" with scenarios {
  on_a_machine(() => {
    story = open_sample()
    story.type_text("p")
    for count in ["6 problems", "3 problems", "1 problem", "0 problems"] {
      press(story, "c\r", "[a]rrange  {count}")
    }

    press(story, "s", "Saved.")
    expect read_file("show.plan")
      == edited_sample()
        .replace("####B######D####", "######B###D#####")
        .replace("##+###+##########F", "##+###+#####C####F")
        .replace("#.1.#..3....C", "#.1.#..3....#")
        .replace("C faces west", "C faces north")
  })
}
