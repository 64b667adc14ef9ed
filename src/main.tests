// These tests run the real main on a simulated machine.
import extra/tui
import server/scenarios {
  CommandResult, HostProcess, becomes_true, run_command, start_command, write_file,
}

const sample: Str = embed "../plans/marigold.plan"

fn screen(story: HostProcess) -> Text {
  var pane = tui.Pane.new(80, 24, 0)
  _ = pane.push(story.terminal_output().bytes)
  pane.frame(0).text()
}

// Types the keys, and waits for the screen to show the text.
fn press(story: HostProcess, keys: Str, expected: Str) {
  story.type_text(keys)
  expect becomes_true(1s, () => screen(story).contains(expected))
}

fn open_sample() -> HostProcess {
  write_file("show.plan", sample)
  story = start_command("show.plan", has_terminal: true)
  press(story, "", "The Vanishing of the Marigold")
  story
}

test "q quits, and Ctrl-C isn't a success" with scenarios {
  (key, exit_code) = each(("q", 0), ("\x03", 130))
  scenarios.run(main, autostart: false, () => {
    story = open_sample()
    story.type_text(key)
    expect story.wait_for_exit(1s) == exit_code
  })
}

test "it says why it can't start" with scenarios {
  scenarios.run(main, autostart: false, () => {
    expect run_command("show.plan")
      == CommandResult { exit_code: 1, stderr: "story: \"show.plan\": no such file or folder\n" }

    write_file("show.plan", "title Oops\nmop\n")
    expect run_command("show.plan") == CommandResult {
      exit_code: 1,
      stderr: "story: show.plan:2: a line can't begin with 'mop'\n",
    }

    write_file("show.plan", sample)
    piped = run_command("show.plan")
    expect piped.exit_code == 1 and piped.stderr.contains("can't use the terminal")
  })
}
