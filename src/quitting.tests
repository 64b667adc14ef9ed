// When q and Ctrl-C quit, and when they ask first.
import server/scenarios { HostProcess, read_file, remove_file, write_file }
import ./keys { ctrl_c, ctrl_l, down_arrow, escape, f5, paste }
import ./main {
  has_problems, on_a_machine, open_and_edit, open_sample, press, quits_unasked, screen,
  three_answers,
}
import ./samples { annex, edited_sample, sample }

const ctrl_c_warning = "Another Ctrl-C will quit without saving."

type Stake = unsaved_edit | lost_door | missing_file

// None of these saves, discards or undoes anything. The terminal library has a use for Ctrl-L.
const harmless_keys: List<Text> = ["q", escape, "?", "t", "x", "w", down_arrow, f5, paste, ctrl_l]

// Saves the top problem's cure, and then lets her editor write its older text back.
fn lose_a_saved_door() -> HostProcess {
  story = open_sample()
  press(story, "pc\rs", "Saved.")
  expect read_file("show.plan") == edited_sample()
  write_file("show.plan", sample)
  story
}

// Unsaved edits

test "q quits, and Ctrl-C isn't a success" with scenarios {
  (key, exit_code) = each(("q", 0), (ctrl_c, 130))
  on_a_machine(() => {
    story = open_sample()
    story.type_text(key)
    expect story.wait_for_exit(1s) == exit_code
  })
}

test "quitting with unsaved edits asks first" with scenarios {
  quit_key = each("q", ctrl_c)
  (answer, expected) = each(("s", edited_sample()), ("d", Text(sample)))
  on_a_machine(() => {
    story = open_and_edit()
    press(story, quit_key, "aren't saved")
    press(story, escape, "s save  q quit")
    story.type_text(quit_key + answer)
    expect story.wait_for_exit(1s) == 0 and read_file("show.plan") == expected
  })
}

test "a preview is no edit, so q doesn't ask about it" with scenarios {
  leaving_key = each(escape, "")
  on_a_machine(() => {
    story = open_sample()
    press(story, "pjch", "8 of 8")
    press(story, leaving_key, "7 problems")
    story.type_text("q")
    expect story.wait_for_exit(1s) == 0 and read_file("show.plan") == sample
  })
}

// A file that has lost her work

test "q notices that the file has lost a saved door, and s puts it back" with scenarios {
  (quit_key, back_key) = (each("q", ctrl_c), each(escape, ""))
  on_a_machine(() => {
    story = lose_a_saved_door()
    press(story, quit_key, "The file has changed since you saved")
    expect screen(story).contains(three_answers)
    press(story, "{back_key}s", "o overwrite it")
    expect read_file("show.plan") == sample
    press(story, "o", "Saved.")
    expect read_file("show.plan") == edited_sample() and quits_unasked(story)
  })
}

test "she can let a lost door go, by discarding it or by reloading" with scenarios {
  (keys, shown, quit_key) = each(("q", three_answers, "d"), ("f", " 7 problems", "q"))
  on_a_machine(() => {
    story = lose_a_saved_door()
    press(story, keys, shown)
    story.type_text(quit_key)
    expect story.wait_for_exit(1s) == 0 and read_file("show.plan") == sample
  })
}

test "q notices that the file is missing, and s makes it again" with scenarios {
  (quit_key, keys) = (each("q", ctrl_c), each("{escape}sq", "s"))
  on_a_machine(() => {
    story = open_sample()
    remove_file("show.plan")
    press(story, quit_key, "The file is missing")
    expect screen(story).contains(three_answers) and read_file("show.plan") is none
    story.type_text(keys)
    expect story.wait_for_exit(1s) == 0 and read_file("show.plan") == sample
  })
}

test "q notices that the file can't be read, and s leaves it alone" with scenarios {
  (is_denied, answer) = each((true, "Not saved"), (false, "o overwrite it"))
  contents = if is_denied { copy sample.bytes } else { concat([sample, [u8(0xff)]]) }
  on_a_machine(() => {
    story = open_sample()
    write_file("show.plan", contents)
    if is_denied {
      scenarios.main_host().edit_disk((edit disk) => disk.denied = ["show.plan"])
    }

    press(story, "q", "The file can't be read")
    expect screen(story).contains(three_answers)
    press(story, "s", answer)
    scenarios.main_host().edit_disk((edit disk) => disk.denied = [])
    expect scenarios.read_file_bytes("show.plan") == contents

    // Nothing was written, so she has nothing to lose once it's readable.
    write_file("show.plan", annex)
    press(story, escape, "q quit")
    expect quits_unasked(story)
  })
}

test "s asks about a rewrite, but q doesn't if she has saved nothing" with scenarios {
  (keys, rewritten) = (each("", "s", "pc\rsf"), each("{sample}// A thought.\n", "mop"))
  on_a_machine(() => {
    story = open_sample()
    story.type_text(keys)
    scenarios.wait(1s)
    write_file("show.plan", rewritten)
    press(story, "s", "o overwrite it")
    press(story, escape, "q quit")
    expect quits_unasked(story) and read_file("show.plan") == rewritten
  })
}

// Ctrl-C's warning

test "Ctrl-C asks even over the help or the window, but not twice" with scenarios {
  opening_key = each("?", "t")
  on_a_machine(() => {
    story = open_and_edit()
    press(story, "{opening_key}{ctrl_c}", "aren't saved")
    story.type_text(ctrl_c)
    expect story.wait_for_exit(1s) == 130 and read_file("show.plan") == sample
  })
}

test "one Ctrl-C at q's question leaves it up, and says what another will do" with scenarios {
  on_a_machine(() => {
    story = open_sample()
    press(story, "pc\rq{ctrl_c}", ctrl_c_warning)
    expect screen(story).contains(three_answers)
    press(story, escape, "q quit")
    expect has_problems(story, 6)
    press(story, "q{ctrl_c}", ctrl_c_warning)
    story.type_text(ctrl_c)
    expect story.wait_for_exit(1s) == 130 and read_file("show.plan") == sample
  })
}

test "Ctrl-C's question takes the place of f's, and one Escape leaves neither" with scenarios {
  on_a_machine(() => {
    story = open_sample()
    press(story, "pc\rf", "discard and reload")
    press(story, ctrl_c, ctrl_c_warning)
    expect screen(story).contains(three_answers) and not screen(story).contains("Reloading")
    press(story, escape, "s save  q quit")
    expect not screen(story).contains("go back") and has_problems(story, 6)
  })
}

// Each is a Ctrl-C if it's none.
test "while she has work to lose, nothing but two Ctrl-Cs running quits, and the first warns her" (
  stake: Stake,
  choices: [u8?; 10],
) with scenarios {
  set_time_limit(120s)
  on_a_machine(() => {
    story = match stake {
      :unsaved_edit => open_and_edit()
      :lost_door => lose_a_saved_door()
      :missing_file => open_sample()
    }

    if stake is :missing_file { remove_file("show.plan") }
    file = read_file("show.plan")
    for at, choice in choices {
      story.type_text(choice.map(index => harmless_keys[index % harmless_keys.size]) else ctrl_c)
      exit_code = story.wait_for_exit(1s)
      expect read_file("show.plan") == file
      if choice is none and at > 0 and choices[at - 1] is none {
        expect exit_code == 130
        return
      }

      expect exit_code is none
      shown = screen(story)
      expect shown.contains(ctrl_c_warning) == (choice is none)
      if choice is none { expect shown.contains(three_answers) }
    }
  })
}
