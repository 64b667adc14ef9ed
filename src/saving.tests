// What s writes, and when it asks first.
import server/scenarios { DiskFault, becomes_true, read_file, set_disk_fault, write_file }
import ./keys { escape, shift_tab }
import ./main {
  drawn_at, has_problems, on_a_machine, open_and_edit, open_plan, open_sample, press, quits_unasked,
  save_with_a_late_failure, screen,
}
import ./samples { edited_sample, sample }

// A failing save goes wrong at its first write, at the file's sync or at the folder's.
type Action = change_door | undo | save | save_on_full_disk | save_unsynced | save_half_synced

table fault_during(action: Action) -> DiskFault {
  :save_on_full_disk => :full
  :save_unsynced     => :error
  :save_half_synced  => :error_after(1)
  else               => :ok
}

// What's saved

test "s saves the edits into the plan, again and again" with scenarios {
  on_a_machine(() => {
    story = open_and_edit()
    expect read_file("show.plan") == sample
    press(story, "s", "Saved.")
    expect read_file("show.plan") == edited_sample()
    story.type_text("uusq")
    expect story.wait_for_exit(1s) == 0 and read_file("show.plan") == sample
  })
}

test "a panel that has only been moved counts as an edit, and is saved" with scenarios {
  on_a_machine(() => {
    story = open_sample()
    press(story, "a{shift_tab}\rk\rq", "aren't saved")
    story.type_text("s")
    expect story.wait_for_exit(1s) == 0
    expect read_file("show.plan")
      == sample.replace("#...+.......+", "A...+.......+").replace("A...#.......#", "#...#.......#")
  })
}

test "a wide door whose cells disagree is saved as one, until undo parts them again"
    with scenarios {
  plan = "map\n*...\n#^v#\n...=\nend\n"
  on_a_machine(() => {
    story = open_plan(plan)
    story.type_text("a\t")
    for (keys, row) in [("\r", "#vv#"), ("\r", "#++#"), ("\r", "#^^#"), ("uuu", "#^v#")] {
      press(story, keys, "s save")
      press(story, "s", "Saved.")
      expect read_file("show.plan") == plan.replace("#^v#", row)
    }
  })
}

test "a panel that's still being carried is no edit, for s or for q" with scenarios {
  on_a_machine(() => {
    story = open_sample()
    press(story, "a{shift_tab}\rk", "Carrying")
    expect drawn_at(story, 0, 12) == "A►"
    story.type_text("s")
    scenarios.wait(1s)
    expect read_file("show.plan") == sample and screen(story).contains("Carrying")
    expect quits_unasked(story)
  })
}

test "a pasted no-break space adds no problem, and is saved as she wrote it" with scenarios {
  pasted = sample.replace("introduces the Marigold", "introduces the\u{a0}Marigold")
  on_a_machine(() => {
    story = open_plan(pasted)
    expect has_problems(story, 7)
    press(story, "pc\rs", "Saved.")
    expect has_problems(story, 6)
    expect read_file("show.plan") == pasted.replace("#...+.......+", "#...<.......+")
  })
}

test "with nothing to save, s doesn't touch the disk" with scenarios {
  keys = each("", "pc\rs", "pc\ru")
  on_a_machine(() => {
    story = open_sample()
    story.type_text(keys)
    scenarios.wait(1s)
    changes = scenarios.main_host().edit_disk((edit disk) => disk.changes_tried)
    story.type_text("s")
    expect quits_unasked(story)
    expect scenarios.main_host().edit_disk((edit disk) => disk.changes_tried) == changes
  })
}

test "an arrangement that can't be written leaves the file alone, and doesn't quit" with scenarios {
  plan =
    "panel e faces south\npanel n faces south\npanel d faces south\nmap\nen#\n*..\n..d\n...\nend"
  on_a_machine(() => {
    story = open_plan(plan)
    expect has_problems(story, 0)
    press(story, "a\t\rkk\rqs", "can't be written")
    press(story, escape, "s save  q quit")
    expect read_file("show.plan") == plan
  })
}

// A file that was changed elsewhere

test "what was written to the file meanwhile isn't overwritten without asking" with scenarios {
  on_a_machine(() => {
    story = open_and_edit()
    write_file("show.plan", "{sample}// A thought.\n")
    press(story, each("s", "qs"), "The file has changed")
    expect read_file("show.plan") == "{sample}// A thought.\n"
    press(story, "o", "Saved.")
    expect read_file("show.plan") == edited_sample()
  })
}

test "there's nothing to ask if the file already has just what she's saving" with scenarios {
  on_a_machine(() => {
    story = open_and_edit()
    write_file("show.plan", edited_sample())
    press(story, "s", "Saved.")
    expect read_file("show.plan") == edited_sample()
  })
}

test "of two copies that save at once, one is told" with scenarios {
  on_a_machine(() => {
    (first, second) = (open_and_edit(), open_and_edit())
    press(second, "\r\r", "leads east")
    first.type_text("s")
    second.type_text("s")
    expect becomes_true(
      1s,
      () => [first, second].any(story => screen(story).contains("has changed")),
    )
    arrow = if screen(first).contains("has changed") { ">" } else { "<" }
    expect read_file("show.plan") == sample.replace("#...+.......+", "#...{arrow}.......+")
  })
}

// A disk that fails

test "a full disk leaves the file whole and the edits in hand" with scenarios {
  on_a_machine(() => {
    story = open_and_edit()
    set_disk_fault(:full)
    press(story, "qs", "Not saved")
    expect read_file("show.plan") == sample
    set_disk_fault(:ok)
    press(story, "{escape}s", "Saved.")
    expect read_file("show.plan") == edited_sample()
  })
}

test "a power cut during a save leaves the old plan or the new one" with scenarios {
  on_a_machine(() => {
    story = open_and_edit()
    simulate(() => {
      story.type_text("s")
      scenarios.wait(1s)
    })

    expect read_file("show.plan") == sample or read_file("show.plan") == edited_sample()
  })
}

test "undoing an edit that a failed save left in the file is an edit too" with scenarios {
  on_a_machine(() => {
    story = open_and_edit()
    save_with_a_late_failure(story)
    press(story, "uuq", "aren't saved")
    expect screen(story).contains("A save failed")
    story.type_text("s")
    expect story.wait_for_exit(1s) == 0 and read_file("show.plan") == sample
  })
}

test "what a failed save left in the file isn't taken for a change made elsewhere" with scenarios {
  on_a_machine(() => {
    story = open_and_edit()
    save_with_a_late_failure(story)
    press(story, "us", "Saved.")
    expect read_file("show.plan") == sample.replace("#...+.......+", "#...>.......+")
  })
}

test "a real change made elsewhere is still noticed after a failed save" with scenarios {
  on_a_machine(() => {
    story = open_and_edit()
    save_with_a_late_failure(story)
    write_file("show.plan", "{edited_sample()}// A thought.\n")
    press(story, "s", "The file has changed")
    expect read_file("show.plan") == "{edited_sample()}// A thought.\n"
  })
}

test "whichever saves fail, leaving without discarding puts the plan on the screen in the file" (
  actions: [Action; 8],
) with scenarios {
  on_a_machine(() => {
    story = open_sample()
    press(story, "akkkll", "A two-way door")
    var changes = 0
    for action in actions {
      set_disk_fault(fault_during(action), optional: true)
      match action {
        :change_door => {
          story.type_text("\r")
          changes += 1
        }
        :undo => {
          story.type_text("u")
          changes = max(changes - 1, 0)
        }
        else => story.type_text("s")
      }

      scenarios.wait(1s)
      expect not screen(story).contains("has changed")
      press(story, escape, "q quit")
    }

    set_disk_fault(:ok, optional: true)
    story.type_text("qs")
    expect story.wait_for_exit(1s) == 0
    door = ["+", ">", "<"][changes % 3]
    expect read_file("show.plan") == sample.replace("#...+.......+", "#...{door}.......+")
  })
}
