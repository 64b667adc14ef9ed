// Reading the file again with f.
import server/scenarios { becomes_true, read_file, remove_file, set_disk_fault, write_file }
import ./keys { down_arrow, escape }
import ./main {
  drawn_at, has_problems, on_a_machine, open_and_edit, open_sample, press, quits_unasked,
  save_with_a_late_failure, screen,
}
import ./samples { annex, edited_sample, sample }

const walk_to_the_spoiler = "kkkllllll"

fn with_the_wreck(plan: Str) -> Text {
  plan.replace("  introduces the Marigold\n", "  introduces the Marigold\n  introduces the wreck\n")
}

// Picking up a rewrite

test "f picks up a rewrite, and the visitor stays where he stood" with scenarios {
  on_a_machine(() => {
    story = open_sample()
    press(story, walk_to_the_spoiler, "Spoiled: H")
    rewritten = sample.replace("  gives away the faked sinking\n", "")
    write_file("show.plan", rewritten)
    scenarios.wait(5s)
    expect has_problems(story, 7)
    press(story, "f", "Reloaded.")
    expect has_problems(story, 6) and drawn_at(story, 8, 12) == "@ "
    shown = screen(story)
    expect shown.contains("Nothing has gone wrong.") and not shown.contains("given away")
    expect shown.contains("✓ the Marigold") and shown.count("✓") == 1
    expect quits_unasked(story) and read_file("show.plan") == rewritten
  })
}

test "a door that was changed in the file cuts his walk short" with scenarios {
  on_a_machine(() => {
    story = open_sample()
    press(story, walk_to_the_spoiler, "Spoiled: H")
    write_file("show.plan", edited_sample())
    press(story, "f", "Reloaded.")
    expect has_problems(story, 6) and drawn_at(story, 3, 12) == "@ "
  })
}

test "f closes the cures, and the next save keeps the rewrite without asking" with scenarios {
  on_a_machine(() => {
    story = open_sample()
    press(story, "pjjc", "╭ Cures")
    write_file("show.plan", with_the_wreck(sample))
    press(story, "f", "Every route, checked")
    expect has_problems(story, 4) and screen(story).contains("│H gives away the faked sinking")
    press(story, "c\r", " 3 problems")
    press(story, "s", "Saved.")
    expect read_file("show.plan") == with_the_wreck(edited_sample())
  })
}

test "the file may have become another exhibition, even while she carries a panel" with scenarios {
  on_a_machine(() => {
    story = open_sample()
    press(story, "akkkkk{"l".repeat(20)}\r", "G: A grave dated 1902")
    expect screen(story).contains("Carrying")
    write_file("show.plan", annex)
    press(story, "f", "Reloaded.")
    shown = screen(story)
    expect shown.starts_with(" Annex ") and shown.contains("0 problems 1 out of reach")
    expect shown.contains("Arranging") and shown.contains("[]· · · ◄◄")
    press(story, "w", "@ · ░░· ◄◄")
  })
}

test "f asks about unsaved edits, and u brings back those that she discarded" with scenarios {
  on_a_machine(() => {
    story = open_sample()
    press(story, "pc\r", " 6 problems")
    write_file("show.plan", with_the_wreck(sample))
    press(story, "f", "d discard and reload  escape go back")
    press(story, escape, "s save  q quit")
    expect has_problems(story, 6) and drawn_at(story, 4, 12) == "◄◄"
    press(story, "fd", "Reloaded.")
    expect has_problems(story, 4) and drawn_at(story, 4, 12) == "::"
    press(story, "u", " 6 problems")
    expect drawn_at(story, 4, 12) == "◄◄" and not screen(story).contains("Reloaded.")
    press(story, "u", " 7 problems")
    expect read_file("show.plan") == with_the_wreck(sample)
  })
}

test "a reload settles what a failed save left in the file" with scenarios {
  on_a_machine(() => {
    story = open_and_edit()
    save_with_a_late_failure(story)
    press(story, "uuf", "aren't saved")
    press(story, "d", "Reloaded.")
    expect has_problems(story, 6) and quits_unasked(story)
  })
}

// A reload that fails

test "a mistake or a missing file is reported, and she carries on" with scenarios {
  on_a_machine(() => {
    story = open_sample()
    press(story, walk_to_the_spoiler, "Spoiled: H")
    before = screen(story)
    write_file("show.plan", sample.replace("B faces south", "B faces sideways"))
    press(story, "f", "line 36")
    expect screen(story).contains("a panel faces north, east, south or west")
    press(story, escape, "q quit")
    expect screen(story) == before and has_problems(story, 7)

    remove_file("show.plan")
    press(story, "f", "can't be read")
    expect screen(story).contains("no such file")
    press(story, escape, "q quit")
    expect screen(story) == before and read_file("show.plan") is none
    write_file("show.plan", with_the_wreck(sample))
    press(story, "f", "Reloaded.")
    expect has_problems(story, 4)
  })
}

test "a plan with an unusual line break isn't reloaded" with scenarios {
  on_a_machine(() => {
    story = open_sample()
    write_file("show.plan", sample.replace("the story home\n", "the story home\u{2028}"))
    press(story, "f", "line 68")
    expect screen(story).contains("unusual line break")
    press(story, escape, "q quit")
    expect has_problems(story, 7)
  })
}

test "a reload that fails leaves her edits, and whatever she was in the middle of" with scenarios {
  doing = each("", "pjjcl", "\t\rk", "wkk")
  broken: List<u8> = each(copy "map\n".bytes, concat([sample, [u8(0xff)]]))
  on_a_machine(() => {
    story = open_and_edit()
    story.type_text(doing)
    scenarios.wait(1s)
    before = screen(story)
    write_file("show.plan", broken)
    press(story, "fd", "Not reloaded")
    press(story, escape, "s save  q quit")
    expect screen(story) == before
    press(story, "s", "The file has changed")
    expect scenarios.read_file_bytes("show.plan") == broken
  })
}

// Saving after a reload is undone

test "a reload that only finds a comment adds nothing to undo, and a save keeps it" with scenarios {
  on_a_machine(() => {
    story = open_sample()
    press(story, "pc\rs", "Saved.")
    write_file("show.plan", "{edited_sample()}// A thought.\n")
    press(story, "f", "Reloaded.")
    expect has_problems(story, 6)
    press(story, "u", " 7 problems")
    press(story, "s", "Saved.")
    expect read_file("show.plan") == "{sample}// A thought.\n"
  })
}

test "after u takes back a rewrite of any kind, saving asks before it's lost" with scenarios {
  (old_words, new_words) = each(
    ("title The", "title A"),
    ("room 7: Shop", "room 7: Gifts"),
    ("#.1.#", "#1..#"),
    ("Tea towels", "Mugs"),
    ("range 4", "range 5"),
    ("  assumes the silver\n", ""),
    ("#...+.......+", "#...........+"),
    ("\nend\n", "\n#\nend\n"),
    (sample, annex),
  )
  rewritten = sample.replace(old_words, new_words)
  on_a_machine(() => {
    story = open_sample()
    write_file("show.plan", rewritten)
    press(story, "pf", "Reloaded.")
    press(story, "uq", "aren't saved")
    press(story, "s", "The file has changed")
    expect read_file("show.plan") == rewritten
    press(story, "o", "Saved.")
    expect read_file("show.plan") == sample and quits_unasked(story)
  })
}

test "a reload that only rearranged the plan is undone and saved like an edit" with scenarios {
  on_a_machine(() => {
    story = open_sample()
    moved = edited_sample().replace("####B######D", "#####B#####D")
    write_file("show.plan", "{moved}// A thought.\n")
    press(story, "pf", "Reloaded.")
    press(story, "us", "Saved.")
    expect read_file("show.plan") == "{sample}// A thought.\n"
  })
}

test "each older plan is saved with the comments that it last had" with scenarios {
  commented = "// First thoughts.\n{sample}"
  second = "// Second thoughts.\n{with_the_wreck(sample)}"
  on_a_machine(() => {
    story = open_sample()
    story.type_text("p")
    for text in [commented, second, Text(annex)] {
      write_file("show.plan", text)
      press(story, "f", "Reloaded.")
      scenarios.wait(3s)
    }

    for text in [second, commented] {
      press(story, "us", "The file has changed")
      press(story, "o", "Saved.")
      expect read_file("show.plan") == text
    }
  })
}

test "a rewrite that a failed save left in the file isn't lost unasked either" with scenarios {
  on_a_machine(() => {
    story = open_sample()
    write_file("show.plan", with_the_wreck(sample))
    press(story, "pfc\r", " 3 problems")
    set_disk_fault(:error_after(1))
    press(story, "s", "Not saved")
    set_disk_fault(:ok)
    press(story, escape, "s save")
    press(story, "uus", "The file has changed")
    expect read_file("show.plan") == with_the_wreck(edited_sample())
  })
}

// The rest of the screen meanwhile

test "a walk that's being played waits for the question or the failure, and then goes on"
    with scenarios {
  (keys, dialog) = each(("f", "aren't saved"), ("fd", "There's a mistake in the file"))
  on_a_machine(() => {
    story = open_and_edit()
    write_file("show.plan", "")
    press(story, "p\r{keys}", dialog)
    scenarios.wait(20s)
    press(story, escape, "skip to the end")
    expect screen(story).contains("Nothing has gone wrong.")
    expect becomes_true(20s, () => screen(story).contains("Baffled"))
  })
}

test "f waits for the help or the window to close" with scenarios {
  key = each("?", "t")
  on_a_machine(() => {
    story = open_sample()
    write_file("show.plan", annex)
    press(story, "{key}f", "escape close")
    press(story, key, "q quit")
    expect has_problems(story, 7)
  })
}

test "each reload says so for as long as the first" with scenarios {
  on_a_machine(() => {
    story = open_sample()
    for _ in 0..3 {
      story.type_text("f")
      scenarios.wait(1.5s)
      expect screen(story).contains("Reloaded.")
    }

    expect becomes_true(1s, () => not screen(story).contains("Reloaded."))
  })
}

test "the list has the arrow keys again after a reload" with scenarios {
  keys = each("pjjcf", "pc\rcfd")
  on_a_machine(() => {
    story = open_sample()
    press(story, keys, "Reloaded.")
    press(story, down_arrow, "╭ Baffled")
  })
}
