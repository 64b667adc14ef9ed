// The sidebar that follows one visitor.
import random
import ./exhibition { Exhibition }
import ./floor { Cell, Direction }
import ./keys { backspace, down_arrow, page_down }
import ./samples { a_assumes, mystery, two_traps_deep }
import ./sketches { can_leave_from, sketch }
import ./view { Screen, no_flags, small_plan, tall_screen, two_stops }

const trapped_out_of_hall = "• Trapped: a one-way door out of Hall"

type Event = step | rewind | new_visitor | retag | play | beat | skip

// Follows the visitor a step at a time, where the code takes one need at a time. It returns the
// sidebar's bullets, in no particular order.
fn notes_after(exhibition: Exhibition, walk: [Cell]) -> Set<Text> {
  var notes = Set<Text>(), introduced = Set<Text>(), given_away = Set<Text>()
  for cell in walk {
    in_range = exhibition.panels.filter(panel => exhibition.can_read(panel, cell))
    for panel in in_range {
      for idea in panel.assumes {
        if not introduced.has(idea) and not given_away.has(idea) {
          notes.add("• Baffled: {panel.mark} assumes {idea}")
        }
      }

      for idea in panel.gives_away {
        if not introduced.has(idea) { notes.add("• Spoiled: {panel.mark} gives away {idea}") }
      }
    }

    for panel in in_range {
      introduced.extend(panel.introduces)
      given_away.extend(panel.gives_away)
    }
  }

  if not can_leave_from(exhibition.floor, walk[walk.size - 1]) {
    notes.add("• Trapped: a one-way door")
  }

  for idea in introduced { notes.add("✓ {idea}") }
  for idea in given_away {
    if not introduced.has(idea) { notes.add("! {idea} (given away)") }
  }

  notes
}

fn thirty_ideas() -> Text {
  List.filled_by(30, at => "introduces idea {at + 1}\n").join("")
}

fn Screen.shows_the_spoiler(self) -> Bool {
  @sidebar_words().replace(" ┃", "").starts_with("Flags • Spoiled: B gives away the culprit")
}

// Every panel has ideas of its own, so that the sidebar is too long as soon as he has read one.
fn crowded_sketch(seed: u64) -> Exhibition {
  var exhibition = sketch(seed)
  for edit panel in exhibition.panels {
    panel.introduces.extend(List.filled_by(30, at => "{panel.mark}{at}"))
  }

  exhibition
}

fn Screen.flag_notes(self) -> Set<Text> {
  notes_after(@app.exhibition(), @app.walk).filter(note => note.starts_with("•"))
}

// What he knows, and what has gone wrong

test "the sidebar follows what he reads, knows and trips over" {
  var screen = Screen.new(mystery)
  expect screen.text.contains("Nothing yet.") and screen.text.contains("Nothing has gone wrong.")
  screen.press("l")
  expect screen.text.contains("A: Who did it?") and screen.text.contains("Nobody saw a thing.")
  expect screen.says("Baffled: A assumes the murder")
  screen.press("llll")
  expect screen.text.contains("✓ the murder") and screen.text.contains("! the butler (given away)")
  expect screen.says("Spoiled: C gives away the butler") and screen.text.contains("Baffled")
  screen.press(backspace)
  expect not screen.text.contains("butler")
}

test "the sidebar has all of a wandering visitor's flags and ideas, and no others" {
  seed = u64(each(0..25))
  var screen = tall_screen(sketch(seed)), dice = random.new(seed)
  for _ in 0..80 { screen.app.step(Direction.all[dice.below(4)]) }
  screen.press("")

  shown = screen.sidebar_words()
  notes = notes_after(screen.app.exhibition(), screen.app.walk)
  expect notes.all(note => shown.contains(note))
  expect shown.char_list().count(symbol => symbol is '•' | '✓' | '!') == notes.size
}

// Traps

test "the step that takes away his last way out raises a flag, until it's taken back" {
  var screen = Screen.new(two_traps_deep)
  screen.press("lll")
  expect screen.flags() == no_flags
  screen.press("l")
  expect screen.flags() == trapped_out_of_hall
  screen.press("llll")
  expect screen.app.position().x == 8 and screen.flags() == trapped_out_of_hall
  screen.press(backspace.repeat(5))
  expect screen.flags() == no_flags
}

test "a trap's walk ends on its flag" {
  var screen = Screen.new(two_traps_deep)
  screen.press("p\r")
  screen.wait(9)
  expect screen.app.demonstration is none and screen.flags() == trapped_out_of_hall
}

test "an edit that gives him a way out clears the flag, and undo brings it back" {
  var screen =
    Screen.new("room 1: Hall\nmap\n#########\n*1..>...#\n#...#...#\n#...>...#\n#########\nend")
  screen.press("lllll")
  expect screen.flags() == trapped_out_of_hall
  screen.press("ajjh\rw")
  expect screen.app.position() == Cell { x: 5, y: 1 } and screen.flags() == no_flags
  screen.press("auw")
  expect screen.flags() == trapped_out_of_hall
}

test "a trap takes its place among his other flags, latest first" {
  var screen = Screen.new(mystery.replace("*......", "*.>...."))
  screen.press("lllll")
  expect screen.flags()
    == "• Spoiled: C gives away the butler • Trapped: a one-way door • Baffled: A assumes the murder"
}

test "a wide door out of two rooms is flagged by the name that it has in the list" {
  var screen = Screen.new("room 1: Hall\nroom 2: Shop\nmap\n*1..2#\n#vvvv#\n#....#\nend")
  screen.press("p")
  expect screen.sidebar_words() == trapped_out_of_hall
  screen.press("wllllj")
  expect screen.flags() == trapped_out_of_hall
}

// He starts at the end of a trap's walk, since few who wander at random would find one.
test "through any steps and edits, he's flagged once just while he can't get out" {
  set_time_limit(120s)
  seed = u64(each(0..40))
  var screen = tall_screen(sketch(seed)), dice = random.new(seed)
  if screen.app.report.findings.find_where(finding => finding is :trap(_)) is some(row) {
    screen.press("p{"j".repeat(row)}\r\r")
  }

  moves: List<Text> = ["h", "j", "k", "l", backspace, "a\rw", "a\t\rw", "auw"]
  for _ in 0..25 {
    is_stuck = not can_leave_from(screen.app.exhibition().floor, screen.app.position())
    expect screen.flags().count("Trapped") == if is_stuck { 1 } else { 0 }
    screen.press(moves[dice.below(moves.size)])
  }
}

// Scrolling

test "arrows still walk when the sidebar is long, and Page Down scrolls it" {
  var tags = ""
  for number in 1..=30 { tags.add("introduces idea {number}\n") }
  var screen = Screen.new("panel A faces south\n{tags}map\nA\n*\n.\nend")
  screen.press(down_arrow)
  expect screen.app.walk.size == 2 and not screen.text.contains("idea 30")
  screen.press(page_down)
  expect screen.text.contains("idea 30")
}

test "a new flag brings the sidebar back to its top, and other steps don't" {
  var screen = two_stops(thirty_ideas(), "gives away the culprit")
  for keys in ["ll{page_down}", "lll"] {
    screen.press(keys)
    expect screen.text.contains("idea 30")
  }

  screen.press("l")
  expect screen.shows_the_spoiler()
  screen.press("{page_down}lh{backspace.repeat(3)}")
  expect screen.text.contains("idea 30")
  screen.press("l")
  expect screen.shows_the_spoiler()
}

test "so does one in a played walk, even if it's skipped or behind the help" {
  (before, after) = each(("", ""), ("\r", ""), ("?", "?"))
  var screen = two_stops(thirty_ideas(), "gives away the culprit")
  screen.press("p\r")
  screen.wait(2)
  screen.press(page_down)
  screen.wait(1)
  expect screen.text.contains("idea 30")
  screen.press(before)
  screen.wait(9)
  screen.press(after)
  expect screen.shows_the_spoiler()
}

test "stepping into a trap sends the sidebar to its top" {
  var screen = small_plan("panel A faces south\n{thirty_ideas()}", "A\n*>.")
  screen.press(page_down)
  expect screen.text.contains("idea 30")
  screen.press("l")
  expect screen.text.contains("Trapped")
}

test "a new visitor's flag is new, even if the last one had it too" {
  var screen = small_plan("{a_assumes}\n{thirty_ideas()}", "A\n*")
  screen.press(page_down)
  expect screen.text.contains("idea 30")
  screen.press(each("n", "p\r"))
  expect screen.text.contains("Baffled")
}

test "a reload only sends the sidebar to its top if he has a flag that he didn't have" {
  plan = "range 1\nmap\nA#B\n*..\nend\n{a_assumes}\n{thirty_ideas()}"
  b_first = "range 1\nmap\nA#B\n*..\nend\npanel B faces south\n{a_assumes}\n{thirty_ideas()}"
  var screen = Screen.new("{plan}panel B faces south")
  screen.press(page_down)
  screen.reload(b_first)
  expect screen.text.contains("idea 30")
  screen.reload(b_first.replace("assumes", "gives away"))
  expect screen.text.contains("Spoiled")
}

test "however he gains a flag, the sidebar goes to its top, and otherwise it stays scrolled" {
  set_time_limit(120s)
  seed = u64(each(0..30))
  var screen = Screen.of(crowded_sketch(seed))
  var dice = random.new(seed)
  for _ in 0..30 {
    event: Event = if dice.below(2) == 0 { :step } else { Event.all[dice.below(Event.all.size)] }
    if event is :play { screen.press("p\rw") }
    screen.press(page_down)
    had = if event is :new_visitor { Set<Text>() } else { screen.flag_notes() }
    was_scrolled = not screen.text.contains("│Flags")
    match event {
      :step => screen.press(["h", "j", "k", "l"][dice.below(4)])
      :rewind => screen.press(backspace)
      :new_visitor => screen.press("n")
      :play | :beat => screen.wait(1)
      :skip => screen.press("\r")
      :retag => {
        // This can take one flag away as it raises another.
        var latest = copy screen.app.exhibition()
        for edit panel in latest.panels {
          if dice.below(2) == 0 { swap(edit panel.assumes, edit panel.gives_away) }
        }

        screen.app.reload(latest)
        screen.press("")
      }
    }

    is_at_top = screen.text.contains("│Flags")
    if not had.has_all(screen.flag_notes()) {
      expect is_at_top
    } else if was_scrolled and screen.text.contains("┃") {
      expect not is_at_top
    }
  }
}
