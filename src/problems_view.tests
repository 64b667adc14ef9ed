// The list of problems.
import ./exhibition { Panel }
import ./floor { Cell }
import ./keys { down_arrow }
import ./plan_file
import ./samples { corridor, mystery, sample }
import ./sketches { sketch }
import ./view { Screen, tall_screen }
import ./visit

type Naming = named | blank | unmarked

fn about(panels: [Panel], need: Need) -> Text {
  "{panels[need.panel].mark} {if need.risk is :spoils { "gives away" } else { "assumes" }} {need.idea}"
}

// Its rows and its verdict

test "the list has every finding under its own name, and the title bar counts them" {
  // The sample's list is longer than any of the sketches'.
  exhibitions = [plan_file.parse(sample)] + List.filled_by(25, seed => sketch(u64(seed)))
  var screen = tall_screen(exhibitions[each(0..26)])
  screen.press("p")

  panels = screen.app.exhibition().panels
  items = screen.app.report.findings.map(finding => match finding {
    :unmet(need, _) if need.risk is :spoils => "• Spoiled: {about(panels, need)}"
    :unmet(need, _) => "• Baffled: {about(panels, need)}"
    :trap(_) => "• Trapped: a one-way door"
    :out_of_reach(index) => "• Out of reach: panel {panels[index].mark}"
    :given_away_first(need) => "• Already spoiled: {about(panels, need)}"
    :unavoidable(need) => "• Safe: {about(panels, need)}"
  })

  problems =
    items.count(item => ["• Spoiled", "• Baffled", "• Trapped"].any(name => item.starts_with(name)))
  unread = items.count(item => item.starts_with("• Out of reach"))
  verdict = if problems + unread == 0 { "The story holds in any order. " } else { "" }
  expect screen.sidebar_words() == (verdict + items.join(" ")).trim()

  title_bar = screen.text.lines()[0]
  expect title_bar.contains(" {problems} problem")
  expect if unread == 0 {
    not title_bar.contains("reach")
  } else {
    title_bar.contains(" {unread} out of reach")
  }
}

test "the list explains each problem, and draws its walk" {
  var screen = Screen.new(mystery)
  expect screen.text.contains("2 problems")
  screen.press("p")
  expect screen.says("the butler, which no panel introduces.")
    and screen.text.contains("IN• • • • @")
  screen.press(each("j", down_arrow))
  expect screen.says("He gets there in 1 step, without first reading B.")
  expect screen.text.contains("IN@ · ░░· · ·")
}

test "an unavoidable introduction is listed as safe, with no walk to watch" {
  var screen = Screen.new(mystery.replace("#A#B#C#", "#B#A#C#").replace("gives away", "introduces"))
  screen.press("p\r")
  expect screen.text.contains("0 problems") and screen.says("Safe: A assumes the murder")
  expect screen.text.contains("unavoidable") and screen.app.mode is :problems
}

test "it names every introduction, if it takes two to cover the routes" {
  var screen = Screen.new(
    mystery
      .replace("#A#B#C#\n*......", "#B#A#C#\n*.....*")
      .replace("gives away the butler", "introduces the murder")
  )
  screen.press("p")
  expect screen.says("every route there passes B or C first.")
}

test "a panel that only a give-away prepares him for is already spoiled, and isn't safe" {
  var screen = Screen.new(mystery.replace("#A#B#C#", "#C#A#B#").replace("butler", "murder"))
  screen.press("pj")
  expect screen.says("Already spoiled: A assumes the murder") and not screen.says("Safe")
  expect screen.says("only after another panel gives it away")
}

test "the list can be empty" {
  var screen = Screen.new(corridor)
  screen.press("pjk\r")
  expect screen.text.contains("The story holds in any order.")
}

test "a trap and a panel that's shut away both stop the plan from looking finished" {
  var screen = Screen.new("range 1\nroom 1: Hall\npanel A faces east\nmap\nA.>*1>.\nend")
  screen.press("p")
  expect screen.text.contains("1 problem 1 out of reach") and not screen.text.contains("holds")
  expect screen.says("Trapped: a one-way door out of Hall") and screen.says("can't get to any exit")
  screen.press("j")
  expect screen.says("No route comes within reading range of panel A")
}

test "the story doesn't hold with just a trap, or just a panel that's shut away" {
  var screen = Screen.new(each("range 1\npanel A faces east\nmap\nA.>*\nend", "map\n*>.\nend"))
  screen.press("p")
  expect screen.text.contains("Every route, checked") and not screen.text.contains("holds")
}

// Traps

test "a wide door that traps is one problem, as it's one door to change" {
  var screen = Screen.new("map\n*...#\n#vvv#\n#...#\nend")
  screen.press("p")
  expect screen.text.contains(" 1 problem\n")
    and screen.sidebar_words() == "• Trapped: a one-way door"
  screen.press("a\r")
  expect screen.text.contains("0 problems")
}

test "a trap in a room with no name isn't put down to an earlier room, or to a blank" {
  var screen = Screen.new(each("room 1: Hall\nmap\n*1.+..>.\nend", "room 1:\nmap\n*1>.\nend"))
  screen.press("p")
  expect screen.sidebar_words() == "• Trapped: a one-way door"
}

// The rooms are in a row, with a trap after the last. A thick wall has two doors in a row.
test "a trap is named after the room that it leads out of, and its walk after the rooms on the way" (
  suite: [(Naming, Bool); 4],
) {
  var plan = "", row = "*", names = List<Text>()
  for number, (naming, has_thick_wall) in suite {
    if naming is :named { names.push("R{number}") }
    match naming {
      :named => plan.add("room {number}: R{number}\n")
      :blank => plan.add("room {number}:\n")
      :unmarked => {}
    }

    row.add(if naming is :unmarked { "..." } else { ".{number}." })
    if has_thick_wall { row.add("+") }
    row.add(if number < 3 { "+" } else { ">" })
  }

  var screen = Screen.new("{plan}map\n{row}.\nend")
  screen.press("p")
  place = if suite[3].0 is :named { " out of R3" } else { "" }
  expect screen.sidebar_words() == "• Trapped: a one-way door{place}"
  expect screen.text.contains("│{names.join(" › ")}   ")
}

// Playing a problem's walk

test "a problem's walk plays by itself, and ends on its flag" {
  var screen = Screen.new(mystery)
  screen.press("llllllp\r")
  expect screen.app.walk.size == 1 and screen.text.contains("Nothing yet.")
  screen.wait(9)
  expect screen.app.position() == Cell { x: 5, y: 1 } and screen.app.demonstration is none
  expect screen.says("Spoiled: C gives away the butler")
}

test "Enter plays whichever problem she has moved to" {
  var screen = Screen.new(sample)
  selected = each(0..7)
  screen.press("p{each("j", down_arrow).repeat(selected)}\r\r")
  :unmet(need, walk) = screen.app.report.findings[selected] else panic("the sample has no traps")
  expect screen.app.mode is :walk and screen.app.walk == walk
  expect visit.flags(screen.app.report, walk)
    .has(visit.Flag { trouble: :unmet(need), step: walk.size - 1 })
}

test "she can skip to the end of a demonstration, or take it over" {
  (key, column) = each(("\r", 5), ("l", 1))
  var screen = Screen.new(mystery)
  screen.press("p\r{key}")
  screen.session.advance(1s)
  screen.press("")
  expect screen.app.position().x == column
}
