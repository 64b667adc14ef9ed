// Asking for a row's cures, looking at them and taking one.
import ./app { Mode }
import ./keys { down_arrow, escape, left_arrow, right_arrow, up_arrow }
import ./plan_file
import ./samples {
  a_assumes, corridor, hairpin_in_a_hall, mystery, numbered_words, sample, two_traps_deep,
}
import ./sketches { sketch }
import ./view { Screen, no_flags, searching, small_plan, without_spaces }

const no_cures = "No single edit cures this without doing harm."

const a_introduces = "panel A faces south\nintroduces the murder"

const looking_keys = [
  "h",
  "j",
  "k",
  "l",
  "l",
  "u",
  "c",
  "r",
  "\t",
  "tjt",
  down_arrow,
  left_arrow,
  "pc",
]

// Returns the rows that the sidebar has below the problem that she asked about.
fn Screen.cures(self) -> List<Text> {
  @sidebar_words().split_text(" • ").map(row => Text(row))[1..]
}

// Goes once around the places of the row that's chosen, and returns what it says for each.
fn Screen.places(edit self) -> List<Text> {
  var seen = Set<Text>()
  while seen.add(@cures()[@app.choice.row]) { @press("l") }
  seen.keys()
}

// Selects the row that begins with these words, and asks for its cures.
fn Screen.ask_about(edit self, words: Str) {
  exhibition = @app.exhibition()
  row = @app.report.findings.find_where(
    finding => problems_view.row(exhibition, finding).0.starts_with(words)
  ) else panic("there's no such row")
  @press("p{"j".repeat(row)}c")
}

fn hairpin() -> Screen {
  small_plan(
    "{a_introduces}\npanel B faces north\nassumes the murder",
    "#######\n*.....#\n##A#B.#\n=.....#\n#######",
  )
}

// Returns all that's picked out on the plan in green.
fn Screen.picked_out(self) -> Text {
  @runs[1..17].join([])
    .filter(run => run.style.color == :green and run.style.reverse)
    .map(run => run.text)
    .join("")
}

// Returns the walls, doors and panels on the screen, which don't depend on what's selected.
fn Screen.fittings(self) -> List<Text> {
  @text.lines()[1..17].map(line => {
    plan = line.char_list().first_items(46).map(symbol => match symbol {
      '◇' => "█"
      '·' | '░' | '•' | '@' => " "
      else => "{symbol}"
    })

    plan.join("").replace("IN", "  ")
  })
}

// What's offered

test "the sample's spoiler is cured by a door, or by moving G" {
  var screen = Screen.new(sample)
  screen.press("pc")
  expect screen.says("Spoiled: H gives away the faked sinking")
  expect screen.cures() == [
    "Make the door between Foyer and Shop one-way west, at (4, 12) Leaves 6 problems",
    "Move G to Shop, at (8, 10) facing south Place 1 of 18 Leaves 6 problems",
  ]
  screen.press(each("jl", "{down_arrow}{right_arrow}"))
  expect screen.cures()[1]
    == "Move G to Foyer, at (4, 10) facing west Place 2 of 18 Leaves 6 problems"

  // A key that leads nowhere keeps the place, and another row forgets it.
  screen.press(each("j", down_arrow))
  expect screen.says("2 of 18")
  screen.press(each("kj", "{up_arrow}{down_arrow}"))
  expect screen.says("1 of 18") and screen.app.choice.row == 1
}

test "a panel's places go round, and leave out one that would add a problem" {
  var screen = Screen.new(sample)
  screen.ask_about("Baffled: E assumes the wreck")
  places = screen.places()
  expect screen.cures().size == 1 and places.size == 8
  for at, y in [10, 11, 14] {
    expect places[at]
      == "Move D to Foyer, at (4, {y}) facing west Place {at + 1} of 8 Leaves 4 problems"
  }

  expect not places.any(place => place.contains("(4, 13) facing west"))
  screen.press(each("h", left_arrow))
  expect screen.says("8 of 8")
}

test "the best place for a panel may be where it hangs, turned round" {
  var screen = hairpin()
  screen.press("pc")
  expect screen.cures() == [
    "Turn A north, at (2, 2) Place 1 of 8 Leaves 0 problems",
    "Move B to (1, 2) facing south Place 1 of 4 Leaves 0 problems",
  ]
}

test "a cure names the room that a panel is turned or moved into" {
  var screen = Screen.new(hairpin_in_a_hall)
  screen.press("pc")
  expect screen.cures() == [
    "Turn A north into Hall, at (2, 2) Place 1 of 8 Leaves 0 problems",
    "Move B to Hall, at (1, 2) facing south Place 1 of 4 Leaves 0 problems",
  ]
}

test "either of two doors cures either trap, in two ways" {
  var screen = Screen.new("map\n#########\n*...>...#\n#...#...#\n#...>...#\n#########\nend")
  screen.press(each("pc", "pjc"))
  expect screen.cures() == [
    "Make the door two-way, at (4, 1) Leaves 0 problems",
    "Make the door one-way west, at (4, 1) Leaves 0 problems",
    "Make the door two-way, at (4, 3) Leaves 0 problems",
    "Make the door one-way west, at (4, 3) Leaves 0 problems",
  ]
}

test "opening a trap is no cure if the next door would become one" {
  var screen = Screen.new(two_traps_deep)
  screen.press("pc")
  expect screen.cures() == ["Make the door in Hall one-way west, at (4, 1) Leaves 0 problems"]
}

test "shutting a panel away is no cure" {
  var screen = small_plan(a_assumes, "######A##\n*..+....#\n#########")
  screen.press("pc")
  before = copy screen.text
  expect screen.says(no_cures)
  screen.press("jkhl\r")
  expect screen.text == before and not screen.app.can_undo()
}

test "nor is having the idea given away first" {
  var screen = small_plan(
    "{a_assumes}\npanel B faces south\ngives away the murder\npanel C faces south\nintroduces the murder",
    "###A#B#C#\n*.......=\n#########",
  )
  screen.ask_about("Baffled: A assumes the murder")
  expect screen.cures().size == 2
  expect screen.cures()[0] == "Move C to (2, 0) facing south Place 1 of 6 Leaves 0 problems"
  screen.press("j")
  expect screen.places() == [
    "Move A to (8, 0) facing south Place 1 of 2 Leaves 1 problem",
    "Move A to (8, 2) facing north Place 2 of 2 Leaves 1 problem",
  ]
}

test "a panel that's out of reach is cured by its door or by a move, but not by a trap" {
  var screen = small_plan(
    "{a_introduces}\npanel B faces south\nassumes the murder",
    "##A###B##\n*...<...#\n#########",
  )
  screen.press("pcj")
  expect screen.says("Out of reach: panel B") and screen.cures().size == 2
  expect screen.cures()[0] == "Make the door two-way, at (4, 1) Leaves 0 problems"
  expect screen.places() == [
    "Move B to (3, 0) facing south Place 1 of 2 Leaves 0 problems",
    "Move B to (3, 2) facing north Place 2 of 2 Leaves 0 problems",
  ]
}

// Choosing and leaving

test "c does nothing on a row that's safe or already spoiled, or with no row" {
  (plan, keys, row) = each(
    (Text(sample), "p{"j".repeat(7)}", "Safe: B assumes the Marigold"),
    (mystery.replace("#A#B#C#", "#C#A#B#").replace("butler", "murder"), "pj", "Already spoiled"),
    (Text(corridor), "p", ""),
  )
  var screen = Screen.new(plan)
  screen.press(keys)
  if screen.app.selected_finding() is some(finding) {
    expect problems_view.row(screen.app.exhibition(), finding).0.starts_with(row)
  }

  before = copy screen.text
  screen.press("c")
  expect screen.text == before and not before.contains("c cures")
}

test "the arrows choose a cure however soon or late the list of them appears" {
  var typed_ahead = Screen.new(sample)
  typed_ahead.press("pc{down_arrow}")
  expect typed_ahead.app.choice.row == 1
  typed_ahead.press("\r{down_arrow}")
  expect typed_ahead.app.selected == 1 and typed_ahead.app.search is none

  var waited = Screen.new(sample)
  waited.press("p")
  waited.app.ask_for_cures()
  window = each("", "t", "?")
  waited.press(window)
  waited.wait(1)
  waited.press("{window}{down_arrow}")
  expect waited.app.choice.row == 1
}

test "a long list of cures scrolls to the chosen one, on a screen of any size" {
  size = each((80, 24), (40, 8), (1, 1), (0, 0))
  doors = "#...>...#\n#...#...#\n".repeat(9)
  var screen = Screen.new("map\n*...#####\n{doors}end", size)
  screen.press("pc{each("j", down_arrow).repeat(30)}")
  if size.0 == 80 {
    expect screen.sidebar_words().replace(" ┃", "").ends_with("west, at (4, 17) Leaves 0 problems")

    // The box only has room for four of them.
    expect screen.text.contains("would mend 9 rows")
  }

  screen.press("\r")
  expect screen.app.exhibition().floor.tile(Cell { x: 4, y: 17 }) == :one_way(:west)
}

test "Escape and p return to the row that she asked about, whose list has the arrows again" {
  var screen = Screen.new(sample)
  screen.press("pjj")
  before = copy screen.text
  screen.press("cl{each(escape, "p")}")
  expect screen.text == before and screen.app.selected == 2
  screen.press(down_arrow)
  expect screen.app.selected == 3
}

test "w, p and a go to their modes without editing, and the cures don't come back" {
  (key, mode) = each(("w", Mode.walk), ("p", Mode.problems), ("a", Mode.arrange))
  var screen = Screen.new(sample)
  screen.press("pcjl{key}")
  expect screen.app.mode == mode and not screen.app.can_undo()
  expect not screen.text.contains("Preview") and not screen.text.contains("Cures")
  screen.press("p")
  expect screen.text.contains("Every route, checked")
}

test "u does nothing while she looks at cures" {
  var screen = Screen.new(sample)
  screen.press("pc\rc")
  before = copy screen.text
  screen.press("u")
  expect screen.text == before and before.contains(" 6 problems") and before.contains("Preview")
}

// A long search

test "a long search says so, offers nothing yet, and goes on by itself" {
  var screen = searching()
  screen.press("jl\r")
  expect screen.says("Searching") and not screen.says("Leaves") and not screen.app.can_undo()
  window = each("", "t", "?")
  screen.press(window)
  screen.wait(1)
  screen.press(window)
  expect screen.says("Place 1 of") and not screen.says("Searching")
}

test "Escape abandons a search" {
  var screen = searching()
  screen.press(escape)
  screen.wait(1)
  expect screen.app.search is none and screen.app.selected == 1 and screen.text.contains("c cures")
}

// The preview

test "a panel is previewed at its new place, with its shading, and its other cells are marked" {
  var screen = hairpin()
  screen.press("pcj")
  expect screen.text.contains("Preview") and screen.picked_out() == "◇◇B▼◇◇◇◇"
  for at, row in ["IN· · · · · ██", "◇◇B▼A▼████· ██", "EX░░· · · · ██", "◇◇◇◇██████████"] {
    expect screen.text.lines()[7 + at].contains(row)
  }

  screen.press(escape)
  expect screen.text.contains("████A▼██B▲· ██") and not screen.text.contains("Preview")
}

test "a door is previewed in its new setting, and all of it is picked out" {
  var screen = Screen.new("map\n*...#\n#vvv#\n#...#\nend")
  screen.press("pc")
  expect screen.text.contains("Preview") and screen.picked_out() == "::::::"
  screen.press("j")
  expect screen.picked_out() == "▲▲▲▲▲▲" and not screen.text.contains("▼")
}

test "the plan scrolls to the previewed edit" {
  var screen = Screen.new(
    "range 1\npanel A faces west\nassumes x\npanel B faces west\nintroduces x\nmap\n#\n*{".".repeat(99)}A.B\nend"
  )
  screen.press("p")
  expect not screen.text.contains("IN")
  screen.press("c")
  expect screen.text.contains("B▼")
    and screen.text.contains("IN")
    and not screen.text.contains("◄A")
}

test "the box and the window name every row that the edit would mend" {
  var screen = Screen.new(sample)
  screen.ask_about("Baffled: E assumes the wreck")
  mended = ["E", "F", "G"].map(mark => "Baffled: {mark} assumes the wreck").join(" ")
  expect screen.says(mended)
  screen.press("t")
  expect screen.window_words().join(" ")
    == "{mended} Move D to Foyer, at (4, 10) facing west Place 1 of 8 Leaves 4 problems"
  screen.press("l{escape}")
  expect screen.says("Place 1 of 8")
}

test "the window has the mended rows that the box has no room for" {
  ideas = numbered_words(30)
  var screen = small_plan(
    "panel A faces south\n{ideas.map(idea => "assumes {idea}\n").join("")}panel B faces south\n{ideas.map(idea => "introduces {idea}\n").join("")}",
    "##A#B\n*....",
  )
  screen.press("pc")
  expect screen.read_through()
    .starts_with(without_spaces(ideas.map(idea => "Baffled: A assumes {idea}").join("")))
}

// Taking a cure

test "Enter makes the edit and returns to the list, where one u takes it back" {
  var screen = Screen.new(sample)
  screen.press("p")
  before = copy screen.text
  screen.press("c\r")
  expect screen.text.contains(" 6 problems") and screen.text.contains("Every route, checked")
  expect screen.app.exhibition().floor.tile(Cell { x: 4, y: 12 }) == :one_way(:west)
  screen.press("u")
  expect screen.text == before and screen.app.exhibition() == plan_file.parse(sample)
}

test "his flag outlasts a look at the cures, but not taking one" {
  var screen = hairpin()
  screen.press("llll")
  expect screen.flags() == "• Baffled: B assumes the murder"
  screen.press("pcw")
  expect screen.flags() == "• Baffled: B assumes the murder"
  screen.press("pc\rw")
  expect screen.flags() == no_flags and screen.app.position() == Cell { x: 4, y: 1 }
}

test "looking changes nothing, and Enter leaves the previewed plan with the promised count" (
  seed: u64,
  row: u8,
  choices: [u8; 8],
) {
  set_time_limit(120s)
  var screen = Screen.of(sketch(seed))
  screen.press("ljla\t\r{escape}p{"j".repeat(row % 3)}")
  before = copy screen.app
  screen.press("c")
  if screen.app.search is none { return }
  for choice in choices { screen.press(looking_keys[choice % looking_keys.size]) }

  expect screen.app.exhibition() == before.exhibition() and screen.app.walk == before.walk
  expect screen.app.can_undo() == before.can_undo() and screen.app.selected == before.selected
  if screen.says(no_cures) { return }

  // The sidebar may have scrolled, but the window always ends with the chosen row.
  previewed = screen.fittings()
  promise = screen.read_through()
  screen.press("t\r")
  count = screen.app.report.problem_count().with_noun("problem", "problems")
  expect promise.ends_with(without_spaces("Leaves {count}"))
    and screen.text.lines()[0].contains(" {count}")

  // A new visitor hides only an entrance, where a problem's walk might hide a door.
  screen.press("wn")
  expect screen.fittings() == previewed
  screen.press("pu")
  expect screen.app.exhibition() == before.exhibition()
}
