// The box below the plan, and the window that t opens.
import random
import ./keys { down_arrow, escape, page_down, page_up, right_arrow, up_arrow }
import ./samples { corridor, mystery, numbered_words }
import ./sketches { sketch }
import ./view { Screen, every_key, without_spaces }

const three_clues = """
  panel A faces south: Clues
    introduces the murder weapon
    introduces the missing will
    introduces the second footman
  map
  #A#
  *..
  end
  """

fn Screen.window_says(self, words: Str) -> Bool { @window_words().join(" ").contains(words) }

fn Screen.offers_t(self) -> Bool { @text.contains("t read all") }

fn two_panels_in_range() -> Text {
  """
    panel A faces south: Body
      text {numbered_words(400).join(" ")}
    panel B faces south: Verdict
      text The butler did it.
    map
    ###AB####
    *.......=
    #########
    end
    """
}

// Some of the words are wider than the screen, and some have wide letters or combining marks.
fn any_words(edit dice: random.Rng, most: Size) -> Text {
  letters: List<Text> = ["a", "W", "7", "-", ",", "字", "e\u{301}"]
  words = List.filled_by(1 + dice.below(most), _ => {
    size = if dice.below(20) == 0 { 90 } else { 1 + dice.below(9) }
    List.filled_by(size, _ => letters[dice.below(letters.size)]).join("")
  })

  words.join([" ", "  ", "\t"][dice.below(3)])
}

// What they show

test "with two panels in range, the box has only their titles, and the window their texts too" {
  var screen = Screen.new("""
    map
    AB
    *.
    end
    panel A faces south: Body
      text It was cold.
    panel B faces south: Verdict
      text The butler did it.
    """)
  expect screen.says("A: Body B: Verdict")
  expect not screen.text.contains("cold") and not screen.text.contains("butler")
  screen.press("t")
  expect screen.window_words().join(" ") == "A: Body It was cold. B: Verdict The butler did it."
}

test "t shows the whole of every panel in range, and he stays where he is" {
  var screen = Screen.new(two_panels_in_range())
  screen.press("lll")
  expect screen.offers_t()
  screen.press("t")
  expect screen.window_says("A: Body word1 word2") and not screen.window_says("butler")
  var seen = Set.of(screen.window_words())
  for _ in 0..3 {
    screen.press(page_down)
    seen.extend(screen.window_words())
  }

  expect seen.keys().join(" ")
    == "A: Body {numbered_words(400).join(" ")} B: Verdict The butler did it."
  screen.press("l{each(escape, "t")}")
  expect screen.text.contains("This visitor") and screen.app.walk.size == 4
}

test "t shows a problem's explanation and its whole route" {
  names: List<Text> = [
    "Entrance Hall", "Early Settlers", "The Fishing Fleet", "Trade and Empire", "The Great Storm",
    "Lifeboat Station", "Board of Inquiry", "Memorial Room",
  ]
  var plan = "panel A faces south\nrange 1\nassumes the wreck\n"
  for at, name in names { plan.add("room {at + 1}: {name}\n") }
  var screen =
    Screen.new("{plan}map\n{"#".repeat(17)}A#\n*1+2+3+4+5+6+7+8..=\n{"#".repeat(19)}\nend")
  screen.press("p")
  expect screen.offers_t()
  screen.press("t")
  expect screen.window_says("He gets there in 17 steps. {names.join(" › ")}")
}

test "t shows every tag of the panel at the cursor, and Enter doesn't pick it up meanwhile" {
  var screen = Screen.new(three_clues)
  screen.press("a\t")
  expect screen.offers_t()
  screen.press("t\r")
  expect screen.window_says("introduces the murder weapon, the missing will, the second footman")
  expect screen.app.cursor.carried is none
}

test "t shows the tags of a panel that can't hang here, and closing it doesn't put the panel back" {
  var screen = Screen.new(three_clues)
  screen.press("a\t\rjt")
  expect screen.window_says("A: Clues A panel has to hang on a wall. introduces the murder weapon")
  screen.press(escape)
  expect screen.says("has to hang") and screen.app.cursor.carried is not none
}

test "t opens the window even if the list is empty" {
  var screen = Screen.new(corridor)
  screen.press("pt")
  expect screen.window_says("The list is empty.")
}

// Up to three panels are in range of the entrance, and are written from east to west. Z never is.
test "every letter of every panel in range can be read, in the file's order" {
  set_time_limit(120s)
  var dice = random.new(u64(each(0..12))), plan = "", expected = "", wall = ""
  for mark in "CBA".first_bytes(1 + dice.below(3)).chars {
    (title, text) = (any_words(edit dice, 20), any_words(edit dice, 150))
    plan.add("panel {mark} faces south: {title}\nrange 5\ntext {text}\n")
    expected.add("{mark}: {title} {text}")
    wall.insert(0, "{mark}")
  }

  var screen =
    Screen.new("{plan}panel Z faces north\ntext Unseen\nmap\n{wall}\n...\n*..\n###\n...\nZ\nend")
  expect screen.offers_t() and screen.read_through() == without_spaces(expected)
}

test "every letter of a long route and of a long list of tags can be read" {
  set_time_limit(120s)
  var dice = random.new(u64(each(0..4))), plan = "", names = List<Text>(), ideas = List<Text>()
  for number in 1..=8 {
    names.push(any_words(edit dice, 30))
    ideas.push("{number} {any_words(edit dice, 30)}")
    plan.add("room {number}: {names[number - 1]}\nassumes {ideas[number - 1]}\n")
  }

  var screen = Screen.new("panel A faces west\nrange 1\n{plan}map\n*1+2+3+4+5+6+7+8A\nend")
  screen.press("p")
  expect screen.offers_t()
  expect screen.read_through() == without_spaces(
    "A assumes {ideas[0]}, which no panel introduces. He gets there in 15 steps. {names.join("›")}"
  )
  screen.press("ta")
  expect screen.offers_t()
  expect screen.read_through() == without_spaces("Panel A assumes {ideas.join(",")}")
}

// The keys, while the window is open

test "the window scrolls both ways, and opens at the top each time" {
  (down, up) = each(("j", "k"), (down_arrow, up_arrow), (page_down, page_up))
  var screen = Screen.new(two_panels_in_range())
  screen.press("lllt")
  top = screen.text
  screen.press(down)
  expect not screen.window_says("A: Body")
  screen.press(up)
  expect screen.text == top
  screen.press("{down}tt")
  expect screen.text == top
}

test "a walk that's being played waits for the window to close" {
  var screen = Screen.new(mystery)
  screen.press("p\r")
  screen.wait(1)
  screen.press("t")
  screen.wait(9)
  expect screen.app.walk.size == 2
  screen.press("t")
  screen.wait(1)
  expect screen.app.walk.size == 3
}

test "the list has the arrow keys again once the window has closed" {
  var screen = Screen.new(mystery)
  screen.press("pt{down_arrow}jt")
  expect screen.app.selected == 0
  screen.press(down_arrow)
  expect screen.app.selected == 1
}

test "whatever she was doing, nothing moves or is edited while the window is open" (
  seed: u64,
  before: [u8; 8],
  during: [u8; 8],
) {
  set_time_limit(120s)
  var screen = Screen.of(sketch(seed))
  screen.press(before.map(choice => every_key[choice % every_key.size]).join(""))
  (app, text) = (copy screen.app, copy screen.text)
  screen.press(
    "t{during.map(choice => every_key[choice % every_key.size]).join("")}{right_arrow}{down_arrow}"
  )
  screen.wait(2)
  screen.press("t")
  expect screen.app.walk == app.walk and screen.app.demonstration == app.demonstration
  expect screen.app.exhibition() == app.exhibition() and screen.app.cursor == app.cursor
  expect screen.text == text
}
