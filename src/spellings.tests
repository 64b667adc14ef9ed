// Spellings that count as one idea are one in the sidebar, the list and the cures.
import ./samples { hairpin_in_a_hall }
import ./view { Screen, no_flags, two_stops }

test "ideas that look alike are one, and are shown as they were first spelled" {
  (first, second) = each(
    ("Voss’s ship", "Voss's ship"),
    ("Voss's ship", "Voss’s ship"),
    ("the\u{a0}wreck", "the wreck"),
    ("1871–72", "1871-72"),
    ("the “Marigold”", "the \"Marigold\""),
    ("shipwreck", "ship\u{ad}wreck"),
  )
  var screen = two_stops("introduces {first}", "assumes {second}")
  screen.press("llllll")
  expect screen.sidebar_words() == "Flags {no_flags} Knows ✓ {first}"
  screen.press("p")
  expect screen.sidebar_words() == "The story holds in any order. • Safe: B assumes {first}"
}

test "an accent that was typed separately makes no other idea, and the first spelling is shown" {
  var screen = Screen.new(
    hairpin_in_a_hall
      .replace("A faces south", "A faces north")
      .replace("introduces the murder", "introduces Caf\u{e9}")
      .replace("assumes the murder", "assumes cafe\u{301}")
  )
  screen.press("p")
  expect screen.sidebar_words() == "The story holds in any order. • Safe: B assumes Caf\u{e9}"
}

test "a missing apostrophe or accent still makes another idea" {
  (first, second) = each(("Vosss ship", "Voss's ship"), ("résumé", "resume"))
  var screen = two_stops("introduces {first}", "assumes {second}")
  screen.press("p")
  expect screen.sidebar_words() == "• Baffled: B assumes {second}"
}

test "a cure can bring in an introduction that's spelled another way" {
  var screen = two_stops("assumes Voss’s ship", "introduces Voss's ship")
  screen.press("pc")
  expect screen.says("Baffled: A assumes Voss’s ship") and screen.says("Move B")
  screen.press("\r")
  expect screen.says("Safe: A assumes Voss’s ship")
}
