// The help that ? opens.
import ./samples { corridor }
import ./view { Screen }

test "? opens the help, which takes the keys until it's closed" {
  var screen = Screen.new(corridor)
  screen.press("?l")
  expect screen.text.contains("panel A, facing south") and screen.app.walk.size == 1
  screen.press("?l")
  expect not screen.text.contains("facing south") and screen.app.walk.size == 2
}

test "the legend lists t" {
  var screen = Screen.new(corridor)
  screen.press("?")
  expect screen.text.contains("│ t   ")
}

test "the legend gives the keys for cures and reloading, and all of it fits" {
  var screen = Screen.new(corridor)
  screen.press("?")
  for start in ["◇◇", "c   ", "Left, Right", "u   ", "f   ", "s, q", "escape close"] {
    expect screen.text.contains("│ {start}")
  }

  expect screen.text.contains("are green.")
}
