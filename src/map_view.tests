// The plan as it's drawn.
import random
import ./rooms { Rooms }
import ./sketches { sketch }
import ./view { Screen }

// A letter on the screen, and the cells of the plan that it's drawn over.
data Glyph { letter: Char, style: Style, cells: List<Cell> }

fn glyphs(exhibition: Exhibition, scene: Scene, columns: Int) -> List<Glyph> {
  var frame = Frame.new((columns, exhibition.floor.rows.size)), found = List<Glyph>()
  draw(edit frame, exhibition, scene)
  left = Viewport.around(scene.focus, exhibition.floor, frame).left
  for y, runs in frame.runs() {
    var column = 0
    for run in runs {
      for letter in run.text.chars {
        width = tui.display_width("{letter}")
        cells = List.filled_by(width, at => Cell { x: left + (column + at) / 2, y })
        found.push(Glyph { letter, style: run.style, cells })
        column += width
      }
    }
  }

  found
}

// Returns a sketch with a few names in it, and a walk through it with up to two panels picked out.
fn named_sketch(seed: u64) -> (Exhibition, Scene) {
  var exhibition = sketch(seed), dice = random.new(seed), named = List<Room>()
  floor = copy exhibition.floor
  for name in ["Gallery", "Hall", "a字字b", "X"] {
    label = Cell { x: dice.below(floor.width()), y: dice.below(floor.rows.size) }
    if floor.tile(label) is :floor { named.push(Room { mark: '1', name, label }) }
  }

  exhibition.rooms = Rooms.new(floor, named)

  var cell = floor.entrances()[0], walk: List<Cell> = [cell]
  for _ in 0..dice.below(40) {
    cell = floor.step(cell, Direction.all[dice.below(4)]) else continue
    walk.push(cell)
  }

  var highlights = List<Highlight>()
  for at, panel in exhibition.panels.first_items(dice.below(3)) {
    highlights.push(Highlight { panel, color: [Color.red, :green][at] })
  }

  (exhibition, Scene { focus: cell, walk, highlights })
}

// Tabs, wide letters and marks that take no room all upset a name's width.
const awkward_letters: List<Text> = [
  "a",
  " ",
  "\t",
  "字",
  "\u{301}",
  "\u{200d}",
  "\u{200f}",
  "\u{fe0f}",
  "❤",
  "🇫",
  "\x1b",
  "\u{600}",
]

type RoomWidth = Int where 1 <= it <= 6

fn gallery(range: Int, tag: Str = "") -> Screen {
  Screen.new(
    "room 1: Gallery\npanel A faces south\nrange {range}\n{tag}\nmap\n#########A#\n*...1.....=\n###########\nend"
  )
}

// Returns the parts of the rooms' names that have this color.
fn Screen.names_in(self, color: tui.Color) -> Text {
  @runs.join([])
    .filter(run => run.style.italic and run.style.color == color)
    .map(run => run.text)
    .join("")
}

// Scenes that are drawn on a frame, and read back a column at a time

test "every floor cell that he has left has its footprint" (seed: u64) {
  (exhibition, scene) = named_sketch(seed)
  prints = glyphs(exhibition, scene, 14).filter(glyph => glyph.letter == '•')
  left_behind =
    scene.walk.filter(cell => cell != scene.focus and exhibition.floor.tile(cell) is :floor)
  expect Set.of(prints.flat_map(glyph => glyph.cells)) == Set.of(left_behind)
}

test "no name is left out while his walk is clear of them all" (seed: u64) {
  (exhibition, scene) = named_sketch(seed)
  names = glyphs(exhibition, Scene { ..scene, walk: [] }, 14).filter(glyph => glyph.style.italic)
  is_clear = names.all(glyph => glyph.cells.all(cell => not scene.walk.has(cell)))
  expect not is_clear or glyphs(exhibition, scene, 14).filter(glyph => glyph.style.italic) == names
}

// The narrower frame scrolls, and ends in half a cell.
test "each letter of a name has the color of any shading that it covers" (seed: u64) {
  (exhibition, scene) = named_sketch(seed)
  unnamed = Exhibition { ..exhibition, rooms: Rooms.new(exhibition.floor, []) }
  shading = glyphs(unnamed, Scene { ..scene, walk: [] }, 14).filter(glyph => glyph.letter == '░')
  for glyph in glyphs(exhibition, scene, each(14, 9)) {
    if not glyph.style.italic { continue }
    covered = shading.first_where(shade => glyph.cells.has(shade.cells[0]))
    expect glyph.style.color == (covered?.style.color else :usual)
  }
}

// On the whole screen

test "a plan that's wider than the screen scrolls with the visitor" {
  var screen = Screen.new("map\n*{".".repeat(99)}=\nend")
  expect not screen.text.contains("EX")
  screen.press("l".repeat(99))
  expect screen.text.contains("@ EX") and not screen.text.contains("IN")
}

test "a panel shows which way it faces, and where it can be read from" {
  screen = Screen.new("range 2\npanel A faces south\nmap\n###A###\n*......\nend")
  expect screen.text.contains("██████A▼██████") and screen.text.contains("@ · ░░░░░░· ·")
}

test "rooms are named on the plan and along a problem's walk" {
  var screen = Screen.new("""
    room 1: Entrance hall
    room 2: Shop
    panel A faces west
      range 1
      assumes x
    map
    *1..+..2..A
    end
    """)
  expect screen.text.contains("@ Entra…::· Shop· ░░◄A")
  screen.press("p")
  expect screen.says("Entrance hall › Shop")
}

test "a room's name gives way to his footprints, and comes back when they're gone" {
  var screen = gallery(range: 2)
  expect screen.text.contains("Gallery")
  screen.press("l".repeat(9))
  expect screen.text.contains("IN• • • • • • • •░@ EX")
  screen.press("n")
  expect screen.text.contains("Gallery")
}

test "a room's name gives way to a problem's walk" {
  var screen = gallery(range: 2, tag: "assumes x")
  screen.press(each("p", "pa"))
  expect screen.text.contains("IN• • • • • • • @ ")
}

test "the part of a name that covers the shading has its color" {
  var screen = gallery(range: 6)
  expect screen.names_in(:usual) == "Gall" and screen.names_in(:blue) == "ery"

  // The shading of the panel at the cursor has no color to give.
  screen.press("a{"l".repeat(9)}k")
  expect screen.runs.join([]).filter(run => run.style.underline).map(run => run.text) == ["ery"]
}

test "no room's name covers its walls" (letters: List<u8>, width: RoomWidth, place: u8) {
  name = letters.map(letter => awkward_letters[letter % awkward_letters.size]).join("")
  west = place % width
  screen =
    Screen.new("room 1: {name}\nmap\n*#{".".repeat(west)}1{".".repeat(width - west - 1)}#=\nend")
  expect screen.text.contains("@ ██") and screen.text.contains("██EX")
}
