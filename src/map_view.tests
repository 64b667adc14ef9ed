// These tests draw scenes on a frame, and read it back a column at a time.
import random
import ./rooms { Rooms }
import ./sketches { sketch }

// A letter on the screen, and the cells of the plan that it's drawn over.
data Glyph { letter: Char, style: Style, cells: List<Cell> }

fn glyphs(exhibition: Exhibition, scene: Scene, columns: Int) -> List<Glyph> {
  var frame = Frame.new((columns, exhibition.floor.rows.size)), found = List<Glyph>()
  draw(edit frame, exhibition, scene)
  left = Viewport.around(scene.focus, exhibition.floor, frame).left
  for y, runs in frame.runs() {
    var column = 0
    for run in runs {
      for letter in run.text.chars {
        width = tui.display_width("{letter}")
        cells = List.filled_by(width, at => Cell { x: left + (column + at) / 2, y })
        found.push(Glyph { letter, style: run.style, cells })
        column += width
      }
    }
  }

  found
}

// Returns a sketch with a few names in it, and a walk through it with up to two panels picked out.
fn named_sketch(seed: u64) -> (Exhibition, Scene) {
  var exhibition = sketch(seed), dice = random.new(seed), named = List<Room>()
  floor = copy exhibition.floor
  for name in ["Gallery", "Hall", "a字字b", "X"] {
    label = Cell { x: dice.below(floor.width()), y: dice.below(floor.rows.size) }
    if floor.tile(label) is :floor { named.push(Room { mark: '1', name, label }) }
  }

  exhibition.rooms = Rooms.new(floor, named)

  var cell = floor.entrances()[0], walk: List<Cell> = [cell]
  for _ in 0..dice.below(40) {
    cell = floor.step(cell, Direction.all[dice.below(4)]) else continue
    walk.push(cell)
  }

  var highlights = List<Highlight>()
  for at, panel in exhibition.panels.first_items(dice.below(3)) {
    highlights.push(Highlight { panel, color: [Color.red, :green][at] })
  }

  (exhibition, Scene { focus: cell, walk, highlights })
}

test "every floor cell that he has left has its footprint" (seed: u64) {
  (exhibition, scene) = named_sketch(seed)
  prints = glyphs(exhibition, scene, 14).filter(glyph => glyph.letter == '•')
  left_behind =
    scene.walk.filter(cell => cell != scene.focus and exhibition.floor.tile(cell) is :floor)
  expect Set.of(prints.flat_map(glyph => glyph.cells)) == Set.of(left_behind)
}

test "no name is left out while his walk is clear of them all" (seed: u64) {
  (exhibition, scene) = named_sketch(seed)
  names = glyphs(exhibition, Scene { ..scene, walk: [] }, 14).filter(glyph => glyph.style.italic)
  is_clear = names.all(glyph => glyph.cells.all(cell => not scene.walk.has(cell)))
  expect not is_clear or glyphs(exhibition, scene, 14).filter(glyph => glyph.style.italic) == names
}

// The narrower frame scrolls, and ends in half a cell.
test "each letter of a name has the color of any shading that it covers" (seed: u64) {
  (exhibition, scene) = named_sketch(seed)
  unnamed = Exhibition { ..exhibition, rooms: Rooms.new(exhibition.floor, []) }
  shading = glyphs(unnamed, Scene { ..scene, walk: [] }, 14).filter(glyph => glyph.letter == '░')
  for glyph in glyphs(exhibition, scene, each(14, 9)) {
    if not glyph.style.italic { continue }
    covered = shading.first_where(shade => glyph.cells.has(shade.cells[0]))
    expect glyph.style.color == (covered?.style.color else :usual)
  }
}
