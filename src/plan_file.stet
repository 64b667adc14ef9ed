// Reads and rewrites the text of a plan. README.md describes the format.
import unicode
import extra/tui
import ./exhibition { Exhibition, Idea, Panel }
import ./floor { Cell, Direction, Floor, Tile }
import ./reading { Mount, ReadingRange }
import ./rooms { Room, Rooms }

// `line` counts from 1, and is none for a mistake in the plan as a whole.
pub data PlanError { line: Size?, message: Text }

const tile_symbols: List<(Char, Tile)> = [
  (' ', :outside),
  ('#', :wall),
  ('.', :floor),
  ('*', :entrance),
  ('=', :exit),
  ('+', :door),
  ('^', :one_way(:north)),
  ('>', :one_way(:east)),
  ('v', :one_way(:south)),
  ('<', :one_way(:west)),
]

const byte_order_mark = "\u{feff}"
const default_range = 3

// A panel as it's written. Where it hangs isn't known until the map has been read too.
type PanelEntry {
  line: Size,
  mark: Char,
  title: Text,
  facing: Direction,
  range: ReadingRange? = none,
  text: List<Text> = [],
  introduces: List<Idea> = [],
  assumes: List<Idea> = [],
  gives_away: List<Idea> = [],
}

type RoomEntry { line: Size, mark: Char, name: Text }

// What has been read so far.
type Reader {
  line: Size = 0,
  title: Text? = none,
  range: ReadingRange? = none,
  map_line: Size? = none,
  is_in_map: Bool = false,
  rows: List<List<Char>> = [],
  rooms: List<RoomEntry> = [],
  panels: List<PanelEntry> = [],
  // The first spelling of each idea, by its `idea_key`.
  spellings: Map<Text, Idea> = Map(),
}

pub fn parse(source: Str) -> Exhibition {
  claim if succeeds { result.is_well_hung() }

  check_line_breaks(source)
  read_lines(source).finish()
}

// Her editor may show what follows one of these as a line of its own, so we can't tell what she
// meant. That could be behind any other mistake, so this one is reported first.
fn check_line_breaks(source: Str) {
  for index, line in source.lines() {
    for symbol in line.chars {
      if symbol is '\u{b}' | '\u{c}' | '\r' | '\u{85}' | '\u{2028}' | '\u{2029}' {
        name = "U+{Int(symbol).hex(4).upper_ascii()}"
        fail PlanError { line: index + 1, message: "this line has an unusual line break, {name}" }
      }
    }
  }
}

spec fn has_distinct_marks(panels: [PanelEntry]) -> Bool {
  every later in 0..panels.size {
    every earlier in 0..later { panels[earlier].mark != panels[later].mark }
  }
}

fn read_lines(source: Str) -> Reader {
  claim if succeeds { has_distinct_marks(result.panels) }

  var reader = Reader {}
  for index, line in source.trim_prefix(byte_order_mark).lines() {
    reader.line = index + 1
    if not reader.is_in_map {
      reader.read_statement(line)
    } else if unicode.trim(line) == "end" {
      reader.is_in_map = false
    } else {
      reader.rows.push(line.char_list())
    }
  }

  reader
}

fn Reader.error(self, message: Str) -> PlanError { PlanError { line: @line, message } }

// Splits a line into its first word and the rest, without the spaces around them.
fn first_word(line: Str) -> (Str, Str) {
  trimmed = unicode.trim(line)
  end = trimmed.find_in(ascii_set(" \t")) else trimmed.size
  (trimmed[..end], unicode.trim(trimmed[end..]))
}

fn tile_for(symbol: Char) -> Tile? { tile_symbols.first_where(entry => entry.0 == symbol)?.1 }

fn Reader.read_statement(edit self, line: Str) {
  claim if has_distinct_marks(old @panels) { has_distinct_marks(@panels) }

  (keyword, rest) = first_word(line)
  if keyword.is_empty() or keyword.starts_with("//") { return }
  match keyword {
    "title" => @read_title(rest)
    "map" => @start_map(rest)
    "room" => @read_room(rest)
    "panel" => @start_panel(rest)
    "range" => @read_range(rest)
    "text" => @last_panel().text.push(rest)
    "introduces" => {
      idea = @read_idea(rest)
      @last_panel().introduces.push(idea)
    }
    "assumes" => {
      idea = @read_idea(rest)
      @last_panel().assumes.push(idea)
    }
    "gives" => {
      ("away", name) = first_word(rest) else fail @error("expected 'gives away' and an idea")
      idea = @read_idea(name)
      @last_panel().gives_away.push(idea)
    }
    else => fail @error("a line can't begin with '{keyword}'")
  }
}

fn Reader.read_title(edit self, title: Str) {
  if not @panels.is_empty() {
    fail @error("the exhibition's title belongs above the first panel")
  }

  if @title is not none { fail @error("the exhibition already has a title") }
  @title = title
}

fn Reader.start_map(edit self, rest: Str) {
  if not rest.is_empty() { fail @error("the map begins on the line after 'map'") }
  if @map_line is not none { fail @error("a plan has only one map") }
  (@map_line, @is_in_map) = (@line, true)
}

// Reads what follows the keyword in "room 1: Name".
fn Reader.read_room(edit self, rest: Str) {
  (mark_word, some(name)) =
    rest.cut(':') else fail @error("expected something like 'room 1: Foyer'")
  mark = @read_mark(unicode.trim(mark_word))
  @rooms.push(RoomEntry { line: @line, mark, name: unicode.trim(name) })
}

// Reads what follows the keyword in "panel A faces south: Title".
fn Reader.start_panel(edit self, rest: Str) {
  (heading, title) = rest.cut(':')
  [mark_word, "faces", facing_word] = heading.words().list()
    else fail @error("expected something like 'panel A faces south: Its title'")
  facing =
    Direction.from_name(facing_word) else fail @error("a panel faces north, east, south or west")
  mark = @read_mark(mark_word)
  @panels.push(PanelEntry { line: @line, mark, facing, title: unicode.trim(title else "") })
}

fn Reader.read_mark(self, word: Str) -> Char {
  claim if succeeds {
    every panel in @panels { panel.mark != result }
  }

  [mark] = word.char_list() else fail @error("a mark is a single character, unlike '{word}'")
  if tui.display_width(word) != 1 or mark.is_unsafe_to_print() or mark.is_space() {
    fail @error("'{mark}' wouldn't fit in a cell of the map")
  }

  if tile_for(mark) is not none { fail @error("'{mark}' already means something on a map") }
  if @tile_under(mark) is not none { fail @error("'{mark}' is already taken") }
  mark
}

fn Reader.last_panel(self) -> edit PanelEntry fails PlanError {
  if @panels.is_empty() { fail @error("this line belongs below a 'panel' line") }
  @panels[@panels.size - 1]
}

// A range above the first panel is for all of them, and any other is for the panel above it.
fn Reader.read_range(edit self, digits: Str) {
  complaint = @error("a range is a whole number of cells, from 1 to a million")
  range = ReadingRange.of(digits.to_int() else fail complaint) else fail complaint
  if @panels.is_empty() {
    if @range is not none { fail @error("there's already a range for all the panels") }
    @range = range
  } else {
    panel = @last_panel()
    if panel.range is not none { fail @error("panel {panel.mark} already has a range") }
    @last_panel().range = range
  }
}

// Reads an idea that the last panel is about to be tagged with.
fn Reader.read_idea(edit self, name: Str) -> Idea {
  key = idea_key(name)
  if key.is_empty() { fail @error("the idea's name is missing") }
  idea = copy @spellings.get_or_insert(key, single_spaced(name))
  panel = @last_panel()
  if panel.introduces.has(idea) or panel.assumes.has(idea) or panel.gives_away.has(idea) {
    fail @error("panel {panel.mark} is already tagged with '{idea}'")
  }

  idea
}

// Two names are one idea if they have the same key.
fn idea_key(name: Str) -> Text {
  var plain = ""
  for symbol in name.chars {
    match symbol {
      '\u{ad}' | '\u{200b}' | '\u{2060}' | '\u{feff}' => {}  // These are invisible.
      '\u{2018}' | '\u{2019}' => plain.push('\'')
      '\u{201c}' | '\u{201d}' => plain.push('"')
      '\u{2010}'..='\u{2015}' => plain.push('-')
      _ if unicode.category(symbol) is :space_separator => plain.push(' ')
      else => plain.push_char(symbol)
    }
  }

  unicode.name_key(single_spaced(plain))
}

fn single_spaced(text: Str) -> Text { text.words().list().join(" ") }

fn Reader.finish(self) -> Exhibition {
  proved require has_distinct_marks(@panels)
  claim if succeeds { result.is_well_hung() }

  map_line = @map_line else fail PlanError { line: none, message: "there's no map" }
  if @is_in_map {
    fail PlanError { line: map_line, message: "this map has no 'end'" }
  }

  (floor, marked) = @build_floor(map_line)
  if floor.entrances().is_empty() {
    fail PlanError { line: map_line, message: "this map has no entrance, which is drawn as *" }
  }

  panels = @panels.map(entry => entry.hang(floor, marked, @range else default_range))
  prove panels.size == @panels.size
  prove every at in 0..panels.size { marked.get(@panels[at].mark) == panels[at].mount.cell }
  prove every at in 0..panels.size { floor.tile(panels[at].mount.cell) is :wall }

  rooms = Rooms.new(floor, @rooms.map(entry => entry.place(marked)))
  Exhibition { title: @title else "", floor, rooms, panels }
}

// Also returns the cell that each mark was found in.
fn Reader.build_floor(self, map_line: Size) -> (Floor, Map<Char, Cell>) {
  claim if succeeds {
    every mark, cell in result.1 {
      0 <= cell.y < @rows.size
        and 0 <= cell.x < @rows[cell.y].size
        and @rows[cell.y][cell.x] == mark
        and result.0.tile(cell) == @tile_under(mark)
    }
  }

  var rows = List<List<Tile>>(), marked = Map<Char, Cell>()
  for y, symbols in @rows {
    invariant rows.size == y
    invariant every mark, cell in marked {
      0 <= cell.y < y
        and 0 <= cell.x < @rows[cell.y].size
        and cell.x < rows[cell.y].size
        and @rows[cell.y][cell.x] == mark
        and rows[cell.y][cell.x] == @tile_under(mark)
    }

    line = map_line + 1 + y
    var row = List<Tile>()
    for x, symbol in symbols {
      invariant row.size == x
      invariant every mark, cell in marked {
        0 <= cell.y <= y
          and 0 <= cell.x < @rows[cell.y].size
          and @rows[cell.y][cell.x] == mark
          and if cell.y < y {
            cell.x < rows[cell.y].size and rows[cell.y][cell.x] == @tile_under(mark)
          } else {
            cell.x < x and row[cell.x] == @tile_under(mark)
          }
      }

      if tile_for(symbol) is some(tile) {
        row.push(tile)
        continue
      }

      if marked.has(symbol) {
        fail PlanError { line, message: "'{symbol}' is on the map twice" }
      }

      marked[symbol] = Cell { x, y }
      row.push(@tile_under(symbol) else fail PlanError {
        line,
        message: "'{symbol}' isn't a map symbol, or the mark of a panel or room",
      })
    }

    rows.push(row)
  }

  (Floor.new(rows), marked)
}

fn Reader.tile_under(self, mark: Char) -> Tile? {
  if @panels.any(panel => panel.mark == mark) { return :wall }
  if @rooms.any(room => room.mark == mark) { :floor } else { none }
}

fn RoomEntry.place(self, marked: Map<Char, Cell>) -> Room {
  label = marked.get(@mark)
    else fail PlanError { line: @line, message: "room {@mark} isn't on the map" }
  Room { mark: @mark, name: @name, label }
}

fn PanelEntry.hang(
  self,
  floor: Floor,
  marked: Map<Char, Cell>,
  usual_range: ReadingRange,
) -> Panel {
  claim if succeeds {
    marked.get(@mark) == result.mount.cell and floor.is_open(Cell {
      x: result.mount.cell.x + result.mount.facing.dx,
      y: result.mount.cell.y + result.mount.facing.dy,
    })
  }

  cell = marked.get(@mark)
    else fail PlanError { line: @line, message: "panel {@mark} isn't on the map" }
  if not floor.is_open(cell.next(@facing)) {
    fail PlanError { line: @line, message: "there's no floor {@facing.name} of panel {@mark}" }
  }

  Panel {
    mark: @mark,
    title: @title,
    mount: Mount { cell, facing: @facing, range: @range else usual_range },
    text: @text.join(" "),
    introduces: @introduces,
    assumes: @assumes,
    gives_away: @gives_away,
  }
}

// Returns `source` with the panels and doors as they are in `arranged`, which began as that plan.
// Only the map and the ways that panels face are touched, so her comments and layout survive.
pub fn rewrite(source: Str, arranged: Exhibition) -> Text {
  claim if succeeds { parse(result) == arranged }

  reader = read_lines(source)
  map_line = reader.map_line else panic("the source is a plan")
  var lines = source.split('\n').map(line => Text(line))
  for y, row in map_rows(arranged) {
    line_ending = if lines[map_line + y].ends_with("\r") { "\r" } else { "" }
    lines[map_line + y] = row + line_ending
  }

  for index, entry in reader.panels {
    (start, some(rest)) = lines[entry.line - 1].cut_text("faces") else panic("it's a panel line")
    (gap, some(end)) = rest.cut_text(entry.facing.name) else panic("it's a panel line")
    lines[entry.line - 1] = "{start}faces{gap}{arranged.panels[index].mount.facing.name}{end}"
  }

  // Panels e, n and d could spell the line that ends the map.
  text = lines.join("\n")
  is_faithful = (parse(text) == arranged) catch _ { false }
  if not is_faithful {
    fail PlanError { line: none, message: "it wouldn't read back the same" }
  }

  text
}

fn map_rows(exhibition: Exhibition) -> List<Text> {
  var rows = exhibition.floor.rows.map(row => row.map(tile => symbol_for(tile)))
  for room in exhibition.rooms.named { rows[room.label.y][room.label.x] = room.mark }
  for panel in exhibition.panels { rows[panel.mount.cell.y][panel.mount.cell.x] = panel.mark }
  rows.map(row => row.map(symbol => "{symbol}").join(""))
}

fn symbol_for(tile: Tile) -> Char {
  tile_symbols.first_where(entry => entry.1 == tile)?.0 else panic("every tile has a symbol")
}
