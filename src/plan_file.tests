import random
import ./samples { sample }
import ./sketches { sketch }

fn complaint(source: Str) -> Text {
  _ = parse(source) catch e { return "{e.line else 0}: {e.message}" }
  "accepted"
}

test "a map is read symbol by symbol" {
  plan = parse("// A comment.\ntitle  Two rooms \n\nmap\n #.*=+\n^>v<\nend\n")
  expect plan.title == "Two rooms"
  expect plan.floor.rows[0] == [:outside, :wall, :floor, :entrance, :exit, :door]
  expect plan.floor.rows[1] == Direction.all.map(arrow => Tile.one_way(arrow))
}

test "a file from Windows is read the same" {
  expect parse("\u{feff}map\r\n.*\r\nend\r\n").floor.entrances() == [Cell { x: 1, y: 0 }]
}

test "a mistake in the map is reported with its line" {
  expect complaint("") == "0: there's no map"
  expect complaint("\nmap\n*.") == "2: this map has no 'end'"
  expect complaint("map\n..\nend") == "1: this map has no entrance, which is drawn as *"
  expect complaint("map\n*?\nend") == "2: '?' isn't a map symbol, or the mark of a panel or room"
  expect complaint("map *\nend") == "1: the map begins on the line after 'map'"
  expect complaint("map\n*\nend\nmap") == "4: a plan has only one map"
  expect complaint("####") == "1: a line can't begin with '####'"
}

test "an unusual line break is named, ahead of any other mistake" {
  expect complaint("mop\r\n// \u{2028}\n\u{c}") == "2: this line has an unusual line break, U+2028"
  expect complaint("map\n*\nend\r\r\n") == "3: this line has an unusual line break, U+000D"
}

const two_panels = "map\nA#B\n*..\nend\n"

test "a panel hangs where its mark is, with its tags and text" {
  plan = parse(
    two_panels + """
      range 2
      panel A faces south: Wreck: the facts
        introduces The  Wreck
        text It sank.
        text Nobody knows why.
      panel B faces south
        range 5
        assumes the wreck
        gives away the motive
      """
  )
  expect plan.floor.rows[0] == [:wall, :wall, :wall]
  expect plan.panels[0] == Panel {
    mark: 'A',
    title: "Wreck: the facts",
    mount: Mount { cell: Cell { x: 0, y: 0 }, facing: :south, range: 2 },
    text: "It sank. Nobody knows why.",
    introduces: ["The Wreck"],
  }

  expect plan.panels[1] == Panel {
    mark: 'B',
    title: "",
    mount: Mount { cell: Cell { x: 2, y: 0 }, facing: :south, range: 5 },
    assumes: ["The Wreck"],
    gives_away: ["the motive"],
  }
}

test "the range is 3 if the plan gives none" {
  expect parse("panel A faces south\nmap\nA\n*\nend").panels[0].mount.range == 3
}

test "a mistake in a panel is reported with its line" {
  (lines, expected) = each(
    ("panel B", "6: expected something like 'panel A faces south: Its title'"),
    ("panel B faces up", "6: a panel faces north, east, south or west"),
    ("panel B faces west", "6: there's no floor west of panel B"),
    ("panel BB faces south", "6: a mark is a single character, unlike 'BB'"),
    ("panel 字 faces south", "6: '字' wouldn't fit in a cell of the map"),
    ("panel v faces south", "6: 'v' already means something on a map"),
    ("panel A faces south", "6: 'A' is already taken"),
    ("panel B faces south\npanel C faces south", "7: panel C isn't on the map"),
    ("range 0", "6: a range is a whole number of cells, from 1 to a million"),
    ("range far", "6: a range is a whole number of cells, from 1 to a million"),
    ("assumes", "6: the idea's name is missing"),
    ("assumes \u{200b} \u{ad}", "6: the idea's name is missing"),
    ("gives up", "6: expected 'gives away' and an idea"),
    ("introduces x\nassumes X", "7: panel A is already tagged with 'x'"),
  )
  expect complaint("{two_panels}panel A faces south\n{lines}") == expected
}

const manor_map = "map\n###A#####\n*.......=\n#########\nend\npanel A faces south: Body"
const misplaced_title = "the exhibition's title belongs above the first panel"

test "a panel's second range is refused, even if the two agree" {
  expect complaint("title Murder at the Manor\n{manor_map}\n  range 6\n  range {each(1, 6)}")
    == "9: panel A already has a range"
}

test "a title below a panel is refused, even if it's the only one" {
  first_line = each("title Murder at the Manor", "")
  expect complaint("{first_line}\n{manor_map}\ntitle A body is found") == "8: {misplaced_title}"
}

test "a second title, or a second range for all the panels, is refused" {
  expect complaint("{each("title One", "title")}\ntitle Two\n{manor_map}")
    == "2: the exhibition already has a title"
  expect complaint("range {each(2, 3)}\nrange 2\n{manor_map}")
    == "2: there's already a range for all the panels"
}

test "a panel's own range doesn't repeat the one for all the panels" {
  expect parse("range 2\n{manor_map}\n  range 6").panels[0].mount.range == 6
}

type Statement = title | range | panel | text | tag | room | comment

// Each line has its own number for a value. Panel Z comes last, and takes the range for all panels.
test "no line replaces another: a plan has all that she wrote, or is refused at the first repeat" (
  statements: [Statement; 7],
) {
  var source = "", wall = "", floor = "", owner: Size? = none, first_mistake: Size? = none
  var written = List<(Statement, Size?, Size)>()
  for at, statement in statements {
    (number, mark) = (at + 11, "ABCDEFG"[at..at + 1])
    if statement is :panel { owner = wall.size }
    is_repeat =
      statement is :title | :range and written.any(line => line.0 == statement and line.1 == owner)
    is_misplaced = if owner is none { statement is :text | :tag } else { statement is :title }
    if first_mistake is none and (is_repeat or is_misplaced) { first_mistake = at + 1 }
    written.push((statement, owner, number))
    if statement is :panel { wall.add(mark) }
    if statement is :room { floor.add(mark) }
    source.add(match statement {
      :title => "title {number}\n"
      :range => "range {number}\n"
      :panel => "panel {mark} faces south: {number}\n"
      :text => "text {number}\n"
      :tag => "assumes {number}\n"
      :room => "room {mark}: {number}\n"
      :comment => "// range {number}\n"
    })
  }

  source.add("panel Z faces south\nmap\n{wall}Z\n*.......{floor}\nend")
  if first_mistake is some(line) {
    expect complaint(source).starts_with("{line}: ")
    return
  }

  plan = parse(source)
  for (statement, index, number) in written {
    panel = plan.panels[index else wall.size]
    expect match statement {
      :title => plan.title == "{number}"
      :range => panel.mount.range == number
      :panel => panel.title == "{number}"
      :text => panel.text.contains("{number}")
      :tag => panel.assumes.has("{number}")
      :room => plan.rooms.named.any(room => room.name == "{number}")
      :comment => true
    }
  }
}

test "a panel can't tag an idea again by spelling it another way" {
  panels =
    "panel A faces south: One\n  introduces Voss’s ship\n  assumes Voss's ship\npanel B faces south"
  expect complaint("range 1\nmap\n##A###B##\n*.......=\n#########\nend\n{panels}")
    == "9: panel A is already tagged with 'Voss’s ship'"
}

test "a tag needs a panel, and a panel hangs in one place" {
  expect complaint("assumes x") == "1: this line belongs below a 'panel' line"
  expect complaint("panel A faces south\nmap\nA\n*A\nend") == "4: 'A' is on the map twice"
}

test "a room's mark stands on floor, and is checked like a panel's" {
  expect parse("room 1: Foyer\nmap\n*1\nend").floor.rows[0] == [:entrance, :floor]
  expect complaint("room Foyer") == "1: expected something like 'room 1: Foyer'"
  expect complaint("room 1: Foyer\npanel 1 faces east") == "2: '1' is already taken"
  expect complaint("room 1: Foyer\nmap\n*\nend") == "1: room 1 isn't on the map"
}

test "no text makes the reader panic" (source: Text) { _ = complaint("map\n*\nend\n{source}") }

test "rewriting changes only the map and the way that a panel faces" {
  before = """
    \u{feff}panel  A  faces  south :It faces south
    // faces south
    room 1: Hall
    map
     #A#
    *1.+.
     ###
    end
    """
  after = before.replace("  south", "  north").replace("#A#", "###").replace("+.\n ###", ">.\n A##")
  var arranged = parse(before)
  arranged.move_panel(0, Cell { x: 1, y: 2 }, :north)
  arranged.floor.cycle_door(Cell { x: 3, y: 1 })

  ending = each("\n", "\r\n")
  expect rewrite(before.replace("\n", ending), arranged) == after.replace("\n", ending)
}

type Column = Int where 0 <= it < 23
type Row = Int where 0 <= it < 16

test "any edits can be written, and undoing them gives the first text back" (
  edits: List<(u8, Column, Row, Direction)>,
) {
  original = parse(sample)
  var arranged = copy original
  for (choice, x, y, facing) in edits {
    cell = Cell { x, y }
    if arranged.floor.is_door(cell) { arranged.floor.cycle_door(cell) }
    arranged.move_panel(choice % arranged.panels.size, cell, facing) catch _ {}
  }

  expect rewrite(rewrite(sample, arranged), original) == sample
}

test "an arrangement that would spell 'end' is refused" {
  source =
    "panel e faces south\npanel n faces south\npanel d faces south\nmap\nen#\n*..\n..d\n...\nend"
  var arranged = parse(source)
  arranged.move_panel(2, Cell { x: 2, y: 0 }, :south)
  expect rewrite(source, arranged) fails PlanError { .. }
}

// Writes a plan by README.md's rules, and shares nothing with `rewrite`. The seed chooses the
// comments, the spacing, the line endings and where the map goes.
fn written_by_hand(exhibition: Exhibition, style: u64) -> Text {
  var dice = random.new(style)
  var sections = exhibition.panels.map(panel => panel_lines(panel, edit dice))
  sections.insert(dice.below(sections.size + 1), map_lines(exhibition))

  asides = ["", "  ", "// map", "\t// panel A faces north: end", "// Été, ### *.+"]
  var lines = List<Text>()
  for section in sections {
    for _ in 0..dice.below(3) { lines.push(asides[dice.below(asides.size)]) }
    lines.extend(section)
  }

  var text: Text = if dice.below(4) == 0 { "\u{feff}" } else { "" }
  for line in lines {
    text.add(line + if dice.below(3) == 0 { "\r\n" } else { "\n" })
  }

  if dice.below(2) == 0 { text + "// The last word." } else { text }
}

fn panel_lines(panel: Panel, edit dice: random.Rng) -> List<Text> {
  gap = [" ", "   ", "\t"][dice.below(3)]
  var lines: List<Text> = [
    "{gap}panel{gap}{panel.mark}{gap}faces{gap}{panel.mount.facing.name}{gap}:{panel.title}",
    "{gap}range{gap}{panel.mount.range}{gap}",
    "text{gap}{panel.text}",
  ]
  for idea in panel.gives_away { lines.push("gives{gap}away{gap}{idea}") }
  for idea in panel.introduces { lines.push("{gap}introduces {idea}{gap}") }
  for idea in panel.assumes { lines.push("assumes{gap}{idea}") }
  lines
}

fn map_lines(exhibition: Exhibition) -> List<Text> {
  var lines: List<Text> = ["map"]
  for y, row in exhibition.floor.rows {
    var line = ""
    for x, tile in row {
      line.push_char(match tile {
        :wall =>
          exhibition.panels.first_where(panel => panel.mount.cell == Cell { x, y })?.mark else '#'
        :outside => ' '
        :floor => '.'
        :entrance => '*'
        :exit => '='
        :door => '+'
        :one_way(:north) => '^'
        :one_way(:east) => '>'
        :one_way(:south) => 'v'
        :one_way(:west) => '<'
      })
    }

    lines.push(line)
  }

  lines + ["end"]
}

// The titles and texts have the very words that saving looks for.
fn wordy_sketch(seed: u64) -> Exhibition {
  var exhibition = sketch(seed)
  for edit panel in exhibition.panels {
    panel.title = "It faces {panel.mount.facing.name}: north, east, south, west"
    panel.text = "panel {panel.mark} faces {panel.mount.facing.name} // end"
  }

  exhibition
}

test "a plan is read as it was meant, however it's laid out" (seed: u64, style: u64) {
  exhibition = wordy_sketch(seed)
  expect parse(written_by_hand(exhibition, style)) == exhibition
}

// Unicode's white space is tabs, spaces, and whatever some editor may take for the end of a line.
fn may_end_a_line(symbol: Char) -> Bool {
  symbol.is_space() and symbol != '\t' and unicode.category(symbol) is not :space_separator
}

const characters: List<Char> =
  List.filled_by(0x10000, code => Char.of(u32(code))).filter_map(c => c)

const other_breaks: List<Char> = characters.filter(c => may_end_a_line(c) and c != '\n')

test "a plan is refused at the first place where editors could disagree about its lines" (
  seed: u64,
  style: u64,
) {
  var symbols = written_by_hand(wordy_sketch(seed), style).char_list(), dice = random.new(style)
  for _ in 0..dice.below(4) {
    symbols.insert(dice.below(symbols.size + 1), other_breaks[dice.below(other_breaks.size)])
  }

  var source = "", line = 1, first_break: Int? = none
  for at, symbol in symbols {
    source.push_char(symbol)
    is_usual = symbol == '\n' or symbol == '\r' and symbols.get(at + 1) == '\n'
    if may_end_a_line(symbol) and not is_usual and first_break is none { first_break = line }
    if symbol == '\n' { line += 1 }
  }

  if first_break is some(expected) {
    expect complaint(source).starts_with("{expected}: this line has an unusual line break")
  } else {
    expect parse(source) == wordy_sketch(seed)
  }
}

test "a comment can hold any character that can't end a line, even at the end of the file" {
  ending = each("", "x\n", "\r\n")
  refused = characters.filter(c => complaint("map\n*\nend\n//{c}{ending}").contains("line break"))
  expect refused == other_breaks
}

test "saving gives just what she would have written for the new arrangement" (
  seed: u64,
  style: u64,
) {
  original = wordy_sketch(seed)
  var arranged = copy original, dice = random.new(style)
  for _ in 0..60 {
    cell = Cell { x: dice.below(original.floor.width()), y: dice.below(original.floor.rows.size) }
    if arranged.floor.is_door(cell) { arranged.floor.cycle_door(cell) }
    if arranged.panels.is_empty() { continue }
    arranged.move_panel(
      dice.below(arranged.panels.size),
      cell,
      Direction.all[dice.below(4)],
    ) catch _ {}
  }

  expect rewrite(written_by_hand(original, style), arranged) == written_by_hand(arranged, style)
}

// Returns the idea that B assumes, which is spelled as A has it if it's one that A introduces.
fn idea_assumed(introduced: [Text], assumed: Str) -> Idea {
  tags = introduced.map(idea => "introduces {idea}\n").join("")
  parse(
    "{two_panels}panel A faces south\n{tags}panel B faces south\nassumes {assumed}"
  ).panels[1].assumes[0]
}

// Each row has the characters that count as its first.
const spaces = " \t\u{a0}\u{1680}\u{2000}\u{2001}\u{2002}\u{2003}\u{2004}\u{2005}\u{2006}\u{2007}\u{2008}\u{2009}\u{200a}\u{202f}\u{205f}\u{3000}"

const look_alikes: List<Text> = [
  spaces,
  "'\u{2018}\u{2019}",
  "\"\u{201c}\u{201d}",
  "-\u{2010}\u{2011}\u{2012}\u{2013}\u{2014}\u{2015}",
]

const ignored = "\u{ad}\u{200b}\u{2060}\u{feff}"

test "just the listed characters count as a space, a quote, a hyphen or nothing" {
  set_time_limit(120s)
  plain = look_alikes.map(row => "a{row[..1]}b") + ["ab"]
  var found = List.filled(plain.size, Text())
  for symbol in characters.filter(c => not may_end_a_line(c)) {
    if plain.find(idea_assumed(plain, "a{symbol}b")) is some(row) { found[row].push_char(symbol) }
  }

  expect found.map(row => Set.of(row.char_list()))
    == (look_alikes + [ignored]).map(row => Set.of(row.char_list()))
}

fn one_of(symbols: Str, edit dice: random.Rng) -> Char {
  choices = symbols.char_list()
  choices[dice.below(choices.size)]
}

// Writes the words in any of the ways that mean the same, with spaces before and after them too.
fn respelled(words: [Text], edit dice: random.Rng) -> Text {
  var text = ""
  for symbol in " {words.join(" ")} ".chars {
    same = (look_alikes + ["eE"]).first_where(row => row.starts_with("{symbol}")) else "{symbol}"
    for _ in 0..if symbol == ' ' { 1 + dice.below(3) } else { 1 } {
      if dice.below(3) == 0 { text.push_char(one_of(ignored, edit dice)) }
      text.push_char(one_of(same, edit dice))
    }
  }

  text
}

// They're short, so that two are often the same. The last is an e with a separate accent.
fn any_idea(edit dice: random.Rng) -> List<Text> {
  words: List<Text> = ["e", "e'", "\"e\"", "e-e", "ee", "e\u{301}"]
  List.filled_by(1 + dice.below(2), _ => words[dice.below(words.size)])
}

test "two ideas are one exactly when their words are, however each is spelled" (seed: u64) {
  var dice = random.new(seed)
  words = any_idea(edit dice)
  other_words = if dice.below(2) == 0 { words } else { any_idea(edit dice) }
  (first, second) = (respelled(words, edit dice), respelled(other_words, edit dice))
  source =
    "{two_panels}panel A faces south\nintroduces {first}\npanel B faces south\nassumes {second}"

  plan = parse(source)
  expect (plan.panels[0].introduces == plan.panels[1].assumes) == (words == other_words)
  expect plan.panels[0].introduces[0].words().list() == unicode.trim(first).words().list()
  expect rewrite(source, plan) == source
}
