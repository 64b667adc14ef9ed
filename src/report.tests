import ./exhibition { Panel }
import ./floor { Direction }
import ./plan_file
import ./sketches { sketch }

// Returns a line for each finding, with the number of steps in a problem's walk.
fn summary(plan: Str) -> List<Text> {
  exhibition = plan_file.parse(plan)
  of(exhibition).findings.map(finding => match finding {
    :unmet(need, walk) => "{name(exhibition, need)}: {need.risk.name} in {walk.size - 1}"
    :trap(walk) => "trapped in {walk.size - 1}"
    :out_of_reach(panel) => "{exhibition.panels[panel].mark}: out of reach"
    :given_away_first(need) => "{name(exhibition, need)}: given away first"
    :unavoidable(need) => "{name(exhibition, need)}: unavoidable"
  })
}

fn name(exhibition: Exhibition, need: Need) -> Text {
  "{exhibition.panels[need.panel].mark} {need.idea}"
}

// I and J introduce x, A assumes it and G gives it away. Each is read from one cell, to its south.
fn plan_with(rows: [Str]) -> Text {
  var plan = "range 1\n"
  for (mark, tag) in [
    ("I", "introduces"),
    ("J", "introduces"),
    ("A", "assumes"),
    ("G", "gives away"),
  ] {
    if rows.any(row => row.contains(mark)) { plan.add("panel {mark} faces south\n{tag} x\n") }
  }

  "{plan}map\n{rows.join("\n")}\nend"
}

test "an introduction across the only corridor is unavoidable" {
  expect summary(plan_with(["#I#A#G", "*....."])) == ["A x: unavoidable", "G x: unavoidable"]
}

test "it isn't if a visitor can keep to the far wall, or come in at the back" {
  expect summary(plan_with(["#I#A", "*...", "...."])) == ["A x: baffles in 5"]
  expect summary(plan_with(["#I#G#", "*...*"])) == ["G x: spoils in 1"]
}

test "two introductions can cover two routes between them" {
  expect summary(plan_with(["#I#A#J#", "*.....*"])) == ["A x: unavoidable"]
}

test "an idea that nobody introduces is a problem, even on the doorstep" {
  expect summary(plan_with(["A#", "*."])) == ["A x: baffles in 0"]
}

test "a give-away never makes an introduction count as unavoidable" {
  expect summary(plan_with(["#G#A#I", "*....."])) == ["G x: spoils in 1", "A x: given away first"]
}

test "a panel that nobody can get to is neither a problem nor safe" {
  expect summary(plan_with(["#I#A", "*.<."])) == ["A: out of reach"]
  expect summary(plan_with(["#A#I", "*.<."])) == ["A x: baffles in 1", "I: out of reach"]
}

test "a gap of outside hides a panel, as a wall does" {
  plan = "range 5\npanel G faces east\ngives away x\nmap\nG. .*\nend"
  expect summary(plan) == ["G: out of reach"]
  expect summary(plan.replace("G. .*", "G...*")) == ["G x: spoils in 0"]
}

test "nobody starts at an exit, but one with floor beyond it can be crossed" {
  expect summary(plan_with(["#I#A#", "*...="])) == ["A x: unavoidable"]
  expect summary(plan_with(["###A", "*.=."])) == ["A x: baffles in 3"]
}

test "a trap is listed among the problems" {
  expect summary(plan_with(["#I#A", "*.>."])) == ["trapped in 2", "A x: unavoidable"]
}

// The model follows visitors, each with all that he has read, where the code searches cells for one
// idea at a time. It shares only `step` and `can_read` with the code, which have their own checks.
data Visitor { cell: Cell, has_read: List<Bool> }

// Returns every state that a visitor can arrive in, and the fewest steps that it takes.
fn arrivals(exhibition: Exhibition) -> List<(Visitor, Int)> {
  has_read = List.filled(exhibition.panels.size, false)
  var found = exhibition.floor.entrances().map(cell => (Visitor { cell, has_read }, 0))
  var seen = Set.of(found.map(arrival => arrival.0)), next = 0
  while next < found.size {
    (visitor, steps) = copy found[next]
    next += 1
    now_read = List.filled_by(exhibition.panels.size, index => {
      visitor.has_read[index] or exhibition.can_read(exhibition.panels[index], visitor.cell)
    })

    for direction in Direction.all {
      cell = exhibition.floor.step(visitor.cell, direction) else continue
      moved = Visitor { cell, has_read: now_read }
      if seen.add(moved) { found.push((moved, steps + 1)) }
    }
  }

  found
}

// Returns the fewest steps to the panel for a visitor who has read none that `counts`.
fn fewest_steps(
  exhibition: Exhibition,
  states: [(Visitor, Int)],
  target: Panel,
  counts: fn(Panel) -> Bool,
) -> Int? {
  for (visitor, steps) in states {
    if not exhibition.can_read(target, visitor.cell) { continue }
    var is_prepared = false
    for index, panel in exhibition.panels {
      if visitor.has_read[index] and counts(panel) { is_prepared = true }
    }

    if not is_prepared { return steps }
  }

  none
}

fn expect_finding(report: Report, states: [(Visitor, Int)], need: Need) {
  exhibition = report.exhibition
  target = exhibition.panels[need.panel]
  unintroduced = fewest_steps(exhibition, states, target, panel => panel.introduces.has(need.idea))
  ignorant = fewest_steps(exhibition, states, target, panel => {
    panel.introduces.has(need.idea) or panel.gives_away.has(need.idea)
  })

  if (if need.risk is :spoils { unintroduced } else { ignorant }) is some(steps) {
    expect report.findings.any(
      found => found is :unmet(unmet, walk) and unmet == need and walk.size == steps + 1
    )
  } else {
    expect report.findings.has(
      if unintroduced is none { :unavoidable(need) } else { :given_away_first(need) }
    )
  }
}

test "every finding agrees with following all possible visitors" (seed: u64) {
  exhibition = sketch(seed)
  states = arrivals(exhibition)
  report = of(exhibition)
  var expected_count = 0
  for index, panel in exhibition.panels {
    if fewest_steps(exhibition, states, panel, _ => false) is none {
      expect report.findings.has(:out_of_reach(index))
      expected_count += 1
      continue
    }

    for idea in panel.assumes {
      expect_finding(report, states, Need { panel: index, idea, risk: :baffles })
    }

    for idea in panel.gives_away {
      expect_finding(report, states, Need { panel: index, idea, risk: :spoils })
    }

    expected_count += panel.assumes.size + panel.gives_away.size
  }

  expect report.findings.count(finding => finding is not :trap(_)) == expected_count
}

test "the sketches lead to every kind of finding" {
  var ranks = Set<Int>()
  for seed in 0..50 {
    ranks.extend(of(sketch(u64(seed))).findings.map(found => found.rank()))
  }

  expect ranks == Set.of([0, 1, 2, 3, 4, 5])
}

// A search for each panel would take minutes here, where one for the idea takes a moment.
test "a long hall whose 600 panels are all about one idea is checked quickly" {
  marks =
    List.filled_by(600, x => Char.of(u32(0x1401 + x)) else panic("these are Canadian syllabics"))
  var plan = "range 1\n"
  for x, mark in marks {
    plan.add("panel {mark} faces south\n{["introduces", "assumes", "gives away"][x % 3]} x\n")
  }

  wall = marks.map(mark => "{mark}").join("")
  hall = "{".".repeat(600)}\n".repeat(50)
  report = of(plan_file.parse("{plan}map\n{wall}\n{hall}*\nend"))
  expect report.problem_count() == 400 and report.findings.size == 400
}
