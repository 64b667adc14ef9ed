import ./floor { Direction }
import ./plan_file
import ./sketches { sketch }

// Returns a line for each finding, with the number of steps in a problem's walk.
fn summary(plan: Str) -> List<Text> {
  exhibition = plan_file.parse(plan)
  of(exhibition).findings.map(finding => {
    verdict = match finding.verdict {
      :problem(walk) => "{finding.need.risk.name} in {walk.size - 1}"
      :unavoidable => "unavoidable"
      :given_away_first => "given away first"
      :out_of_reach => "out of reach"
    }

    "{exhibition.panels[finding.need.panel].mark} {finding.need.idea}: {verdict}"
  })
}

// I and J introduce x, A assumes it and G gives it away. Each is read from one cell, to its south.
fn plan_with(rows: [Str]) -> Text {
  var plan = "range 1\n"
  for (mark, tag) in [
    ("I", "introduces"),
    ("J", "introduces"),
    ("A", "assumes"),
    ("G", "gives away"),
  ] {
    if rows.any(row => row.contains(mark)) { plan.add("panel {mark} faces south\n{tag} x\n") }
  }

  "{plan}map\n{rows.join("\n")}\nend"
}

test "an introduction across the only corridor is unavoidable" {
  expect summary(plan_with(["#I#A#G", "*....."])) == ["A x: unavoidable", "G x: unavoidable"]
}

test "it isn't if a visitor can keep to the far wall, or come in at the back" {
  expect summary(plan_with(["#I#A", "*...", "...."])) == ["A x: baffles in 5"]
  expect summary(plan_with(["#I#G#", "*...*"])) == ["G x: spoils in 1"]
}

test "two introductions can cover two routes between them" {
  expect summary(plan_with(["#I#A#J#", "*.....*"])) == ["A x: unavoidable"]
}

test "an idea that nobody introduces is a problem, even on the doorstep" {
  expect summary(plan_with(["A#", "*."])) == ["A x: baffles in 0"]
}

test "a give-away never makes an introduction count as unavoidable" {
  expect summary(plan_with(["#G#A#I", "*....."])) == ["G x: spoils in 1", "A x: given away first"]
}

test "a panel that nobody can get to is neither a problem nor safe" {
  expect summary(plan_with(["#I#A", "*.<."])) == ["A x: out of reach"]
}

// The model follows visitors, each with all that he has read, where the code searches cells for one
// idea at a time. It shares only `step` and `can_read` with the code, which have their own checks.
data Visitor { cell: Cell, has_read: List<Bool> }

// Returns every state that a visitor can arrive in, and the fewest steps that it takes.
fn arrivals(exhibition: Exhibition) -> List<(Visitor, Int)> {
  has_read = List.filled(exhibition.panels.size, false)
  var found = exhibition.floor.entrances().map(cell => (Visitor { cell, has_read }, 0))
  var seen = Set.of(found.map(arrival => arrival.0)), next = 0
  while next < found.size {
    (visitor, steps) = copy found[next]
    next += 1
    now_read = List.filled_by(exhibition.panels.size, index => {
      visitor.has_read[index] or exhibition.can_read(exhibition.panels[index], visitor.cell)
    })

    for direction in Direction.all {
      cell = exhibition.floor.step(visitor.cell, direction) else continue
      moved = Visitor { cell, has_read: now_read }
      if seen.add(moved) { found.push((moved, steps + 1)) }
    }
  }

  found
}

test "every verdict agrees with following all possible visitors" (seed: u64) {
  exhibition = sketch(seed)
  states = arrivals(exhibition)
  findings = of(exhibition).findings
  expect findings.size == exhibition.panels.sum(panel => panel.assumes.size + panel.gives_away.size)
  for finding in findings {
    need = finding.need
    var is_reached = false, is_bypassed = false, fewest_steps: Int? = none
    for (visitor, steps) in states {
      if not exhibition.can_read(exhibition.panels[need.panel], visitor.cell) { continue }
      var is_introduced = false, is_told = false
      for index, panel in exhibition.panels {
        if visitor.has_read[index] and panel.introduces.has(need.idea) { is_introduced = true }
        if visitor.has_read[index] and panel.gives_away.has(need.idea) { is_told = true }
      }

      is_reached = true
      if is_introduced { continue }
      is_bypassed = true
      if fewest_steps is none and (need.risk is :spoils or not is_told) { fewest_steps = steps }
    }

    match finding.verdict {
      :problem(walk) => expect fewest_steps == walk.size - 1
      :unavoidable => expect is_reached and not is_bypassed
      :given_away_first => expect is_bypassed and fewest_steps is none
      :out_of_reach => expect not is_reached
    }
  }
}

test "the sketches lead to every kind of verdict" {
  var verdicts = List<Verdict>()
  for seed in 0..50 {
    verdicts.extend(of(sketch(u64(seed))).findings.map(found => found.verdict))
  }

  expect verdicts.any(verdict => verdict is :problem(_))
  expect verdicts.has(each(Verdict.unavoidable, Verdict.given_away_first, Verdict.out_of_reach))
}
