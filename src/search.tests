import ./floor
import ./plan_file
import ./samples { sample }
import ./sketches { every_edit, model_outcome, sketch }

fn rows_for(listed: Frozen<Report>, problem: Finding) -> List<List<Cure>> {
  var search = Search.new(listed, problem)
  while not search.is_done { search.advance() }
  search.rows.map(row => copy row.value)
}

// Returns every edit that does no harm, whether or not it mends anything.
fn harmless_edits(listed: Report) -> List<Cure> {
  every_edit(listed.exhibition).filter_map(((change, edited)) => {
    Cure { change, outcome: try model_outcome(listed, edited) }
  })
}

// A panel's row begins where its best place falls among all the cures.
fn model_rows(harmless: [Cure], position: Size) -> List<List<Cure>> {
  cures = harmless.filter(cure => cure.outcome.mended.has(position))
  var rows = Map<Change, List<Cure>>()
  for cure in cures.sorted_by(cure => cure.outcome.left()) {
    owner = if cure.change is :hang(panel, _) {
      Change.hang(panel, changes.Place { cell: floor.Cell { x: 0, y: 0 }, facing: :north })
    } else {
      cure.change
    }

    rows.get_or_insert(owner, []).push(cure)
  }

  rows.values()
}

fn expect_right_rows(exhibition: Exhibition) {
  listed = Frozen.of(report.of(exhibition))
  harmless = harmless_edits(listed.value)
  for position, problem in listed.findings {
    expect rows_for(listed, problem) == model_rows(harmless, position)
  }
}

test "the rows are what trying every edit finds, in order" (seed: u64) {
  set_time_limit(120s)
  expect_right_rows(sketch(seed))
}

test "so are the sample's" {
  set_time_limit(120s)
  expect_right_rows(plan_file.parse(sample))
}

// The other six add a problem that wasn't there.
test "of the 49 edits that bring the sample's count down, 43 are cures" {
  set_time_limit(120s)
  listed = Frozen.of(report.of(plan_file.parse(sample)))
  lowering = every_edit(listed.exhibition).filter_map(((change, edited)) => {
    after = report.of(edited)
    if after.problem_count() < 7 and after.out_of_reach_count() == 0 { change } else { none }
  })

  cures = listed.findings.flat_map(problem => rows_for(listed, problem).join([]))
  offered = Set.of(cures.map(cure => cure.change))
  expect lowering.size == 49 and offered.size == 43 and Set.of(lowering).has_all(offered)
}

test "in the sketches, doors and panels cure every kind of problem that they can" {
  set_time_limit(120s)
  var kinds = Set<Text>()
  for seed in 0..400 {
    listed = Frozen.of(report.of(sketch(u64(seed))))
    for problem in listed.findings {
      kind = match problem {
        :unmet(need, _) => need.risk.name
        :trap(_) => "traps"
        :out_of_reach(_) => "hides"
        :given_away_first(_) | :unavoidable(_) => "fine"
      }

      for row in rows_for(listed, problem) {
        _ = kinds.add("{kind} {if row[0].change is :hang(_, _) { "panel" } else { "door" }}")
      }
    }
  }

  expect kinds.keys().sorted().join(", ")
    == "baffles door, baffles panel, hides door, hides panel, spoils door, spoils panel, traps door"
}
