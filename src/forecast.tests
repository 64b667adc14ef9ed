import ./plan_file
import ./samples { sample }
import ./sketches { every_edit, model_outcome, sketch }

// Returns how many times an edit cures a row.
fn expect_right_forecasts(exhibition: Exhibition) -> Int {
  before = Frozen.of(report.of(exhibition))
  var forecaster = Forecaster.new(before), cures = 0
  while forecaster.prepare() {}
  for (change, edited) in every_edit(exhibition) {
    expected = model_outcome(before.value, edited)
    for position, row in before.findings {
      is_cure = expected is some(outcome) and outcome.mended.has(position)
      expect forecaster.outcome(change, row) == if is_cure { expected } else { none }
      if is_cure { cures += 1 }
    }
  }

  cures
}

test "each forecast agrees with making the edit and checking the whole plan again" (seed: u64) {
  set_time_limit(120s)
  _ = expect_right_forecasts(sketch(seed))
}

test "so does each one for the sample" {
  set_time_limit(120s)
  expect expect_right_forecasts(plan_file.parse(sample)) > 0
}
