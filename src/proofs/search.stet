// Why the changes that a search doesn't try couldn't add a cure.
part of search

proof fn every_door_is_tried(exhibition: Exhibition, batch: [Change]) {
  require changes.has_every_setting(exhibition.floor, batch)
  require every change in batch { is_allowed(exhibition, change) }
  claim every change: Change {
    if change is :set_door(_, _) and is_allowed(exhibition, change) {
      any tried in batch { is_same_edit(exhibition, tried, change) }
    }
  } by {
    if change is :set_door(door, setting) and is_allowed(exhibition, change) {
      prove every listed: Cell {
        if is_one_door(exhibition.floor, listed, door) and batch.has(:set_door(listed, setting)) {
          is_same_edit(exhibition, :set_door(listed, setting), change)
        }
      } by {
        changes.either_cell_will_do(exhibition.floor, listed, door, setting)
      }
    }
  }
}

proof fn other_moves_mend_nothing(report: Report, panel: Size, problem: Finding) {
  require panel < report.exhibition.panels.size and report.findings.has(problem)
  claim if not could_mend(report.exhibition, panel, problem) {
    every place: Place { not cures(report, problem, :hang(panel, place)) }
  } by {
    prove every place: Place {
      not is_mended(report, problem, after(report.exhibition, :hang(panel, place)))
    } by {
      the_problem_stays(report, panel, problem, place)
    }
  }
}

// The walk that shows the problem still does, and a panel that no walk read still isn't read.
proof fn the_problem_stays(report: Report, panel: Size, problem: Finding, place: Place) {
  require panel < report.exhibition.panels.size and report.findings.has(problem)
  require not could_mend(report.exhibition, panel, problem)
  claim not is_mended(report, problem, after(report.exhibition, :hang(panel, place)))

  plan = after(report.exhibition, :hang(panel, place))
  if problem is :unmet(need, walk) { prove bypasses_introduction(report.exhibition, need, walk) }

  if problem is :trap(walk) {
    prove traps.ends_in_door(plan.floor, walk, walk[walk.size - 1])
  }
}
