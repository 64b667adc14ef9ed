// Finds every cure for one row of the list. It goes in small steps, so that it can be abandoned.
part proofs/search

import ./changes { Change, Place, after, is_allowed, is_one_door }
import ./exhibition { Exhibition }
import ./floor { Cell }
import ./forecast { Forecaster, Outcome, is_cure, is_mended, is_outcome }
import ./report { Finding, Report }
import ./story { bypasses_introduction, reaches_panel }
import ./traps { is_trapping }

pub data Cure { change: Change, outcome: Outcome }

// One setting of a door, or all of one panel's places with the best first.
pub type Row = Frozen<List<Cure>>

pub type Search {
  pub readonly forecaster: Forecaster,
  pub readonly problem: Finding,
  // These are only complete and in order once it's done.
  pub readonly rows: List<Row> = [],
  pub readonly is_done: Bool = false,
  // It tries the doors' changes, and then those of one panel at a time.
  batch: Frozen<List<Change>>,
  tried: Size = 0,
  next_panel: Size = 0,
  // The cures so far that move the panel whose turn it is.
  places: List<Cure> = [],
}
  claim @forecaster.report.findings.has(@problem)
  // Every cure that's offered is one, and mends the rows that it's said to.
  claim every row in @rows {
    row.size > 0
      and every cure in row.value { cures_as_promised(@forecaster.report.value, @problem, cure) }
  }
  // No single edit that would cure the problem is left out.
  claim if @is_done {
    every change: Change {
      if cures(@forecaster.report.value, @problem, change) {
        any row in @rows { has_cure(@forecaster.report.exhibition, row.value, change) }
      }
    }
  }
  // Until then, each is either found already or still to be tried.
  claim every cure in @places { cures_as_promised(@forecaster.report.value, @problem, cure) }
  claim @tried <= @batch.size
    and every change in @batch.value { is_allowed(@forecaster.report.exhibition, change) }
  claim every change: Change {
    if cures(@forecaster.report.value, @problem, change) {
      (any row in @rows { has_cure(@forecaster.report.exhibition, row.value, change) })
        or has_cure(@forecaster.report.exhibition, @places, change)
        or (any at in @tried..@batch.size {
          is_same_edit(@forecaster.report.exhibition, @batch.value[at], change)
        })
        or change is :hang(panel, _) and panel >= @next_panel
    }
  }
  claim every method {
    identical(@forecaster.report, old @forecaster.report) and @problem == old @problem
  }

pub fn Search.new(report: Frozen<Report>, problem: Finding) -> Search {
  proved require report.exhibition.is_well_hung() and report.findings.has(problem)
  claim identical(result.forecaster.report, report) and result.problem == problem

  batch = Frozen.of(changes.of_doors(report.exhibition.floor))
  proof every_door_is_tried(report.exhibition, batch.value)
  Search { forecaster: Forecaster.new(report), problem, batch }
}

// The changes are tried in the order that settles a tie, which the sorts here keep.
pub fn Search.advance(edit self) {
  if @is_done or @forecaster.prepare() { return }

  exhibition = @forecaster.report.exhibition
  if @tried < @batch.size {
    change = @batch.value[@tried]
    @tried += 1
    cure = Cure { change, outcome: @forecaster.outcome(change, @problem) else return }
    match change {
      :set_door(_, _) => @rows.push(Frozen.of([cure]))
      :hang(_, _) => @places.push(cure)
    }
  } else if not @places.is_empty() {
    @rows.push(Frozen.of(@places.sorted_by(cure => cure.outcome.left())))
    @places.clear()
  } else if @next_panel < exhibition.panels.size {
    proof other_moves_mend_nothing(@forecaster.report.value, @next_panel, @problem)
    if could_mend(exhibition, @next_panel, @problem) {
      (@batch, @tried) = (Frozen.of(changes.of_panel(exhibition, @next_panel)), 0)
    }

    @next_panel += 1
  } else {
    @rows.sort_by(row => row.value[0].outcome.left())
    @is_done = true
  }
}

// Whether it matters to the problem where this panel hangs. A give-away never makes a panel safe.
fn could_mend(exhibition: Exhibition, panel: Size, problem: Finding) -> Bool {
  require panel < exhibition.panels.size

  match problem {
    :unmet(need, _) => panel == need.panel or exhibition.panels[panel].introduces.has(need.idea)
    :out_of_reach(unread) => panel == unread
    :trap(_) | :given_away_first(_) | :unavoidable(_) => false
  }
}

// The rest of this file is the vocabulary of the claims.

pub spec fn cures(report: Report, problem: Finding, change: Change) -> Bool {
  is_allowed(report.exhibition, change)
    and is_cure(report, problem, after(report.exhibition, change))
}

// Its change cures the problem, and its outcome is what that change would really do.
pub spec fn cures_as_promised(report: Report, problem: Finding, cure: Cure) -> Bool {
  cures(report, problem, cure.change)
    and is_outcome(report, after(report.exhibition, cure.change), cure.outcome)
}

// A wide door can be changed at any of its cells.
pub spec fn is_same_edit(exhibition: Exhibition, one: Change, other: Change) -> Bool {
  identical(after(exhibition, one), after(exhibition, other))
}

pub spec fn has_cure(exhibition: Exhibition, offered: [Cure], change: Change) -> Bool {
  any cure in offered { is_same_edit(exhibition, cure.change, change) }
}
