// Finds every cure for one row of the list. It goes in small steps, so that it can be abandoned.
import ./changes { Change }
import ./exhibition { Exhibition }
import ./forecast { Forecaster, Outcome }
import ./report { Finding, Report }

pub data Cure { change: Change, outcome: Outcome }

// One setting of a door, or all of one panel's places with the best first.
pub type Row = Frozen<List<Cure>>

pub type Search {
  pub readonly forecaster: Forecaster,
  pub readonly problem: Finding,
  // These are only complete and in order once it's done.
  pub readonly rows: List<Row> = [],
  pub readonly is_done: Bool = false,
  // It tries the doors' changes, and then those of one panel at a time.
  batch: Frozen<List<Change>>,
  tried: Size = 0,
  next_panel: Size = 0,
  // The cures so far that move the panel whose turn it is.
  places: List<Cure> = [],
}

pub fn Search.new(report: Frozen<Report>, problem: Finding) -> Search {
  batch = Frozen.of(changes.of_doors(report.exhibition.floor))
  Search { forecaster: Forecaster.new(report), problem, batch }
}

// The changes are tried in the order that settles a tie, which the sorts here keep.
pub fn Search.advance(edit self) {
  if @is_done or @forecaster.prepare() { return }

  exhibition = @forecaster.report.exhibition
  if @tried < @batch.size {
    change = @batch.value[@tried]
    @tried += 1
    cure = Cure { change, outcome: @forecaster.outcome(change, @problem) else return }
    match change {
      :set_door(_, _) => @rows.push(Frozen.of([cure]))
      :hang(_, _) => @places.push(cure)
    }
  } else if not @places.is_empty() {
    @rows.push(Frozen.of(@places.sorted_by(cure => cure.outcome.left)))
    @places.clear()
  } else if @next_panel < exhibition.panels.size {
    if could_mend(exhibition, @next_panel, @problem) {
      (@batch, @tried) = (Frozen.of(changes.of_panel(exhibition, @next_panel)), 0)
    }

    @next_panel += 1
  } else {
    @rows.sort_by(row => row.value[0].outcome.left)
    @is_done = true
  }
}

// Whether it matters to the problem where this panel hangs. A give-away never makes a panel safe.
fn could_mend(exhibition: Exhibition, panel: Size, problem: Finding) -> Bool {
  match problem {
    :unmet(need, _) => panel == need.panel or exhibition.panels[panel].introduces.has(need.idea)
    :out_of_reach(unread) => panel == unread
    :trap(_) | :given_away_first(_) | :unavoidable(_) => false
  }
}
