// Judges every need in an exhibition against every walk that a visitor could take.
import ./exhibition { Exhibition }
import ./floor { Cell }
import ./routes { Routes }
import ./story { Need, bypasses_introduction, is_need, shows_problem }
import ./visit

pub type Verdict =
  // A shortest walk on which the need goes unmet.
  | problem(List<Cell>)
  // Every walk to the panel passes an introduction first.
  | unavoidable
  // The introductions can be bypassed, but only by a visitor who has had the idea given away.
  | given_away_first
  // No walk comes within range of the panel.
  | out_of_reach

pub data Finding { need: Need, verdict: Verdict }

pub data Report { findings: List<Finding> }

pub spec fn is_right(exhibition: Exhibition, finding: Finding) -> Bool {
  match finding.verdict {
    :problem(walk) => shows_problem(exhibition, finding.need, walk)
    :unavoidable => every walk: List<Cell> {
      not bypasses_introduction(exhibition, finding.need, walk)
    }
    :given_away_first => every walk: List<Cell> {
      not shows_problem(exhibition, finding.need, walk)
    }
    :out_of_reach => every walk: List<Cell> {
      not story.reaches_panel(exhibition, finding.need, walk)
    }
  }
}

pub fn of(exhibition: Exhibition) -> Report {
  claim every finding in result.findings { is_right(exhibition, finding) }
  claim every need: Need {
    if is_need(exhibition, need) {
      any finding in result.findings { finding.need == need }
    }
  }

  everywhere = routes.explore(exhibition.floor, [])
  Report { findings: story.needs(exhibition).map(need => judge(exhibition, everywhere, need)) }
}

fn judge(exhibition: Exhibition, everywhere: Routes, need: Need) -> Finding {
  proved require is_need(exhibition, need)
  proved require everywhere.floor == exhibition.floor and everywhere.avoided.is_empty()
  claim result.need == need and is_right(exhibition, result)

  target = exhibition.panels[need.panel].mount
  if everywhere.walk_to_read(target) is none { return Finding { need, verdict: :out_of_reach } }

  introductions = story.introductions(exhibition, need.idea)
  bypass = routes.explore(exhibition.floor, introductions).walk_to_read(target)
    else return Finding { need, verdict: :unavoidable }

  // That walk will do, unless it might pass a give-away that saves him from being baffled.
  preparations = story.preparations(exhibition, need)
  if preparations == introductions { return Finding { need, verdict: :problem(bypass) } }
  walk = routes.explore(exhibition.floor, preparations).walk_to_read(target)
    else return Finding { need, verdict: :given_away_first }
  Finding { need, verdict: :problem(walk) }
}

// A visitor who takes a problem's walk has that very problem flagged in the sidebar.
pub proof fn a_problem_can_be_walked(exhibition: Exhibition, finding: Finding) {
  require of(exhibition).findings.has(finding)
  claim if finding.verdict is :problem(walk) {
    any flag in visit.flags(exhibition, walk) { flag.need == finding.need }
  }
}

// Whatever any visitor has flagged in the sidebar is listed as a problem. So if none is listed,
// nobody can be baffled or have a surprise spoiled.
pub proof fn every_flag_is_foreseen(exhibition: Exhibition, walk: List<Cell>, flag: visit.Flag) {
  require exhibition.floor.is_legal(walk) and visit.flags(exhibition, walk).has(flag)
  claim if of(exhibition) returns report {
    any finding in report.findings { finding.need == flag.need and finding.verdict is :problem(_) }
  }

  prove shows_problem(exhibition, flag.need, walk[..flag.step + 1])
  prove bypasses_introduction(exhibition, flag.need, walk[..flag.step + 1])
}
