// Judges every need in an exhibition against every walk that a visitor could take.
import ./exhibition { Exhibition }
import ./floor { Cell }
import ./routes { Routes }
import ./story { Need, bypasses_introduction, is_need, shows_problem }
import ./visit

pub type Verdict =
  // A shortest walk on which the need goes unmet.
  | problem(List<Cell>)
  // Every walk to the panel passes an introduction first.
  | unavoidable
  // The introductions can be bypassed, but only by a visitor who has had the idea given away.
  | given_away_first
  // No walk comes within range of the panel.
  | out_of_reach

pub data Finding { need: Need, verdict: Verdict }

// A report keeps the exhibition that it's about, so it can't be mistaken for one about another.
pub type Report {
  pub readonly exhibition: Exhibition,
  // The problems come first, with the spoilers at the top.
  pub readonly findings: List<Finding>,
}
  claim every finding in @findings { is_right(@exhibition, finding) }
  claim every need: Need {
    if is_need(@exhibition, need) {
      any finding in @findings { finding.need == need }
    }
  }

// Returns the walk that shows it, if it's a problem.
pub fn Finding.walk(self) -> [Cell]? {
  if @verdict is :problem(walk) { walk[..] } else { none }
}

pub fn Report.problem_count(self) -> Size { @findings.count(finding => finding.walk() is not none) }

fn Finding.rank(self) -> Int {
  match @verdict {
    :problem(_) => if @need.risk is :spoils { 0 } else { 1 }
    :out_of_reach => 2
    :given_away_first => 3
    :unavoidable => 4
  }
}

pub spec fn is_right(exhibition: Exhibition, finding: Finding) -> Bool {
  match finding.verdict {
    :problem(walk) => shows_problem(exhibition, finding.need, walk)
    :unavoidable => every walk: List<Cell> {
      not bypasses_introduction(exhibition, finding.need, walk)
    }
    :given_away_first => every walk: List<Cell> {
      not shows_problem(exhibition, finding.need, walk)
    }
    :out_of_reach => every walk: List<Cell> {
      not story.reaches_panel(exhibition, finding.need, walk)
    }
  }
}

pub fn of(exhibition: Exhibition) -> Report {
  claim identical(result.exhibition, exhibition)

  everywhere = routes.explore(exhibition.floor, [])
  findings = story.needs(exhibition).map(need => judge(exhibition, everywhere, need))
  Report { exhibition, findings: findings.sorted_by(finding => finding.rank()) }
}

fn judge(exhibition: Exhibition, everywhere: Routes, need: Need) -> Finding {
  proved require is_need(exhibition, need)
  proved require everywhere.floor == exhibition.floor and everywhere.avoided.is_empty()
  claim result.need == need and is_right(exhibition, result)

  target = exhibition.panels[need.panel].mount
  if everywhere.walk_to_read(target) is none { return Finding { need, verdict: :out_of_reach } }

  introductions = story.introductions(exhibition, need.idea)
  bypass = routes.explore(exhibition.floor, introductions).walk_to_read(target)
    else return Finding { need, verdict: :unavoidable }

  // That walk will do, unless it might pass a give-away that saves him from being baffled.
  preparations = story.preparations(exhibition, need)
  if preparations == introductions { return Finding { need, verdict: :problem(bypass) } }
  walk = routes.explore(exhibition.floor, preparations).walk_to_read(target)
    else return Finding { need, verdict: :given_away_first }
  Finding { need, verdict: :problem(walk) }
}

// A visitor who takes a problem's walk has that very problem flagged in the sidebar.
pub proof fn a_problem_can_be_walked(report: Report, finding: Finding) {
  require report.findings.has(finding)
  claim if finding.verdict is :problem(walk) {
    any flag in visit.flags(report.exhibition, walk) { flag.need == finding.need }
  }
}

// Whatever any visitor has flagged in the sidebar is listed as a problem. So if none is listed,
// nobody can be baffled or have a surprise spoiled.
pub proof fn every_flag_is_foreseen(report: Report, walk: List<Cell>, flag: visit.Flag) {
  require report.exhibition.floor.is_legal(walk) and visit.flags(report.exhibition, walk).has(flag)
  claim any finding in report.findings {
    finding.need == flag.need and finding.verdict is :problem(_)
  }

  claim report.problem_count() > 0

  prove shows_problem(report.exhibition, flag.need, walk[..flag.step + 1])
  prove bypasses_introduction(report.exhibition, flag.need, walk[..flag.step + 1])
}
