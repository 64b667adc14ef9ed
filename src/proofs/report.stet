// Why the list has one row for each need that can go unmet.
part of report

proof fn counting_verdicts(
  exhibition: Exhibition,
  unread: [Size],
  needs: [Need],
  judged: [Finding],
) {
  require every panel in unread { not is_in_reach(exhibition, panel) }
  require needs == story.needs_before(exhibition, exhibition.panels.size)
    .filter(need => not unread.has(need.panel))
  require judged.size == needs.size and every at, need in needs {
    covers(judged[at], need) and is_right(exhibition, judged[at])
  }

  claim unmet_rows(unread.map(panel => Finding.out_of_reach(panel)) + judged)
    == story.unmet_count(exhibition)

  prove every at, need in needs {
    (judged[at] is :unmet(_, _)) == can_go_wrong(exhibition, need)
  } by {
    a_problem_is_what_can_go_wrong(exhibition, need, judged[at])
  }

  prove every need: Need {
    if can_go_wrong(exhibition, need) { is_in_reach(exhibition, need.panel) }
  }

  prove needs.count(need => can_go_wrong(exhibition, need)) == story.unmet_count(exhibition)
  prove unmet_rows(judged) == needs.count(need => can_go_wrong(exhibition, need))
}

proof fn a_problem_is_what_can_go_wrong(exhibition: Exhibition, need: Need, verdict: Finding) {
  require covers(verdict, need) and is_right(exhibition, verdict)
  claim (verdict is :unmet(_, _)) == can_go_wrong(exhibition, need)
}
