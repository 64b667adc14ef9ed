// Lists the report's findings, and shows the selected one on the plan.
import extra/term_ui as ui
import extra/tui { Style }
import ./app { App }
import ./exhibition { Exhibition }
import ./map_view { Highlight, Scene }
import ./report { Finding }
import ./wording { good, muted, risk_name, risk_style }

// Picks out the needy panel, and in green the ones that introduce its idea.
pub fn scene(app: App) -> Scene {
  finding = app.selected_finding() else return Scene { focus: app.position() }
  needy = app.exhibition().panels[finding.need.panel]
  var highlights: List<Highlight> = [
    Highlight { panel: needy, color: risk_style(finding.need.risk).color },
  ]
  for panel in app.exhibition().panels {
    if panel.introduces.has(finding.need.idea) {
      highlights.push(Highlight { panel, color: good.color })
    }
  }

  walk = finding.walk() else return Scene { focus: needy.mount.cell, highlights }
  Scene { focus: walk[walk.size - 1], walk: copy walk, highlights }
}

pub fn caption(app: App) {
  finding = app.selected_finding() else return
  ui.panel(verdict_name(finding).0, height: :fill, () => {
    ui.text(explanation(app.exhibition(), finding))
    if finding.walk() is some(walk) {
      ui.text(app.exhibition().rooms.along(walk).join(" › "), style: wording.heading)
    }
  })
}

pub fn sidebar(edit app: App) {
  ui.panel("Every route, checked", height: :fill, () => {
    findings = app.report.findings
    if app.report.problem_count() == 0 { ui.text("The story holds in any order.\n", style: good) }
    app.selected = ui.list("findings", findings.size, app.selected, index => {
      finding = findings[index]
      (name, style) = verdict_name(finding)
      wording.item("•", "{name}: {wording.need(app.exhibition(), finding.need)}", style)
    })
  })
}

fn verdict_name(finding: Finding) -> (Text, Style) {
  match finding.verdict {
    :problem(_) => (risk_name(finding.need.risk), risk_style(finding.need.risk))
    :unavoidable => ("Safe", good)
    :given_away_first => ("Already spoiled", muted)
    :out_of_reach => ("Out of reach", muted)
  }
}

fn explanation(exhibition: Exhibition, finding: Finding) -> Text {
  need = wording.need(exhibition, finding.need)
  introducers = exhibition.panels.filter(panel => panel.introduces.has(finding.need.idea))
  marks = introducers.map(panel => "{panel.mark}").join(" or ")
  match finding.verdict {
    :problem(walk) if introducers.is_empty() => {
      "{need}, which no panel introduces. He gets there in {steps(walk.size - 1)}."
    }
    :problem(walk) =>
      "{need}. He gets there in {steps(walk.size - 1)}, without first reading {marks}."
    :unavoidable =>
      "{need}, and its introduction is unavoidable: every route there passes {marks} first."
    :given_away_first => {
      "{need}. He can get there without an introduction, but only after another panel gives it away."
    }
    :out_of_reach => "{need}, but no route comes within reading range of it."
  }
}

fn steps(count: Int) -> Text { count.with_noun("step", "steps") }
