// Lists the report's findings, and shows the selected one on the plan.
import extra/term_ui as ui
import extra/tui { Style }
import ./app { App }
import ./caption { Caption, Passage }
import ./exhibition { Exhibition }
import ./map_view { Highlight, Scene }
import ./report { Finding }
import ./story { Need }
import ./wording { good, muted, risk_name, risk_style, warning }

pub fn scene(app: App) -> Scene {
  finding = app.selected_finding() else return Scene { focus: app.position() }
  highlights = highlights_for(app.exhibition(), finding)
  walk = finding.walk() else return Scene { focus: highlights[0].panel.mount.cell, highlights }
  Scene { focus: walk[walk.size - 1], walk: copy walk, highlights }
}

// Picks out the panel that the finding is about, and then the ones that introduce its idea.
fn highlights_for(exhibition: Exhibition, finding: Finding) -> List<Highlight> {
  match finding {
    :unmet(need, _) | :given_away_first(need) | :unavoidable(need) => {
      needy = Highlight { panel: exhibition.panels[need.panel], color: risk_style(need.risk).color }
      introducers = story.panels_that(exhibition, :introduce, need.idea)
      [needy]
        + introducers.map(index => Highlight { panel: exhibition.panels[index], color: good.color })
    }
    :out_of_reach(index) => [Highlight { panel: exhibition.panels[index], color: warning.color }]
    :trap(_) => []
  }
}

pub fn caption(app: App) -> Caption? {
  finding = try app.selected_finding()
  var passages: List<Passage> = [Passage { text: explanation(app.exhibition(), finding) }]
  if finding.walk() is some(walk) {
    route = app.exhibition().rooms.along(walk).join(" › ")
    passages.push(Passage { text: route, style: wording.heading })
  }

  Caption { title: label(finding).0, passages }
}

pub fn sidebar(edit app: App) {
  ui.panel("Every route, checked", height: :fill, () => {
    findings = app.report.findings
    if app.report.is_all_clear() { ui.text("The story holds in any order.\n", style: good) }

    app.selected = ui.list(
      "findings",
      findings.size,
      app.selected,
      takes_focus: app.mode is :problems,
      index => {
        (text, style) = row(app.exhibition(), findings[index])
        wording.item("•", text, style)
      },
    )
  })
}

pub fn row(exhibition: Exhibition, finding: Finding) -> (Text, Style) {
  (name, style) = label(finding)
  ("{name}: {subject(exhibition, finding)}", style)
}

fn label(finding: Finding) -> (Text, Style) {
  match finding {
    :unmet(need, _) => (risk_name(need.risk), risk_style(need.risk))
    :trap(_) => (wording.trapped, warning)
    :out_of_reach(_) => ("Out of reach", warning)
    :given_away_first(_) => ("Already spoiled", muted)
    :unavoidable(_) => ("Safe", good)
  }
}

fn subject(exhibition: Exhibition, finding: Finding) -> Text {
  match finding {
    :unmet(need, _) | :given_away_first(need) | :unavoidable(need) => wording.need(exhibition, need)
    :trap(walk) => wording.trap(exhibition, walk)
    :out_of_reach(index) => "panel {exhibition.panels[index].mark}"
  }
}

fn explanation(exhibition: Exhibition, finding: Finding) -> Text {
  about = subject(exhibition, finding)
  match finding {
    :unmet(need, walk) => {
      steps = (walk.size - 1).with_noun("step", "steps")
      marks = introducing_marks(exhibition, need)
      if marks.is_empty() {
        "{about}, which no panel introduces. He gets there in {steps}."
      } else {
        "{about}. He gets there in {steps}, without first reading {marks}."
      }
    }
    :trap(_) => "Once he's in this door, he can't get to any exit or entrance."
    :out_of_reach(_) => "No route comes within reading range of {about}, so nobody ever reads it."
    :given_away_first(_) => {
      "{about}. He can get there with no introduction, but only after another panel gives it away."
    }
    :unavoidable(need) => {
      marks = introducing_marks(exhibition, need)
      "{about}. Its introduction is unavoidable: every route there passes {marks} first."
    }
  }
}

fn introducing_marks(exhibition: Exhibition, need: Need) -> Text {
  introducers = story.panels_that(exhibition, :introduce, need.idea)
  introducers.map(index => "{exhibition.panels[index].mark}").join(" or ")
}
