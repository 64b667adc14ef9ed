// story PLAN
//
// Walks through a planned exhibition as a visitor.
import cli
import io
import screen_io { ScreenIo }
import system
import terminal
import extra/term_ui as ui
import ./app { App }
import ./document { Document }
import ./file_view { FileView }
import ./plan_file { PlanError }
import ./view

// Walks through the exhibition in PLAN, and finds the routes that tell its story out of order.
data Options { plan: cli.File }

Options is cli.Cli { plan as "PLAN" }

type State { app: App, document: Document, file_view: FileView = FileView.new() }

// The only way to change a file is a save that she asked for.
claim never uses files except [files.read, Document.write]
claim never uses Document.write except [FileView.show]

// There's no way to quit or to edit that goes around the claims about their keys.
claim never uses ui.quit except [FileView.show]
claim never uses App.put_down except [view.arranging_keys]
claim never uses App.cycle_door except [view.arranging_keys]
claim never uses App.take_cure except [view.cure_keys]
claim never uses App.undo except [view.undo_key]
claim never uses App.reload except [State.show]
claim never uses Document.read except [FileView.reload]
claim never uses FileView.reload except [State.show]

// How long the program has to finish after a signal such as SIGTERM.
const time_to_stop = 5s

fn State.show(edit self) {
  // The file is only read again when she asks, and never behind the window that t opens.
  claim before Document.read(_) { last FileView.show returned true }
  claim before App.reload(app, _) { not app.is_reading }

  // The plan is only replaced by one that has just been read, and always is by that.
  claim before App.reload(_, latest) {
    last FileView.reload returned offered and offered is some(plan) and identical(plan, latest)
  }

  claim every FileView.reload(_, _) returned offered {
    if offered is some(latest) { identical(@app.report.exhibition, latest) }
  }

  view.show(edit @app, is_paused: @file_view.has_reload_dialog())
  reloads = @file_view.show(edit @document, @app.exhibition())
  if reloads and not @app.is_reading and @file_view.reload(edit @document) is some(latest) {
    @app.reload(latest)
  }
}

// Takes over the terminal, runs the view until it ends, and then puts the terminal back.
fn run_on_screen(edit state: State) -> ui.Ending {
  options = ui.Options { uses_mouse: false, uses_alt: false }
  (ending, received) = terminal.full_screen(time_to_stop, screen => with ScreenIo = screen.io() {
    ui.run(edit state, options, (edit draft, edit provider) => with ui.View = edit provider {
      draft.show()
    })
  })

  // If a signal stopped the program, it exits by that signal once main has returned.
  if received is some(signal) { Signals.exit_with_signal(signal) }
  ending
}

fn describe(file: cli.File, error: PlanError) -> LogLine {
  place = if error.line is some(line) { "{file.text()}:{line}" } else { "{file.text()}" }
  system.unquoted_line("{place}: {error.message}")
}

fn main() -> u8 {
  options = cli.read<Options>("story") catch e { return cli.report(e) }
  source = io.read_text(options.plan.path()) catch e { return io.report(1, "story: {e}") }
  exhibition = plan_file.parse(source) catch e {
    return io.report(1, "story: {describe(options.plan, e)}")
  }

  var state = State {
    app: App.new(exhibition),
    document: Document.new(options.plan.path(), source, exhibition),
  }

  ending = run_on_screen(edit state) catch e {
    return io.report(1, "story: can't use the terminal: {e}")
  }

  match ending {
    :quit => 0
    :interrupted => 130  // as a shell reports Ctrl-C
  }
}
