// What every screen has in common. Each screen, with its keys, is a part of this module.
part dialogs, help, level_boxes, mappings_screen, overview_screen, page_screen, ruler, tables_screen

import extra/term_ui as ui
import extra/tui { Color, Frame, Run, Style }
import ../app { App, Dialog }
import ../descent { Descent }
import ../machine { Access, Entry, Machine, Operation, Outcome, Page, Pid, Place, Users, page_text }
import ../position { Pane }
import ../prefix { Prefix }
import ../shape { Shape }
import ../words

const strong = Style { bold: true }
const faint = Style { dim: true }
const success = Style { color: :green, bold: true }
const caution = Style { color: :yellow, bold: true }
const alarm = Style { color: :red, bold: true }

table outcome_style(outcome: Outcome) -> Style {
  :succeeds => success
  :copies   => caution
  :faults   => alarm
}

// This runs again after every key, so the state changes only inside a handler.
pub fn show(edit app: App) {
  // This sees every key and paste, and then lets it go on to its handler.
  ui.intercept_keys(_ => {
    app.begin_key_or_paste()
    false
  })

  title_bar(app)
  match copy app.position.screen {
    :overview => overview_screen(edit app)
    :tables(descent) => tables_screen(edit app, descent)
    :page(page, row) => page_screen(edit app, page, row)
    :mappings(pid, row) => mappings_screen(edit app, pid, row)
  }

  if ui.is_pressed(:escape) { app.go_back() }
  if ui.is_pressed(:char('m')) { app.go_to_overview() }
  if ui.is_pressed(:char('?')) { app.open_help() }
  if ui.is_pressed(:char('u')) {
    app.undo()
    ui.focus(app.position.pane.name)
  }

  if ui.is_pressed(:char('q')) { ui.quit() }
  if app.notice.is_empty() { key_line(app) } else { ui.label(" {app.notice}", style: caution) }
  if app.dialog is some(dialog) { show_dialog(edit app, dialog) }
}

fn title_bar(app: App) {
  ui.row(gap: 2, padding: (1, 0), () => {
    ui.label("Down the Page Tables", style: strong)
    ui.label(app.source, style: faint, align: :right, width: :fill)
  })
}

// The keys for the entry that's selected, on any screen that has one.
fn entry_keys(edit app: App, place: Place) {
  if ui.is_pressed(:char('w')) { app.write(place) }
  if ui.is_pressed(:char('p')) { app.switch_protection(place) }
}

// Says what a read and a write through this entry would do, and why.
fn verdict_lines(machine: Machine, place: Place) {
  for operation in Operation.all { verdict_line(machine, place, operation) }
}

fn verdict_line(machine: Machine, place: Place, operation: Operation) {
  verdict = machine.verdict(place, operation)
  ui.styled_text([
    Run { text: "A {operation.name} " },
    Run { text: words.outcome(verdict.outcome), style: outcome_style(verdict.outcome) },
    Run { text: ": {words.reason(verdict)}" },
  ])
}

// The same in one word, for a list.
fn outcome_label(machine: Machine, place: Place, operation: Operation) {
  outcome = machine.verdict(place, operation).outcome
  ui.label(outcome.name, style: outcome_style(outcome))
}
