// What every screen has in common. Each screen, with its keys, is a part of this module.
part overview

import extra/term_ui as ui
import extra/tui { Run, Style }
import ./app { App }
import ./machine { Machine, Page, Pid, Users }
import ./words

const strong = Style { bold: true }
const faint = Style { dim: true }

// This runs again after every key, so the state changes only inside a handler.
pub fn show(edit app: App) {
  title_bar(app)
  overview(edit app)

  if ui.is_pressed(:char('q'), help: "quit") { ui.quit() }
  ui.key_help()
}

fn title_bar(app: App) {
  ui.row(gap: 2, padding: (1, 0), () => {
    ui.label("Down the Page Tables", style: strong)
    ui.label(app.source, style: faint, align: :right, width: :fill)
  })
}
