// The line of keys at the bottom of each screen, and the dialog that lists them all.
part of view

const key_guide: List<(Text, Text)> = [
  ("0-9 a-f", "type an address, from its first digit"),
  ("tab", "switch between hex and binary, or processes and pages"),
  ("backspace", "erase a digit"),
  ("x", "start the address again"),
  ("↑ ↓", "move among the entries that are still possible"),
  ("n", "move to the next entry that's in use"),
  ("→ enter", "go down a level, and from the last one to the page"),
  ("←", "go up a level"),
  ("l", "list the process's mappings"),
  ("w", "write to the page"),
  ("p", "protect the entry from writes, or lift its protection"),
  ("+", "fork the selected process, or the one that's listed"),
  ("k", "end the selected process"),
  ("u", "undo a write, a change of protection, a fork or a process's end"),
  ("esc", "go back a screen"),
  ("m", "go back to the whole machine"),
  ("q", "quit"),
]

// The keys that are most useful now. They have to fit in 80 columns, beside help and quit.
fn key_hints(app: App) -> List<(Text, Text)> {
  match app.position.screen {
    :overview if app.position.pane is :pages => [
      ("arrows", "move"),
      ("enter", "open"),
      ("tab", "processes"),
    ]
    :overview => [
      ("↑↓", "move"),
      ("enter", "tables"),
      ("l", "list"),
      ("+", "fork"),
      ("k", "end"),
      ("tab", "pages"),
    ]
    :tables(descent) if descent.lookup(app.machine) is :page(_) => [
      ("enter", "page"),
      ("w", "write"),
      ("p", "protect"),
      ("←", "up"),
      ("x", "clear"),
      ("l", "list"),
      ("esc", "back"),
    ]
    :tables(_) => [
      (if app.radix is :hex { "0-f" } else { "0 1" }, "type"),
      ("arrows", "choose"),
      ("tab", if app.radix is :hex { "binary" } else { "hex" }),
      ("x", "clear"),
      ("l", "list"),
      ("esc", "back"),
    ]
    :page(_, _) => [
      ("↑↓", "move"),
      ("enter", "its tables"),
      ("w", "write"),
      ("p", "protect"),
      ("esc", "back"),
    ]
    :mappings(_, _) => [
      ("↑↓", "move"),
      ("enter", "tables"),
      ("w", "write"),
      ("p", "protect"),
      ("+", "fork"),
      ("esc", "back"),
    ]
  }
}

fn key_line(app: App) {
  var runs = List<Run>()
  for (key, action) in key_hints(app) + [("?", "help"), ("q", "quit")] {
    runs.push(Run { text: " {key}", style: strong })
    runs.push(Run { text: " {action} ", style: faint })
  }

  ui.styled_text(runs, wraps: false)
}

fn help_dialog(edit app: App) {
  // At this width the legend takes two lines, and the whole dialog fits in 24.
  ui.dialog("help", "Keys", width: :fixed(78), gap: 1, () => {
    ui.column(() => {
      for (key, action) in key_guide {
        ui.styled_text([Run { text: key.pad_end(11), style: strong }, Run { text: action }])
      }
    })

    ui.text(words.table_legend)
    if ui.is_pressed(:char('?')) { app.close_dialog() }
    dialog_keys(edit app, "close")
  })
}
