// The first screen: the processes beside a map of physical memory.
part of view

const process_columns = [
  ui.TableColumn { title: "Pid", width: :fit, align: :right },
  ui.TableColumn { title: "Process" },
  ui.TableColumn { title: "Pages", width: :fixed(5), align: :right },
  ui.TableColumn { title: "Shared", width: :fixed(6), align: :right },
  ui.TableColumn { title: "Own", width: :fixed(5), align: :right },
]

// What a physical page is to the selected process. Each has a mark, so that color isn't needed.
table Tile           | mark: Str | word: Str | style: Style {
  own                | "■"       | "own"     | Style { color: :green, bold: true }
  with_other_process | "◆"       | "shared"  | Style { color: :yellow, bold: true }
  others             | "□"       | "others"  | Style {}
  free               | "·"       | "free"    | Style { dim: true }
}

table tile_for(users: Users, is_mapped_by_selected: Bool) -> Tile {
  :nobody  | _     => :free
  _        | false => :others
  :only(_) | true  => :own
  :several | true  => :with_other_process
}

fn overview_screen(edit app: App) {
  ui.autofocus(app.position.pane.name)

  // After an undo the focus is a pass behind, so the pane only follows it once it has moved.
  focused = Pane.all.first_where(pane => ui.has_focus(pane.name))
  if ui.has_changed("focus", focused?.name else "") and focused is some(pane) {
    app.select(:pane(pane))
  }

  ui.column(height: :fixed(2), padding: (1, 0), () => ui.text(words.machine_total(app.machine)))
  (left, right) = panel_widths(app.machine)
  ui.row(height: :fill, () => {
    ui.panel("Processes", width: left, padding: (1, 0), () => process_list(edit app))
    ui.panel("Physical pages", width: right, padding: (1, 0), () => memory_map(edit app))
  })

  ui.column(height: :fixed(3), padding: (1, 0), () => {
    if app.position.pane is :pages {
      ui.text(words.page_summary(app.machine, app.position.page_cursor))
    } else if app.selected_pid() is some(pid) {
      ui.text(words.process_summary(app.machine, pid))
    } else {
      ui.text(words.no_process_summary)
    }
  })
}

// Half of 80 columns has room for this many digits of a pid, beside the counts and a scrollbar.
const pid_digits_in_half = 14

// The two panels share the width equally, unless that would cut a pid.
fn panel_widths(machine: Machine) -> (ui.Length, ui.Length) {
  digits = "{machine.names.keys().max() else 0}".size
  extra = max(digits - pid_digits_in_half, 0)
  (:weighted(u16(40 + extra)), :weighted(u16(40 - extra)))
}

fn process_list(edit app: App) {
  machine = app.machine
  selected = ui.table_list(
    "processes",
    process_columns,
    machine.names.size,
    app.position.process_row,
    (row, column) => {
      cell = process_cell(machine, machine.names.key_at(row), column)
      ui.label(cell, align: process_columns[column].align)
    },
  )

  app.select(:process(selected))
  if ui.is_pressed(:enter) { app.open_selected_process() }
  if ui.is_pressed(:right) { ui.focus("pages") }
  if ui.is_pressed(:char('l')) and app.selected_pid() is some(pid) { app.open_mappings(pid) }
  if ui.is_pressed(:char('+')) { app.ask_to_fork(app.selected_pid()) }
  if ui.is_pressed(:char('k')) { app.ask_to_end() }
  address_keys(edit app)
}

fn process_cell(machine: Machine, pid: Pid, column: Size) -> Text {
  match column {
    0 => "{pid}"
    1 => machine.names[pid]
    2 => "{machine.pages_of(pid).size}"
    3 => "{machine.pages_with_other_processes(pid).size}"
    else => "{machine.freed_by(pid).size}"
  }
}

fn memory_map(edit app: App) {
  users = app.machine.users()
  selected = if app.selected_pid() is some(pid) { app.machine.pages_of(pid) } else { Set<Page>() }
  digits = (users.size - 1).hex(2).size

  ui.with_size((width, _) => {
    columns = tiles_across(width, digits + 2)

    // Each tile is followed by a gap, or by the scrollbar.
    exact = ui.Length.fixed(columns * (digits + 2))
    cursor = ui.grid("pages", users.size, app.position.page_cursor, columns, width: exact, page => {
      tile = tile_for(users[page], selected.has(page))
      ui.label("{tile.mark}{page.hex(digits)}", style: tile.style)
    })

    app.select(:page(cursor))
  })

  if ui.is_pressed(:enter) { app.open_page(app.position.page_cursor) }

  legend = Tile.all.map(tile => Run { text: "{tile.mark} {tile.word}  ", style: tile.style })
  ui.styled_text(legend, wraps: false)
}

// A power of two, so that the pages' hex numbers line up in columns.
fn tiles_across(width: Size, tile_width: Size) -> ui.GridColumns {
  [16, 8, 4, 2].first_where(count => count * tile_width <= width) else 1
}
