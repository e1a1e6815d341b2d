// The screen that lists one process's entries, and what a write through each would do.
part of view

const mapping_columns = [
  ui.TableColumn { title: "Address", width: :fit },
  ui.TableColumn { title: "Label" },
  ui.TableColumn { title: "Page", width: :fixed(6) },
  ui.TableColumn { title: "Access", width: :fixed(13) },
  ui.TableColumn { title: "Other entries", width: :fit, align: :right },
  ui.TableColumn { title: "Write", width: :fixed(8) },
]

fn mappings_screen(edit app: App, pid: Pid, row: Size) {
  machine = app.machine
  places = machine.places_of(pid)
  ui.column(padding: (1, 0), () => {
    ui.label(words.mappings_heading(machine, pid, places.size), style: strong)
  })

  ui.panel("Mappings", height: :fill, padding: (1, 0), () => {
    selected = ui.table_list("mappings", mapping_columns, places.size, row, (at, column) => {
      mapping_cell(machine, places[at], column)
    })

    app.select(:row(selected))
  })

  ui.column(height: :fixed(2), padding: (1, 0), () => {
    if places.get(row) is some(place) {
      verdict_line(machine, place, :write)
      if ui.is_pressed(:enter) { app.open_address(place) }
      entry_keys(edit app, place)
    }
  })

  if ui.is_pressed(:char('+')) { app.ask_to_fork(pid) }
}

fn mapping_cell(machine: Machine, place: Place, column: Size) {
  mapping = machine.mappings[place]
  match column {
    0 => ui.label(machine.shape.address_text(machine.shape.address(place.route)))
    1 => ui.label(mapping.label)
    2 => ui.label(page_text(mapping.page))
    3 => ui.label(mapping.current_access().word)
    4 => ui.label("{machine.other_entries(place)}", align: :right)
    else => outcome_label(machine, place, :write)
  }
}
