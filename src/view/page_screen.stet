// The screen for one physical page: everyone who maps it, and what each of them may do with it.
part of view

const mapper_columns = [
  ui.TableColumn { title: "Pid", width: :fit },
  ui.TableColumn { title: "Process" },
  ui.TableColumn { title: "Address", width: :fit },
  ui.TableColumn { title: "Holds" },
  ui.TableColumn { title: "Access", width: :fixed(13) },
  ui.TableColumn { title: "Read", width: :fixed(8) },
  ui.TableColumn { title: "Write", width: :fixed(8) },
]

fn page_screen(edit app: App, page: Page, row: Size) {
  machine = app.machine
  mappers = machine.mappers(page)
  ui.column(padding: (1, 0), () => {
    ui.label(words.page_heading(machine.shape, page), style: strong)
    ui.text(words.page_summary(machine, page))
  })

  ui.panel("Who maps it", height: :fill, padding: (1, 0), () => {
    selected = ui.table_list("mappers", mapper_columns, mappers.size, row, (at, column) => {
      mapper_cell(machine, mappers[at], column)
    })

    app.select(:row(selected))
  })

  ui.column(height: :fixed(5), padding: (1, 0), () => {
    if mappers.get(row) is some(place) {
      way_up(machine, place)
      verdict_lines(machine, place)
      if ui.is_pressed(:enter) { app.open_tables(place) }
      entry_keys(edit app, place)
    }
  })
}

fn mapper_cell(machine: Machine, place: Place, column: Size) {
  mapping = machine.mappings[place]
  match column {
    0 => ui.label("{place.pid}")
    1 => ui.label(machine.names[place.pid])
    2 => ui.label(machine.shape.address_text(machine.shape.address(place.route)))
    3 => ui.label(mapping.label)
    4 => ui.label(mapping.current_access().word)
    5 => outcome_label(machine, place, :read)
    else => outcome_label(machine, place, :write)
  }
}

// The entries that lead to the page, from the last level back up to the process.
fn way_up(machine: Machine, place: Place) {
  var runs: List<Run> = [Run { text: "Back up: " }]
  for level, index in reverse place.route {
    runs.push(Run {
      text: words.entry_name(machine.shape, level, index),
      style: level_style(level),
    })

    runs.push(Run { text: " ← ", style: faint })
  }

  runs.push(Run { text: words.process_title(machine, place.pid) })
  ui.styled_text(runs)
}
