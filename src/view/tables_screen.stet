// The screen for going down a process's tables: the address, its bits, and where they lead.
part of view

fn tables_screen(edit app: App, descent: Descent) {
  ui.column(height: :fill, padding: (1, 0), () => {
    address_line(app, descent)
    ui.canvas(height: :fixed(5), (edit frame) => {
      draw_ruler(edit frame, app.machine.shape, descent.prefix)
    })

    // The report stays just below the tables, however tall the screen is.
    tallest = (1 << app.machine.shape.widest_index()) + 3
    ui.canvas(
      height: :at_most(tallest),
      (edit frame) => draw_levels(edit frame, app.machine, descent),
    )
    ui.column(height: :fixed(5), () => lookup_report(app.machine, descent))
  })

  tables_keys(edit app)
  if ui.is_pressed(:char('l')) { app.open_mappings(descent.pid) }
  if descent.lookup(app.machine) is :page(_) { entry_keys(edit app, descent.place()) }
}

fn address_line(app: App, descent: Descent) {
  runs: List<Run> = [
    Run { text: "Address " },
    Run { text: descent.prefix.text(), style: strong },
    Run { text: " in {words.process_title(app.machine, descent.pid)}" },
    Run { text: "   type it in {app.radix.name}", style: faint },
  ]
  ui.styled_text(runs, wraps: false)
}

fn lookup_report(machine: Machine, descent: Descent) {
  match descent.lookup(machine) {
    :table => ui.text(words.narrowing(machine, descent))
    :stopped(level) => ui.text(words.failure(machine.shape, descent, level), style: alarm)
    :page(mapping) => {
      ui.text(words.translation(machine.shape, descent.prefix, mapping), style: success)
      verdict_lines(machine, descent.place())
    }
  }
}

fn tables_keys(edit app: App) {
  address_keys(edit app)
  if ui.is_pressed(:backspace) { app.erase_digit() }

  // This also lets an address be typed with its 0x or 0X, since the x clears the 0.
  if ui.is_pressed(:char('x')) or ui.is_pressed(:char('X')) { app.clear_address() }
  if ui.is_pressed(:tab) { app.switch_radix() }

  if ui.is_pressed(:up) { app.move(:previous_entry) }
  if ui.is_pressed(:down) { app.move(:next_entry) }
  if ui.is_pressed(:char('n')) { app.move(:next_used_entry) }
  if ui.is_pressed(:left) { app.move(:up_a_level) }
  if ui.is_pressed(:right) or ui.is_pressed(:enter) { app.move(:down_a_level) }
}

fn address_keys(edit app: App) {
  ui.on_event(event => {
    match event {
      :key(:char(char), :plain) => app.type_digit(char.to_digit(16) else return false)
      :paste(text) => app.paste_address(text)
      else => return false
    }

    true
  })
}
