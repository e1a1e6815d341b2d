// The dialog that's open over the screen: the help, or the question before an ending or a fork.
part of view

const question_width = ui.Length.fixed(60)

fn show_dialog(edit app: App, dialog: Dialog) {
  match dialog {
    :ending(pid) => ending_dialog(edit app, pid)
    :fork(parent, child) => fork_dialog(edit app, parent, child)
    :help => help_dialog(edit app)
  }
}

// The keys that every dialog has, and its line of hints. `escape_hint` says what Esc does.
fn dialog_keys(edit app: App, escape_hint: Str) {
  if ui.is_pressed(:escape, help: escape_hint) { app.close_dialog() }
  if ui.is_pressed(:char('q'), help: "quit") { ui.quit() }
  ui.key_help()
}

fn ending_dialog(edit app: App, pid: Pid) {
  title = words.ending_title(app.machine, pid)
  ui.dialog("end", title, width: question_width, gap: 1, () => {
    ui.text(words.ending_frees(app.machine, pid), style: Tile.own.style)
    ui.text(words.ending_keeps(app.machine, pid), style: Tile.with_other_process.style)
    if ui.is_pressed(:enter, help: "end it") { app.end_process(pid) }
    dialog_keys(edit app, "leave it running")
  })
}

fn fork_dialog(edit app: App, parent: Pid, child: Pid) {
  plan = app.machine.plan_fork(parent)
  title = words.fork_title(app.machine, parent)
  ui.dialog("fork", title, width: question_width, gap: 1, () => {
    ui.text(words.fork_copies(child, plan))
    ui.text(words.fork_entry_counts(plan))
    ui.text(words.fork_pages_needed(plan))
    if plan.has_too_few_pages() { ui.text(words.fork_warning, style: alarm) }
    if ui.is_pressed(:enter, help: "fork it") { app.fork(parent, child) }
    dialog_keys(edit app, "cancel")
  })
}
