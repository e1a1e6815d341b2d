// The question that comes before a fork, over the overview or a list of mappings.
part of view

fn fork_dialog(edit app: App, parent: Pid, child: Pid) {
  plan = app.machine.plan_fork(parent)
  ui.dialog(
    "fork",
    "Fork {words.process_title(app.machine, parent)}?",
    width: :fixed(60),
    gap: 1,
    () => {
      ui.text(words.would_copy(child, plan))
      ui.text(words.would_mark(plan))
      ui.text(words.would_need(plan))
      if plan.pages_needed_lifted > plan.pages_free {
        ui.text("Too few pages are free, so some writes would fault.", style: alarm)
      }

      if ui.is_pressed(:enter, help: "fork it") { app.fork(parent, child) }
      if ui.is_pressed(:escape, help: "cancel") { app.to_fork = none }
      if ui.is_pressed(:char('q'), help: "quit") { ui.quit() }
      ui.key_help()
    },
  )
}
