// What the student is looking at, and what they can do. This module knows nothing about drawing.
import ./machine { Machine, Page, Pid }

pub data App {
  // The state is copied for every key, so the machine is shared and not held directly.
  machine: Frozen<Machine>,
  source: Text,  // where the machine came from, such as "seed 7"
  process_row: Size = 0,
  page_cursor: Page = 0,
}

pub fn App.new(take machine: Machine, source: Str) -> App {
  App { machine: Frozen.of(machine), source }
}

pub fn App.selected_pid(self) -> Pid? {
  if @process_row < @machine.names.size { @machine.names.key_at(@process_row) } else { none }
}
