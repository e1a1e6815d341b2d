// Where the student stands: the screen, the way back from it, and what's selected.
import ./descent { Descent }
import ./machine { Page, Pid }
import ./stack { Stack }

pub type Screen =
  | overview
  | tables(Descent)
  | page(page: Page, row: Size)
  | mappings(pid: Pid, row: Size)

// The overview's two lists. Each one's control on the screen has its name.
pub type Pane = processes | pages

// Undo returns to all of this, so what it should leave alone belongs in `App` instead.
pub data Position {
  screen: Screen = :overview,
  trail: Stack<Screen> = Stack(),  // the screens that led to this one
  pane: Pane = :processes,         // the one that has the focus, or last had it
  process_row: Size = 0,
  page_cursor: Page = 0,
}

pub fn Position.open(edit self, take screen: Screen) { @trail.push(replace(edit @screen, screen)) }

pub fn Position.go_back(edit self) {
  if @trail.pop() is some(earlier) { @screen = earlier }
}

pub fn Position.go_to_overview(edit self) {
  @trail = Stack()
  @screen = :overview
}
