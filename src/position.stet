// Where the student stands: the screen, the way back from it, and what's selected.
import ./descent { Descent }
import ./machine { Page, Pid }
import ./stack { Stack }

pub type Screen =
  | overview
  | tables(Descent)
  | page(page: Page, row: Size)
  | mappings(pid: Pid, row: Size)

// The overview's two lists. Each one's control on the screen has its name.
pub type Pane = processes | pages

// A choice in a list. `row` is in the one list of a page's screen, or of a process's mappings.
pub type Selection = pane(Pane) | process(row: Size) | page(Page) | row(Size)

// Undo returns to all of this, so what it should leave alone belongs in `App` instead.
pub data Position {
  screen: Screen = :overview,
  trail: Stack<Screen> = Stack(),  // the screens that led to this one
  pane: Pane = :processes,         // the one that has the focus, or last had it
  process_row: Size = 0,
  page_cursor: Page = 0,
}

pub fn Position.open(edit self, take screen: Screen) { @trail.push(replace(edit @screen, screen)) }

pub fn Position.go_back(edit self) {
  if @trail.pop() is some(earlier) { @screen = earlier }
}

pub fn Position.go_to_overview(edit self) {
  @trail = Stack()
  @screen = :overview
}

// Returns whether the selection has moved.
pub fn Position.select(edit self, selection: Selection) -> Bool {
  match selection {
    :pane(pane) => replace(edit @pane, pane) != pane
    :process(row) => replace(edit @process_row, row) != row
    :page(page) => replace(edit @page_cursor, page) != page
    :row(row) => match edit @screen {
      :page(_, selected) | :mappings(_, selected) => replace(edit selected, row) != row
      :overview | :tables(_) => false
    }
  }
}
