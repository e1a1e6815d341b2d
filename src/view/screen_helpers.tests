// Drives the real view with no terminal, for the tests of each screen.
import extra/term_ui as ui
import ../app { App }
import ../invent
import ../machine { Machine }
import ../snapshot
import ./view

pub const up = "\x1b[A"
pub const down = "\x1b[B"
pub const right = "\x1b[C"
pub const left = "\x1b[D"

// What a terminal sends when this text is pasted.
pub fn paste(text: Str) -> Text { "\x1b[200~{text}\x1b[201~" }

// What a terminal sends for a button that's pressed somewhere in its first 80 by 24 cells.
pub fn mouse_report(button: Int, column: Int, row: Int) -> Text {
  "\x1b[<{button};{column % 80 + 1};{row % 24 + 1}M"
}

// A count of columns or rows, or a place among them, for a test to draw.
pub type Extent = Int where 0 <= it <= 130

const fork_example_bytes: [u8] = embed "../../examples/fork.txt"

// The snapshot that's loaded unless a test gives another.
pub const fork_example = fork_example_bytes.utf8_lossy()

pub data Student { app: App, session: ui.Session }

pub fn Student.new(take machine: Machine, size: (Int, Int) = (80, 24)) -> Student {
  Student { app: App.new(machine, "snapshot"), session: ui.Session.new(size) }
}

pub fn Student.load(text: Str = fork_example, size: (Int, Int) = (80, 24)) -> Student {
  Student.new(snapshot.parse(text), size)
}

// On the overview of seed 7's machine, with its server selected, which writes to the shared buffer.
pub fn Student.at_server() -> Student {
  var student = Student.new(invent.from_seed(7))
  rows = list_rows(student.press(""))
  server = rows.find_where(row => row.starts_with("12 server")) else panic("it's running")
  _ = student.press(down.repeat(server))
  student
}

// Returns the screen after these keys.
pub fn Student.press(edit self, keys: Str) -> Text {
  @session.send_keys(keys, uses_alt: false)
  @session.render((edit provider) => with ui.View = edit provider { view.show(edit @app) }).text()
}

pub fn one_line(screen: Str) -> Text { screen.words().list().join(" ") }

// The text on the screen after these keys, with one space between words, however they were wrapped.
pub fn after(keys: Str, loading: Str = fork_example) -> Text {
  one_line(Student.load(loading).press(keys))
}

// The words in the dialog that asks about an ending or a fork, without its keys or what's behind
// it.
pub fn dialog_text(screen: Str) -> Text {
  lines = screen.lines()
  verb = if screen.contains("╭ Fork ") { "Fork" } else { "End" }
  top = lines.find_where(line => line.contains("╭ {verb} ")) else panic("no dialog is open")
  keys = lines.find_where(line => line.contains("enter {verb.lower_ascii()} it"))
    else panic("the dialog is cut off")
  first = lines[top].cut_text("╭ {verb} ").0.char_count() + 1
  inside = lines[top + 1..keys].map(line => {
    line.char_list()[first..].map(char => "{char}").join("").cut_text("│").0 + " "
  })

  one_line(inside.join(""))
}

// What the question about a fork should say. The last two are left out where it should say nothing
// of protection.
pub data ForkQuestion {
  child: Int,
  tables: Int,
  turned: Int,
  in_place: Int,
  others: Int,
  needed: Int,
  free: Int,
  warns: Bool,
  protected: Int? = none,
  needed_lifted: Int? = none,
}

// As `dialog_text` would read it.
pub fn ForkQuestion.text(self) -> Text {
  protected = @protected.map(count => "{counted(count, "entry is", "entries are")} protected. ")
  lifted = @needed_lifted.map(count => ", or {count} with its protection lifted")
  "The child would be pid {@child}. "
    + "It gets a copy of {counted(@tables, "table", "tables")}, but of no page. "
    + "{counted(@turned, "entry turns", "entries turn")} copy-on-write. "
    + "{counted(@in_place, "entry stays", "entries stay")} shared for writing. "
    + (protected else "")
    + "{counted(@others, "other entry doesn't", "other entries don't")} change. "
    + "To write to all its copy-on-write entries, "
    + "the child would need {counted(@needed, "page", "pages")}{lifted else ""}. "
    + "{counted(@free, "page is", "pages are")} free."
    + if @warns { " Too few pages are free, so some writes would fault." } else { "" }
}

fn counted(count: Int, one: Str, many: Str) -> Text {
  "{count} {if count == 1 { one } else { many }}"
}

// The rows of the list at the left of the screen, below its titles.
pub fn list_rows(screen: Str) -> List<Text> {
  boxed = screen.lines().filter(line => line.starts_with("│"))
  rows = boxed[1..].map(line => one_line(line.trim_prefix("│").cut_text("│").0))
  rows.filter(row => not row.is_empty())
}

// The rows of each table on the screen, by the level in its title, from left to right.
pub fn drawn_tables(screen: Str) -> Map<Int, List<Text>> {
  lines = screen.lines().map(line => line.pad_end(200).char_list())
  top = lines.find_where(line => line.has('╮')) else panic("no table is drawn")
  var tables = Map<Int, List<Text>>()
  for first, corner in lines[top] {
    if corner != '╭' or lines[top][first + 1] != ' ' { continue }
    last = first + (lines[top][first..].find('╮') else panic("a table is cut off"))
    level = lines[top][first + "_ level ".size].to_digit(10) else panic("a table has no title")
    rows = lines[top + 1..].filter(line => line[first] == '│')
    tables[level - 1] = rows.map(row => row[first + 1..last].map(char => "{char}").join(""))
  }

  tables
}
