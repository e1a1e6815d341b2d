// Draws a table for each level, side by side, with a line from each chosen entry to the next table.
part of view

const link_width = 2
const widest_box = 34

table access_mark(access: Access) -> Str {
  :read_only     => "r-"
  :writable      => "rw"
  :shared_write  => "rws"
  :copy_on_write => "cow"
  :no_access     => "--"
}

// What the bits that have been typed make of an entry.
table Standing | mark: Str {
  ruled_out    | " "
  possible     | "·"
  under_cursor | "›"
  chosen       | "▶"
  failed       | "✗"
}

fn draw_levels(edit frame: Frame, machine: Machine, descent: Descent) {
  depth = machine.shape.depth()
  reached = descent.level(machine)

  // If they don't all fit, the tables slide left to keep the lowest one that's reached in view.
  shown = (frame.columns / (narrowest_box(machine) + link_width)).clamp(1, depth)
  first_shown = max(reached + 1 - shown, 0)
  width = min((frame.columns + link_width) / shown - link_width, widest_box)
  if width < 4 or frame.rows < 3 { return }

  for level in first_shown..first_shown + shown {
    left = (level - first_shown) * (width + link_width)
    height = min(machine.shape.table_size(level) + 2, frame.rows)
    var box = Frame.new((width, height))
    if level > reached {
      box.put(2, 1, "not reached", faint)
      draw_border(edit box, words.level_name(level), faint)
      frame.put_frame(left, 0, box)
    } else {
      row = draw_table(edit box, machine, descent, level)
      frame.put_frame(left, 0, box)
      if level < reached {
        draw_link(edit frame, left + width - 1, row, level_style(level))
      }
    }
  }
}

// The room for a mark, an index, a page, its access and the border.
fn narrowest_box(machine: Machine) -> Size {
  machine.shape.widest_index() + page_text(machine.page_count - 1).size + 9
}

// Returns the row of the entry that's chosen, or under the cursor.
fn draw_table(edit box: Frame, machine: Machine, descent: Descent, level: Size) -> Int {
  size = machine.shape.table_size(level)
  rows = box.rows - 2
  focus = descent.index_at(level)
  top = (focus - rows / 2).clamp(0, size - rows)

  for index in top..top + rows {
    standing = standing_of(machine, descent, level, index)
    entry = machine.entry(descent.place_in(level, index))
    name = words.entry_name(machine.shape, level, index)
    line = "{standing.mark} {name} {entry_text(entry)}"
    labeled = if entry is :page(mapping) { "{line} {mapping.label}" } else { line }
    text = if tui.display_width(labeled) <= box.columns - 2 { labeled } else { line }
    style = entry_style(standing, level, is_empty: entry is :empty)
    box.put(1, 1 + index - top, text + " ".repeat(box.columns), style)
  }

  style = Style { color: level_colors[level] }
  draw_border(edit box, words.level_name(level), style)
  if top > 0 { box.put(box.columns - 3, 0, "↑", style) }
  if top + rows < size { box.put(box.columns - 3, box.rows - 1, "↓", style) }
  1 + focus - top
}

fn standing_of(machine: Machine, descent: Descent, level: Size, index: Size) -> Standing {
  (first, last) = descent.prefix.candidates(level)
  if index < first or index > last { return :ruled_out }
  if first < last {
    return if index == descent.cursor { :under_cursor } else { :possible }
  }

  if descent.lookup(machine) == :stopped(level) { :failed } else { :chosen }
}

fn entry_text(entry: Entry) -> Text {
  match entry {
    :empty => "-"
    :table => "table"
    :page(mapping) => "{page_text(mapping.page)} {access_mark(mapping.current_access()).pad_end(3)}"
  }
}

fn entry_style(standing: Standing, level: Size, is_empty: Bool) -> Style {
  match standing {
    :ruled_out => faint
    :possible => Style { color: level_colors[level], bold: not is_empty }
    :under_cursor => Style { reverse: true }
    :chosen => Style { ..level_style(level), reverse: true }
    :failed => Style { ..alarm, reverse: true }
  }
}

fn draw_border(edit box: Frame, title: Str, style: Style) {
  line = "─".repeat(box.columns - 2)
  box.put(0, 0, "╭{line}╮", style)
  box.put(1, 0, " {title} ", style)
  for row in 1..box.rows - 1 {
    box.put(0, row, "│", style)
    box.put(box.columns - 1, row, "│", style)
  }

  box.put(0, box.rows - 1, "╰{line}╯", style)
}

// Runs from the border beside the chosen entry up to the next table's corner.
fn draw_link(edit frame: Frame, border: Int, row: Int, style: Style) {
  frame.put(border, row, "├╯", style)
  for above in 1..row { frame.put(border + 1, above, "│", style) }
  frame.put(border + 1, 0, "╭▶", style)
}
