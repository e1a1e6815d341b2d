// Draws an address's bits, grouped above by the level that they index, and below by hex digit.
//
//     level 1  level 2
//     23-21    20-18
//     101      1··
//     └──────b─┘
part of view

const ruler_margin = 8
const title_width = 7

// A level keeps its color everywhere, which ties the bits to the table that they choose in.
const level_colors: [Color; 4] = [:cyan, :magenta, :yellow, :blue]

fn level_style(level: Size) -> Style { Style { color: level_colors[level], bold: true } }

data Field { title: Text, low_bit: Size, end_bit: Size, style: Style }

fn address_fields(shape: Shape) -> List<Field> {
  var fields = List.filled_by(shape.depth(), level => Field {
    title: words.level_name(level),
    low_bit: shape.low_bit(level),
    end_bit: shape.end_bit(level),
    style: level_style(level),
  })

  fields.push(Field { title: "offset", low_bit: 0, end_bit: shape.offset_bits, style: strong })
  fields
}

fn draw_ruler(edit frame: Frame, shape: Shape, prefix: Prefix) {
  for row, caption in ["", "bits", "binary", "hex"] { frame.put(0, row, caption, faint) }

  var bit_columns = List.filled(shape.address_bits(), 0), left = ruler_margin
  for field in address_fields(shape) {
    frame.put(left, 0, field.title, field.style)
    frame.put(left, 1, words.bit_range(field.low_bit, field.end_bit), faint)
    for position in field.low_bit..field.end_bit {
      column = left + field.end_bit - 1 - position
      bit_columns[position] = column
      if prefix.bit(position) is some(bit) {
        frame.put(column, 2, "{bit}", field.style)
      } else {
        frame.put(column, 2, "·", Style { color: field.style.color })
      }
    }

    left += max(field.end_bit - field.low_bit, title_width) + 2
  }

  for digit, columns in bit_columns.chunks(4).list() {
    draw_bracket(edit frame, columns[columns.size - 1], columns[0], prefix.hex_digit(digit))
  }
}

fn draw_bracket(edit frame: Frame, first: Int, last: Int, digit: Str) {
  if last - first >= 2 {
    frame.put(first, 3, "└{"─".repeat(last - first - 1)}┘", faint)
  }

  frame.put((first + last) / 2, 3, digit, strong)
}
