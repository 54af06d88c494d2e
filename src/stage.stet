// Every screen is drawn on a stage of one size, in the middle of the terminal.
import extra/tui { Frame, Style }

pub const columns = 80
pub const rows = 24

pub const plain = Style {}
pub const muted = Style { dim: true }
pub const strong = Style { bold: true }
pub const warm = Style { color: :yellow, bold: true }
pub const good = Style { color: :green, bold: true }
pub const bad = Style { color: :red, bold: true }

pub fn signed(number: Int) -> Text {
  if number > 0 { "+{number}" } else { "{number}" }
}

pub fn put_centered(edit frame: Frame, column: Int, row: Int, text: Str, style: Style) {
  frame.put(column - tui.display_width(text) / 2, row, text, style)
}

pub fn put_right(edit frame: Frame, row: Int, text: Str, style: Style) {
  frame.put(columns - 1 - tui.display_width(text), row, text, style)
}

// Lists keys and what they do along the last row.
pub fn put_keys(edit frame: Frame, keys: [(Str, Str)]) {
  frame.put(1, rows - 1, "", plain)
  for (key, action) in keys {
    frame.append(key, warm)
    frame.append(" {action}  ", plain)
  }
}
