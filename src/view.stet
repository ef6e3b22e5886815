// Draws the old terminal in the window: its form, then the host's message, then a status line.
import codec
import extra/tui { Frame, Style }
import ./charset
import ./form { Form, Look }
import ./station { Loss, Notice, Station, Stop }

const lines_below_form = 2
const help = "Tab: next field | Enter: Send"
const stop_help = "Esc: back | Ctrl-Y: go on"
const hang_up_help = "Ctrl-Q: hang up"

const field_style = Style { color: :cyan, underline: true }
const focused_style = Style { color: :white, background: :blue, underline: true, bold: true }
const red_style = Style { color: :red, underline: true }
const focused_red_style = Style { color: :red, reverse: true, underline: true, bold: true }

// `size` is the window's columns and rows. If the form doesn't fit, it's shifted to keep the cursor
// in sight. `warning` is what another Ctrl-Q would lose.
pub fn draw(station: Station, size: (Size, Size), warning: Loss? = none) -> Frame {
  claim never panics

  (columns, rows) = size
  form_rows = min(station.form.rows, max(rows - lines_below_form, 0))
  cursor = cursor_of(station.form)
  (left, top) = if cursor is some((column, row)) {
    (max(column + 1 - columns, 0), max(row + 1 - form_rows, 0))
  } else {
    (0, 0)
  }

  var frame = Frame.new(size)
  frame.put_frame(0, 0, draw_form(station, (columns, form_rows), left, top))
  frame.put(0, form_rows, charset.to_text(station.message), Style { color: :yellow, bold: true })

  is_cut_off = columns < station.form.columns or form_rows < station.form.rows
  status = status_line(station, is_cut_off, warning).pad_end(columns)
  frame.put(0, form_rows + 1, status, Style { reverse: true })

  if is_ready(station) or station.keyboard is :stopped(_) {
    frame.cursor = cursor.map(((column, row)) => (column - left, row - top))
  }

  frame
}

// Returns the form and the message as plain lines, without the blank ones at the end.
pub fn plain_text(station: Station) -> Text {
  form = station.form
  rows = draw_form(station, (form.columns, form.rows), 0, 0).text()
  text = rows.lines().map(line => line.trim_end()).join("\n")
  "{text.trim_end()}\n{charset.to_text(station.message)}".trim_end()
}

// Returns the cursor's column and row. After a field's last cell has been typed, it's shown just
// past the field, unless that's off the screen.
fn cursor_of(form: Form) -> (Int, Int)? {
  field = form.fields[try form.focused()]
  (min(field.place.column + field.caret, form.columns - 1), field.place.row)
}

fn draw_form(station: Station, size: (Size, Size), left: Size, top: Size) -> Frame {
  form = station.form
  var frame = Frame.new(size)
  for row, cells in form.protected {
    for column, cell in cells {
      frame.put(column - left, row - top, "{Char(cell.glyph)}", style_of(cell.look))
    }
  }

  focused = form.focused()
  for index, field in form.fields {
    is_red = if station.keyboard is :stopped(_) { field.is_suspect() } else { field.is_marked }
    style = style_of_field(focused == index, is_red)
    for offset, glyph in field.cells {
      frame.put(field.place.column + offset - left, field.place.row - top, "{Char(glyph)}", style)
    }
  }

  frame
}

table style_of_field(is_focused: Bool, is_red: Bool) -> Style {
  false | false => field_style
  true  | false => focused_style
  false | true  => red_style
  true  | true  => focused_red_style
}

table style_of(look: Look) -> Style {
  :normal  => Style {}
  :bright  => Style { bold: true }
  :reverse => Style { reverse: true }
}

// An opening keyboard is shown as ready, since it will be open for any key that's pressed once the
// window has this frame.
fn is_ready(station: Station) -> Bool { station.keyboard is :open | :opening(_) }

fn status_line(station: Station, is_cut_off: Bool, warning: Loss?) -> Text {
  // The longest reason fills 80 columns, so there's no room for the modes or the count.
  if station.keyboard is :stopped(stop) {
    if warning is some(loss) { return " STOPPED | {warn_of(loss)}" }
    return " STOPPED | {reason_for(stop)} | {stop_help} | {hang_up_help}"
  }

  form = station.form
  var parts: List<Text> = [if is_ready(station) { "READY" } else { "LOCKED" }]
  if station.is_inserting { parts.push("INS") }
  if form.focused() is some(index) and form.fields[index].kind is :numeric { parts.push("NUM") }

  changed = form.fields.count(field => field.is_changed())
  if changed > 0 { parts.push("{changed} changed") }

  if warning is some(loss) {
    parts.push(warn_of(loss))
  } else {
    parts.push(
      if station.notice is some(notice) {
        explain(notice)
      } else if is_cut_off {
        "Enlarge the window to {form.columns}x{form.rows + lines_below_form}"
      } else {
        help
      }
    )

    // This stays beside a notice, since it's the only way out when the host has stopped answering.
    parts.push(hang_up_help)
  }

  " {parts.join(" | ")}"
}

table reason_for(stop: Stop) -> Str {
  :send(:refused_typing) => "Some typing was refused"
  :send(:not_a_number)   => "Not a number"
  :function(_)           => "Changes will be lost"
}

fn warn_of(loss: Loss) -> Text { "{describe(loss)}. Ctrl-Q again to hang up" }

table describe(loss: Loss) -> Str {
  :unanswered_page => "Not answered yet"
  :unsent_changes  => "Not sent"
}

fn explain(notice: Notice) -> Text {
  match notice {
    :refused(:no_field) => "This form has no fields"
    :refused(:in_field(:no_room)) => "That doesn't fit in this field"
    :refused(:in_field(:not_numeric)) => "This field takes only numbers"
    :missing_key => "This terminal has no such key or character"
    :unfinished_paste => "That paste never ended"
    :nothing_to_repeat => "Nothing to repeat"
    :dropped_keys => "Keys pressed while locked were dropped"
    :mistake(:off_screen) => "The host drew off the screen"
    :mistake(:field_too_wide) => "The host made a field too wide for its row"
    :mistake(:cursor_on_label) => "The host put the cursor outside any field"
    :unknown_code(bytes) => "The host sent an unknown code: {codec.hex(bytes)}"
  }
}
