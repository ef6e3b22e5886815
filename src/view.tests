import ./helpers { glyphs }
import ./model
import ./station { Key }
import ./wire

// Returns a station of 3 rows by 20 columns, once the host has sent these bytes.
fn after(output: [u8]) -> Station {
  var station = Station.new(3, 20), decoder = wire.Decoder.new()
  for command in decoder.push(model.built_in(), output) { station.obey(command) }
  station.confirm(station.turn)
  station
}

// A title, and a numeric field in the bottom right corner.
const count_form = "\x0c\x1bbTutus\x1bn\x1b=\"*Count \x1bN$ 12\x1bM%Hello\x1bU"

fn lines(frame: Frame) -> List<Text> { frame.text().lines().map(line => "{line.trim_end()}") }

test "the form comes first, then the message, then the status" {
  frame = draw(after(count_form), (80, 5))
  status = " READY | NUM | Tab: next field | Enter: Send | Ctrl-Q: hang up"
  expect lines(frame) == ["Tutus", "", "          Count 12", "Hello", status]
  expect frame.cursor == (16, 2)
  expect frame.runs()[0][0].style.bold
  expect frame.runs()[2].any(run => run.text == "12  " and run.style == focused_style)
}

test "the status line counts the changes, and says why a key was refused" {
  var station = after(count_form)
  for key in [Key.toggle_insert, :text(glyphs("7")), :text(glyphs("x"))] { _ = station.press(key) }

  expect lines(draw(station, (80, 5)))[4]
    == " READY | INS | NUM | 1 changed | This field takes only numbers | Ctrl-Q: hang up"
}

test "a locked keyboard says so, and hides the cursor" {
  frame = draw(after("{count_form}\x1bL\x1b["), (80, 5))
  expect lines(frame)[4] == " LOCKED | NUM | The host sent an unknown code: 1b5b | Ctrl-Q: hang up"
  expect frame.cursor is none
}

test "only the field that takes the next key is highlighted, and the cursor is where it'll go" {
  var station = after("\x1bT\" ab\x1bT\" cd\x1bT\" ef\x1bU")
  for key in [Key.move(:next), :change(:right)] { _ = station.press(key) }

  frame = draw(station, (80, 5))
  expect frame.runs()[0].filter(run => run.style == focused_style).map(run => run.text) == ["cd"]
  expect frame.cursor == (3, 0)
}

test "a marked field is red, with or without the cursor, even if it's empty" {
  var station = after("\x1bT\" ab\x1bT\" cd\x1bT\" \x1bU")
  for key in [Key.untypable_text, :move(:previous), :untypable_text] { _ = station.press(key) }

  expect draw(station, (80, 5)).runs()[0].map(run => (run.text, run.style.color, run.style.reverse))
    == [("ab", :red, false), ("cd", :cyan, false), ("  ", :red, true)]
}

test "a stop's reason and hints fit in 80 columns, whatever else there is to say" {
  var station = after(count_form)
  for key in [Key.toggle_insert, :text(glyphs("7")), :untypable_text, :send] {
    _ = station.press(key)
  }

  station.obey(:unknown([2]))
  expect lines(draw(station, (80, 4)))[3]
    == " STOPPED | Some typing was refused | Esc: back | Ctrl-Y: go on | Ctrl-Q: hang up"
}

test "what isn't a number is red during any stop, and only then" {
  var station = after(count_form)
  _ = station.press(:text(glyphs("1-2")))
  expect draw(station, (80, 5)).runs()[2].last()?.style == focused_style

  _ = station.press(each(Key.send, :function([1])))
  expect draw(station, (80, 5)).runs()[2].last()?.style == focused_red_style
}

test "a form is shown as ready before the window has confirmed it" {
  var station = after("{count_form}\r")
  station.obey(:unlock)
  frame = draw(station, (80, 5))
  expect station.keyboard is :opening(_)
  expect lines(frame)[4].starts_with(" READY") and frame.cursor == (16, 2)
}

test "a small window follows the cursor" {
  frame = draw(after(count_form), (8, 3))
  expect lines(frame) == [" Count 1", "Hello", " READY |"] and frame.cursor == (7, 0)
  expect lines(draw(after(count_form), (80, 4)))[3]
    == " READY | NUM | Enlarge the window to 20x5 | Ctrl-Q: hang up"
}

test "whatever the host sends, the window is only drawn on" (
  output: List<u8>,
  columns: u8,
  rows: u8,
) {
  frame = draw(after(concat([count_form, output])), (Int(columns) % 30 + 1, Int(rows) % 8 + 1))
  var display = tui.Display.new(tui.Modes {})
  expect tui.is_drawing_only(display.draw(frame))
}

test "every glyph takes one column" {
  for byte in 0..=255 {
    if charset.Glyph.of(u8(byte)) is some(glyph) {
      expect tui.display_width(charset.to_text([glyph])) == 1
    }
  }
}
