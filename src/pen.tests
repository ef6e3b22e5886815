import ./helpers { at, picture }

// Draws on a form of two rows by four columns, and returns it with the mistakes.
fn drawn(drawings: [Drawing]) -> (Text, List<Mistake>) {
  var form = Form.new(2, 4), pen = Pen {}
  mistakes = drawings.filter_map(drawing => pen.draw(edit form, drawing))
  (picture(form), mistakes)
}

const a = Drawing.glyph('a')
const b = Drawing.glyph('b')

test drawn {
  [:move(at(0, 3)), a, b]                   => ("   a|b   ", [])
  [:move(at(1, 3)), a, b]                   => ("b   |   a", [])
  [a, a, :carriage_return, b, :new_line, b] => ("ba  |b   ", [])
  [a, :field(:text, 3, 0), b]               => ("ab__|    ", [])
  [a, :field(:text, 3, 0), :clear, b]       => ("b   |    ", [])
  [a, :field(:text, 4, 0)]                  => ("a   |    ", [:field_too_wide])
  [:cursor]                                 => ("    |    ", [:cursor_on_label])
  [:move(at(0, 4)), a, :move(at(1, 0)), b]  => ("    |b   ", [:off_screen])
  [:move(at(2, 0)), :new_line, a]           => ("    |    ", [:off_screen])
}

test "a look lasts until the next one, or until the screen is cleared" {
  var form = Form.new(1, 4), pen = Pen {}
  for drawing in [Drawing.look(:reverse), :clear, a, :look(:bright), a, a, :look(:normal), a] {
    expect pen.draw(edit form, drawing) is none
  }

  expect form.protected[0].map(cell => cell.look) == [:normal, :bright, :bright, :normal]
}
