import ./helpers { at, entry, glyphs, picture }

// Has the host draw a label of one letter and a field, and unlock the keyboard.
fn Station.show_form(edit self, label: Glyph) {
  for drawing in [Drawing.clear, :glyph(label), :field(:text, 3, 0)] { @obey(:draw(drawing)) }
  @obey(:unlock)
}

fn ready() -> Station {
  var station = Station.new(1, 5)
  station.show_form('A')
  station.confirm(station.turn)
  station
}

fn Station.type_text(edit self, text: Str) {
  for glyph in glyphs(text) { expect @press(:text([glyph])) is none }
}

test "Send transmits the changes and locks the keyboard, so a second Send is dropped" {
  var station = ready()
  station.type_text("wig")
  expect station.press(:send) == :page([entry(at(0, 1), "wig")])
  expect station.press(:send) is none and station.notice == :dropped_keys
}

test "a function key sends only its code, and the changes wait for the next Send" {
  var station = ready()
  station.type_text("a")
  expect station.press(:function([1])) == :function([1]) and station.keyboard is :locked
  station.obey(:unlock)
  station.confirm(station.turn)
  expect station.press(:send) == :page([entry(at(0, 1), "a")])
}

test "keys that are pressed after Send don't reach the next form, however late they arrive" {
  var station = ready()
  _ = station.press(:send)
  station.type_text("x")
  station.show_form('B')
  station.type_text("y")
  station.confirm(station.turn)
  station.type_text("z")
  expect picture(station.form) == "Bz__ "
}

test "confirming one form doesn't open the keyboard for the next" {
  var station = Station.new(1, 5)
  station.show_form('A')
  shown = station.turn
  station.show_form('B')
  station.confirm(shown)
  station.type_text("x")
  expect picture(station.form) == "B___ "
}

test "a refused key rings the bell, and its notice lasts until the next key" {
  var station = ready()
  station.type_text("wig")
  expect not station.take_bell()
  station.type_text("s")
  expect station.take_bell() and not station.take_bell()
  expect station.notice == :refused(:in_field(:no_room))
  _ = station.press(:change(:home))
  expect station.notice is none
}

test "Insert switches between overwriting and inserting" {
  var station = ready()
  station.type_text("ig")
  for key in [Key.change(:home), :toggle_insert] { _ = station.press(key) }
  station.type_text("w")
  _ = station.press(:toggle_insert)
  station.type_text("a")
  expect picture(station.form) == "Awag "
}

test "a message doesn't lock the keyboard, and lasts until Send or the next form" {
  var station = ready()
  station.obey(:message(glyphs("Saved")))
  expect station.keyboard is :open and station.message == glyphs("Saved")
  if each(true, false) { _ = station.press(:send) } else { station.show_form('B') }
  expect station.message == []
}

test "keys wait out a lock in which the host draws nothing" {
  var station = ready()
  station.obey(:lock)
  station.type_text("wi")
  station.obey(:message(glyphs("Printing labels")))
  expect picture(station.form) == "A___ "
  station.obey(:unlock)
  station.type_text("g")
  expect picture(station.form) == "Awig "
}

test "held keys are dropped if the host rewrites even one label" {
  var station = ready()
  station.obey(:lock)
  station.type_text("wig")
  for drawing in [Drawing.carriage_return, :glyph('B')] { station.obey(:draw(drawing)) }
  station.obey(:unlock)
  station.confirm(station.turn)
  expect picture(station.form) == "B___ " and station.notice == :dropped_keys
}

test "a key that transmits is never held, and nor is anything around it" {
  var station = ready()
  station.obey(:lock)
  station.type_text("a")
  expect station.press(each(Key.send, :function([1]))) is none
  station.type_text("b")
  station.obey(:unlock)
  station.confirm(station.turn)
  expect picture(station.form) == "A___ " and station.keyboard is :open
}

type Step = type_letter | send | lock | unlock | next_form | confirm

// The user always types the label of the form that's showing, and nothing else.
test "in any order of events, a form gets only the keys that were pressed on it" (
  steps: List<Step>,
) {
  var station = ready(), label: Glyph = 'A'
  for step in steps {
    match step {
      :type_letter => station.type_text("{Char(label)}")
      :send => _ = station.press(:send)
      :lock => station.obey(:lock)
      :unlock => station.obey(:unlock)
      :next_form => {
        label = if label == 'Z' { 'A' } else { label + 1 }
        station.show_form(label)
      }
      :confirm => station.confirm(station.turn)
    }

    expect station.form.fields[0].cells.all(cell => cell == label or cell == ' ')
  }
}
