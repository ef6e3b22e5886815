import ./helpers { at, entry, glyphs, picture }

fn Form.write_text(edit self, start: Place, text: Str) {
  for offset, glyph in glyphs(text) { @write(at(start.row, start.column + offset), Cell { glyph }) }
}

// Two fields that touch each other, between two labels that touch them.
fn crowded() -> Form {
  var form = Form.new(2, 10)
  form.write_text(at(0, 0), "No.......!")
  form.define(at(0, 6), 3, :text, 0)
  form.define(at(0, 3), 3, :numeric, 0)
  form
}

test "typing stops at the end of its field" {
  var form = crowded()
  expect form.place_cursor(at(0, 3))
  refusals = glyphs("1234").map(glyph => form.apply(:overwrite([glyph])))
  expect refusals == [none, none, none, :in_field(:no_room)]
  expect picture(form) == "No.123___!|          "
}

test "deleting pulls in nothing from outside the field" {
  var form = crowded()
  form.write_text(at(0, 3), "123wig")
  expect form.place_cursor(at(0, 4)) and form.apply(:delete) is none
  expect picture(form) == "No.13_wig!|          "
}

test "the cursor can't be put on a protected cell" {
  var form = crowded()
  expect not form.place_cursor(each(at(0, 2), at(0, 9), at(1, 3)))
  expect form.apply(:overwrite(['1'])) == :no_field
}

test "a field replaces those that it overlaps, and no others" {
  var form = crowded()
  form.write_text(at(0, 3), "123wig")
  form.define(at(0, 4), 2, :text, 0)
  expect picture(form) == "No. __wig!|          "
  form.define(at(0, 5), 2, :text, 0)
  expect picture(form) == "No.  __  !|          "
}

test "what the host writes in a field isn't a change" {
  var form = crowded()
  form.write_text(at(0, 3), "123wig")
  expect not form.fields.any(each_field => each_field.is_changed())
}

// Returns the name of each field that the cursor visits, on this form. The numbers are tab ranks.
//
//     a2    b1
//
//     c2  d0    e2
fn visits(moves: [Move]) -> Text {
  var form = Form.new(3, 12)
  for (name, place, rank) in [
    ("e", at(2, 10), u8(2)),
    ("a", at(0, 0), u8(2)),
    ("b", at(0, 6), u8(1)),
    ("d", at(2, 4), u8(0)),
    ("c", at(2, 0), u8(2)),
  ] {
    form.define(place, 1, :text, rank)
    form.write_text(place, name)
  }

  form.ensure_focus()
  var names = form.focused_text()
  for to in moves {
    form.move(to)
    names += form.focused_text()
  }

  names
}

fn Form.focused_text(self) -> Text {
  charset.to_text(@fields[@focused() else panic("a field has the cursor")].cells)
}

test visits {
  [:next, :next, :next, :next, :next]                     => "dbaced"
  [:previous, :previous, :previous, :previous, :previous] => "decabd"
  [:down, :up, :up, :down]                                => "ddbbd"
  [:previous, :previous, :up, :down]                      => "decac"
}

test "the cursor stays where the host put it, unless that field has gone" {
  var form = crowded()
  expect form.place_cursor(at(0, 7))
  form.define(at(0, 0), 1, :text, 0)
  form.ensure_focus()
  expect form.focus == at(0, 6)
  form.define(at(0, 8), 2, :text, 0)
  form.ensure_focus()
  expect form.focus == at(0, 0)
}

test "a form with no fields has no cursor to move" {
  var form = Form.new(2, 10)
  form.ensure_focus()
  form.move(each(Move.all))
  expect form == Form.new(2, 10)
}

fn Form.type_at(edit self, place: Place, text: Str) {
  expect @place_cursor(place) and @apply(:overwrite(glyphs(text))) is none
}

test "changes are in screen order, whatever order they were defined and typed in" {
  var form = crowded()
  form.define(at(1, 0), 3, :text, 0)
  form.type_at(at(1, 0), " a")
  form.type_at(at(0, 3), "7")
  expect form.take_changes() == [entry(at(0, 3), "7"), entry(at(1, 0), " a")]
}

test "an emptied field is sent, and one that was typed over with the same text isn't" {
  var form = crowded()
  form.write_text(at(0, 3), "123wig")
  form.type_at(at(0, 3), "123")
  form.type_at(at(0, 6), "   ")
  expect form.take_changes() == [entry(at(0, 6), "")]
}

test "a change is sent once, and undoing it afterward is another change" {
  var form = crowded()
  form.type_at(at(0, 3), "7")
  expect form.take_changes() == [entry(at(0, 3), "7")]
  expect form.take_changes() == []
  expect form.apply(:backspace) is none
  expect form.take_changes() == [entry(at(0, 3), "")]
}
