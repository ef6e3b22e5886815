fn at(row: field.Coordinate, column: field.Coordinate) -> Place { Place { row, column } }

fn glyphs(text: Str) -> List<Glyph> { charset.to_glyphs(text) else panic("it's Latin-1") }

fn Form.write_text(edit self, start: Place, text: Str) {
  for offset, glyph in glyphs(text) { @write(at(start.row, start.column + offset), Cell { glyph }) }
}

// Returns one row, with a field's blank cells as underscores.
fn Form.row_text(self, row: field.Coordinate) -> Text {
  var cells = @protected[row].map(cell => cell.glyph)
  for each_field in @fields.filter(each_field => each_field.place.row == row) {
    for offset, glyph in each_field.cells {
      cells[each_field.place.column + offset] = if glyph == blank { '_' } else { glyph }
    }
  }

  charset.to_text(cells)
}

// Two fields that touch each other, between two labels that touch them.
fn crowded() -> Form {
  var form = Form.new(2, 10)
  form.write_text(at(0, 0), "No.......!")
  form.define(at(0, 6), 3, :text, 0)
  form.define(at(0, 3), 3, :numeric, 0)
  form
}

test "typing stops at the end of its field" {
  var form = crowded()
  expect form.place_cursor(at(0, 3))
  refusals = glyphs("1234").map(glyph => form.apply(:overwrite([glyph])))
  expect refusals == [none, none, none, :in_field(:no_room)]
  expect form.row_text(0) == "No.123___!"
}

test "deleting pulls in nothing from outside the field" {
  var form = crowded()
  form.write_text(at(0, 3), "123wig")
  expect form.place_cursor(at(0, 4)) and form.apply(:delete) is none
  expect form.row_text(0) == "No.13_wig!"
}

test "the cursor can't be put on a protected cell" {
  var form = crowded()
  expect not form.place_cursor(each(at(0, 2), at(0, 9), at(1, 3)))
  expect form.apply(:overwrite(['1'])) == :no_field
}

test "a field replaces those that it overlaps, and no others" {
  var form = crowded()
  form.write_text(at(0, 3), "123wig")
  form.define(at(0, 4), 2, :text, 0)
  expect form.row_text(0) == "No. __wig!"
  form.define(at(0, 5), 2, :text, 0)
  expect form.row_text(0) == "No.  __  !"
}

test "what the host writes in a field isn't a change" {
  var form = crowded()
  form.write_text(at(0, 3), "123wig")
  expect not form.fields.any(each_field => each_field.is_changed())
}
