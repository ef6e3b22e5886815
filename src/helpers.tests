// What the tests of several modules share.
import ./charset { Glyph, blank }
import ./field { Coordinate, Place }
import ./form { Entry, Form }

pub fn at(row: Coordinate, column: Coordinate) -> Place { Place { row, column } }

pub fn glyphs(text: Str) -> List<Glyph> { charset.to_glyphs(text) else panic("it's Latin-1") }

pub fn entry(place: Place, text: Str) -> Entry { Entry { place, text: glyphs(text) } }

// Returns the rows with a bar between them, and with a field's blank cells as underscores.
pub fn picture(form: Form) -> Text {
  var rows = form.protected.map(row => row.map(cell => cell.glyph))
  for each_field in form.fields {
    start = each_field.place
    for offset, glyph in each_field.cells {
      rows[start.row][start.column + offset] = if glyph == blank { '_' } else { glyph }
    }
  }

  rows.map(row => charset.to_text(row)).join("|")
}
