// What each field held when it was last on a page that was sent, for Ctrl-D to type again.
import ./charset { Glyph }
import ./field { Place }
import ./form { Form }

// An entry belongs to the cell where its field began, so it outlives that field and its form.
pub type LastEntries { pub readonly by_place: Map<Place, List<Glyph>> }

pub fn LastEntries.new() -> LastEntries { LastEntries { by_place: Map() } }

// Call this when the form is sent. It keeps the text of every field, changed or not.
pub fn LastEntries.record(edit self, sent: Form) {
  for each_field in sent.fields { @by_place[each_field.place] = each_field.trimmed_text() }
}

// Returns the last entry for the field that has the cursor.
pub fn LastEntries.at_cursor(self, shown: Form) -> List<Glyph>? {
  // The focus isn't the field's first cell if the host has since laid a wider field over it.
  @by_place.get(shown.fields[try shown.focused()].place)
}
