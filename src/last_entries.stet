// What each field held when it was last on a page that was sent, for Ctrl-D to type again.
import ./charset { Glyph }
import ./field { Place }
import ./form { Form, has_cursor }

// An entry belongs to the cell where its field began, so it outlives that field and its form.
pub type LastEntries { pub readonly by_place: Map<Place, List<Glyph>> }

pub fn LastEntries.new() -> LastEntries {
  claim result.by_place.is_empty()

  LastEntries { by_place: Map() }
}

// Call this when the form is sent. It keeps the text of every field, changed or not.
pub fn LastEntries.record(edit self, sent: Form) {
  claim has_recorded(self, old self, sent)

  for each_field in sent.fields { @by_place[each_field.place] = each_field.trimmed_text() }
}

// Whether each field's text is the entry for its place, and every other place has what it had.
pub spec fn has_recorded(now: LastEntries, was: LastEntries, sent: Form) -> Bool {
  (every each_field in sent.fields {
    now.by_place.get(each_field.place) == each_field.trimmed_text()
  })
    and every place: Place {
      (any each_field in sent.fields { each_field.place == place })
        or now.by_place.get(place) == was.by_place.get(place)
    }
}

// Returns the last entry for the field that has the cursor.
pub fn LastEntries.at_cursor(self, shown: Form) -> List<Glyph>? {
  claim if shown.fields.any(each_field => has_cursor(shown, each_field)) {
    every each_field in shown.fields {
      if has_cursor(shown, each_field) { result == @by_place.get(each_field.place) }
    }
  } else {
    result is none
  }

  @by_place.get(shown.fields[try shown.focused()].place)
}
