import ./field { Width }
import ./form { Cell }
import ./helpers { at, glyphs }

// Returns a form with one field, which has the cursor and the host's text.
fn form_with(place: Place, text: Str = "", width: Width = 8) -> Form {
  var shown = Form.new(2, 12)
  shown.define(place, width, :text, 0)
  for offset, glyph in glyphs(text) {
    shown.write(at(place.row, place.column + offset), Cell { glyph })
  }

  shown.ensure_focus()
  shown
}

fn entry_after(texts: [Str]) -> Text? {
  var entries = LastEntries.new()
  for text in texts { entries.record(form_with(at(0, 2), text)) }
  charset.to_text(try entries.at_cursor(form_with(at(0, 2))))
}

test entry_after {
  []                    => none
  ["Coppélia"]          => "Coppélia"
  ["  a  b "]           => "a  b"
  ["\u{a0}a\u{a0}"]     => "\u{a0}a\u{a0}"
  ["Giselle", "Sylvia"] => "Sylvia"
  ["Giselle", ""]       => ""
}

test "a field that begins elsewhere neither gets an entry nor replaces it, even if it overlaps" {
  var entries = LastEntries.new()
  entries.record(form_with(at(0, 2), "Giselle"))
  other = form_with(each(at(0, 1), at(0, 3), at(1, 2)), "Sylvia")
  expect entries.at_cursor(other) is none

  entries.record(other)
  expect entries.at_cursor(form_with(at(0, 2), width: 3)) == glyphs("Giselle")
}

test "a field that's laid over the cursor gets the entry for its own first cell" {
  var entries = LastEntries.new(), shown = form_with(at(0, 2), "Giselle")
  entries.record(form_with(at(0, 1), "Sylvia"))
  entries.record(shown)
  shown.define(at(0, 1), 8, :text, 0)
  shown.ensure_focus()
  expect entries.at_cursor(shown) == glyphs("Sylvia")
}
