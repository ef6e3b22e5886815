import ./helpers { glyphs }

// Returns a field of five cells in which the text has been typed.
fn typed(text: Str, kind: Kind = :text) -> Field {
  var field = Field.new(Place { row: 0, column: 0 }, 5, kind, 0)
  expect field.apply(:overwrite(glyphs(text))) is none
  field
}

// Returns the cells after the edits, with a bar at the caret.
fn after(text: Str, changes: [Edit], kind: Kind = :text) -> Text {
  var field = typed(text, kind)
  for change in changes { expect field.apply(change) is none }
  "{charset.to_text(field.cells[..field.caret])}|{charset.to_text(field.cells[field.caret..])}"
}

test after {
  "tutu", [:home, :overwrite(glyphs("Z"))]      => "Z|utu "
  "tutu", [:home, :right, :insert(glyphs("r"))] => "tr|utu"
  "tiara", [:backspace]                         => "tiar| "
  "tiara", [:home, :backspace, :left]           => "|tiara"
  "tiara", [:left, :left, :delete]              => "tia|a "
  "tiara", [:delete, :right]                    => "tiara|"
  "tiara", [:home, :right, :erase_rest]         => "t|    "
  "tiara", [:left, :erase_all]                  => "|     "
  "wig", [:right]                               => "wig|  "
  "wig", [:home, :end]                          => "wig|  "
  "tiara", [:left, :retype(glyphs("wig"))]      => "wig|  "
  "wig", [:retype(glyphs("tiara"))]             => "tiara|"
  "wig", [:retype([])]                          => "|     "
}

fn after_number(changes: [Edit]) -> Text { after("1250", changes, :numeric) }

test after_number {
  [:home, :overwrite(glyphs("9"))]         => "9|    "
  [:home, :overwrite(glyphs("-3"))]        => "-3|   "
  [:home, :overwrite([])]                  => "|1250 "
  [:home, :right, :overwrite(glyphs("9"))] => "19|50 "
  [:home, :insert(glyphs("9"))]            => "9|1250"
}

test "what's refused in a numeric field's first cell doesn't replace its text" {
  var field = typed("12", :numeric)
  _ = field.apply(:home)
  expect field.apply(:overwrite(glyphs(each("x", "1,5", "123456")))) is not none
  expect charset.to_text(field.cells) == "12   "
}

test "what doesn't fit is refused whole" {
  var field = typed("tutu")
  expect field.apply(each(Edit.overwrite(glyphs("es")), :insert(glyphs("es")))) == :no_room
  expect field == Field { ..typed("tutu"), is_marked: true }
}

test "retyping that's refused marks the field, and leaves its text and its caret" {
  (text, refusal) = each(("123456", Refusal.no_room), ("n/a", :not_numeric), ("1 2", :not_numeric))
  var field = typed("12", :numeric)
  expect field.apply(:retype(glyphs(text))) == refusal
  expect field == Field { ..typed("12", :numeric), is_marked: true }
}

test "inserting never pushes a character off the end" {
  var field = typed("tiara")
  _ = field.apply(:home)
  expect field.apply(:insert(glyphs("a"))) == :no_room
}

test "a numeric field takes only numbers" {
  var field = typed("-1.", :numeric)
  expect field.apply(:overwrite(glyphs(each("x", " ", "1,", "²", "/", ":")))) == :not_numeric
  expect field.apply(:overwrite(glyphs("09"))) is none
  expect charset.to_text(field.cells) == "-1.09"
}

test "a field that's put back isn't changed" {
  var field = typed("a")
  expect field.is_changed()
  _ = field.apply(:backspace)
  expect not field.is_changed()
}

test "restoring brings back the host's letters, and then what was last sent" {
  var field = typed("", :numeric)
  for offset, glyph in glyphs("n/a") { field.fill(offset, glyph) }
  for change in [Edit.overwrite(glyphs("15")), :restore] { expect field.apply(change) is none }
  expect field.cells == glyphs("n/a  ") and field.caret == 0

  _ = field.apply(:overwrite(glyphs("7")))
  field.record_sent()
  for change in [Edit.overwrite(glyphs("8")), :restore] { expect field.apply(change) is none }
  expect field.cells == glyphs("7    ") and not field.is_changed()
}

fn keeps_mark(change: Edit) -> Bool {
  var field = typed("12", :numeric)
  expect field.apply(:overwrite([','])) == :not_numeric and field.apply(:home) is none
  expect field.apply(change) is none
  field.is_marked
}

test keeps_mark {
  :erase_all        => false
  :restore          => false
  :erase_rest       => true
  :delete           => true
  :overwrite(['9']) => true
  :retype(['9'])    => true
  :retype([])       => true
}

// The host wrote the text, and then the user erased the last cell.
fn is_suspect_number(text: Str) -> Bool {
  var field = Field.new(Place { row: 0, column: 0 }, 8, :numeric, 0)
  for offset, glyph in glyphs("{text.pad_end(7)}x") { field.fill(offset, glyph) }
  expect not field.is_suspect()

  field.set_caret(7)
  expect field.apply(:delete) is none
  field.is_suspect()
}

test is_suspect_number {
  ""        => false
  "007"     => false
  "-.5"     => false
  "5."      => false
  "  -1.25" => false
  "-"       => true
  "."       => true
  "-."      => true
  "1-2"     => true
  "1-"      => true
  "--1"     => true
  ".-1"     => true
  "1..2"    => true
  "1.2.3"   => true
  "1 2"     => true
  "- 1"     => true
  "+1"      => true
  "1e3"     => true
  "n/1"     => true
  "\u{a0}1" => true
}

test "a text field is suspect only if it's marked" {
  var field = typed("1-2")
  expect not field.is_suspect()
  expect field.apply(:overwrite(glyphs("345"))) == :no_room and field.is_suspect()
}
