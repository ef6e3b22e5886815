// The screen's contents: protected cells, and the fields that lie over them.
import ./charset { Glyph, blank }
import ./field { Edit, Field, Kind, Place, Width, has_same_shape }

pub type Extent = Int where 1 <= it <= 256
pub type Look = normal | bright | reverse
pub data Cell { glyph: Glyph = blank, look: Look = :normal }

// `protected` has a list of cells for each row. The field that covers `focus`, if any, has the
// cursor. That's its first cell, unless the host has since laid another field over the one that the
// cursor entered.
pub type Form {
  pub readonly rows: Extent,
  pub readonly columns: Extent,
  pub readonly protected: List<List<Cell>>,
  pub readonly fields: List<Field>,
  pub readonly focus: Place?,
} where protected.size == rows, protected.all(row => row.size == columns)
  // The fields are in screen order, and no two share a cell.
  claim every i in 0..@fields.size {
    every j in i + 1..@fields.size { ends_before(@fields[i], @fields[j].place) }
  }
  // Each is on the screen, so it can be seen and has an address.
  claim every each_field in @fields {
    each_field.place.row < @rows and each_field.place.column + each_field.cells.size <= @columns
  }

// A field as it's sent: where it begins, and its text without the blanks at the end.
pub data Entry { place: Place, text: List<Glyph> }

pub type Move = next | previous | up | down
type Direction = Int where it == -1 or it == 1
pub type Refusal = no_field | in_field(field.Refusal)

pub spec fn ends_before(earlier: Field, place: Place) -> Bool {
  earlier.place.row < place.row
    or (earlier.place.row == place.row
      and earlier.place.column + earlier.cells.size <= place.column)
}

// Whether nothing differs but the text of the fields, and where the cursor is.
pub spec fn has_same_layout(a: Form, b: Form) -> Bool {
  a.rows == b.rows
    and a.columns == b.columns
    and a.protected == b.protected
    and a.fields.size == b.fields.size
    and every i in 0..a.fields.size { has_same_shape(a.fields[i], b.fields[i]) }
}

// Whether nothing differs but where the cursor is, so that Send would transmit the same for both.
pub spec fn has_same_contents(a: Form, b: Form) -> Bool {
  has_same_layout(a, b) and every i in 0..a.fields.size {
    a.fields[i].cells == b.fields[i].cells and a.fields[i].known == b.fields[i].known
  }
}

pub spec fn has_same_text(a: Form, b: Form) -> Bool {
  a.fields.size == b.fields.size
    and every i in 0..a.fields.size { a.fields[i].cells == b.fields[i].cells }
}

pub spec fn has_same_marks(a: Form, b: Form) -> Bool {
  a.fields.size == b.fields.size
    and every i in 0..a.fields.size { a.fields[i].is_marked == b.fields[i].is_marked }
}

pub fn Form.new(rows: Extent, columns: Extent) -> Form {
  protected = List.filled(rows, List.filled(columns, Cell {}))
  Form { rows, columns, protected, fields: [], focus: none }
}

pub fn Form.contains(self, place: Place) -> Bool { place.row < @rows and place.column < @columns }

// Returns how many fields end before this cell.
fn Form.fields_before(self, place: Place) -> Int {
  @fields.partition_point(each_field => {
    (each_field.place.row, each_field.end_column()) <= (place.row, place.column)
  })
}

// Returns the index of the field that covers this cell.
pub fn Form.field_at(self, place: Place) -> Int? {
  claim if result is some(index) { 0 <= index < @fields.size }
  claim every i in 0..@fields.size { covers(@fields[i], place) == (result == i) }

  index = @fields_before(place)
  start = (try @fields.get(index)).place
  if start.row == place.row and start.column <= place.column { index } else { none }
}

// Returns the index of the field that has the cursor.
pub fn Form.focused(self) -> Int? {
  claim if result is some(index) { 0 <= index < @fields.size }

  @field_at(try @focus)
}

// Adds an empty field, in place of any that it overlaps. It has to fit in its row.
pub fn Form.define(edit self, place: Place, width: Width, kind: Kind, tab_rank: u8) {
  require @contains(place), place.column + width <= @columns
  claim has_new_field(self, old self, Field.new(place, width, kind, tab_rank))

  end_column = place.column + width
  for column in place.column..end_column { @protected[place.row][column] = Cell {} }

  first = @fields_before(place)
  end = @fields.partition_point(each_field => {
    (each_field.place.row, each_field.place.column) < (place.row, end_column)
  })

  added = Field.new(place, width, kind, tab_rank)
  prove every i in first..end { overlaps(@fields[i], added) }
  @fields.remove_range(first, end)
  @fields.insert(first, added)
  prove every i in 0..first { @fields[i] == (old @fields)[i] }
  prove every i in end..(old @fields).size { @fields[i - end + first + 1] == (old @fields)[i] }
}

// Whether `form` has the fields that `before` had, apart from those under the one that's added.
pub spec fn has_new_field(form: Form, before: Form, added: Field) -> Bool {
  form.fields.has(added)
    and (every kept in before.fields { form.fields.has(kept) or overlaps(kept, added) })
    and every shown in form.fields { before.fields.has(shown) or shown == added }
}

pub spec fn overlaps(a: Field, b: Field) -> Bool {
  a.place.row == b.place.row
    and a.place.column < b.place.column + b.cells.size
    and b.place.column < a.place.column + a.cells.size
}

// Shows a character from the host, in a field or in a protected cell.
pub fn Form.write(edit self, place: Place, cell: Cell) {
  require @contains(place)
  claim has_host_glyph(self, old self, place, cell.glyph)

  if @field_at(place) is some(index) {
    @fields[index].fill(place.column - @fields[index].place.column, cell.glyph)
  } else {
    @protected[place.row][place.column] = cell
  }
}

// Whether `form` has the fields that `before` had, but for one cell that the host knows about.
pub spec fn has_host_glyph(form: Form, before: Form, place: Place, glyph: Glyph) -> Bool {
  form.fields.size == before.fields.size and every i in 0..form.fields.size {
    now = form.fields[i]
    was = before.fields[i]
    if covers(was, place) {
      offset = place.column - was.place.column
      has_same_shape(now, was)
        and now.cells == was.cells.with_item_at(offset, glyph)
        and now.known == was.known.with_item_at(offset, glyph)
        and now.is_marked == was.is_marked
    } else {
      now == was
    }
  }
}

// Puts the cursor in this cell, or returns false if the cell is protected.
pub fn Form.place_cursor(edit self, place: Place) -> Bool {
  claim has_same_contents(self, old self) and has_same_marks(self, old self)

  index = @field_at(place) else return false
  @focus = @fields[index].place
  @fields[index].set_caret(place.column - @fields[index].place.column)
  true
}

// Takes the cursor to the start of another field. Tab order wraps around, and up and down don't.
pub fn Form.move(edit self, to: Move) {
  claim never panics
  claim has_same_contents(self, old self) and has_same_marks(self, old self)

  from = @focused() else return
  target = match to {
    :next => @along_tab_order(from, toward: 1)
    :previous => @along_tab_order(from, toward: -1)
    :up => @nearest(from, toward: -1)
    :down => @nearest(from, toward: 1)
  }

  if target is some(index) { @enter(index) }
}

// If no field has the cursor, gives it to the first in tab order.
pub fn Form.ensure_focus(edit self) {
  claim has_same_contents(self, old self) and has_same_marks(self, old self)

  if @focused() is none and @fields.find_min_by(each_field => each_field.tab_rank) is some(first) {
    @enter(first)
  }
}

// Returns the index of the first suspect field in screen order.
pub fn Form.first_suspect(self) -> Int? {
  claim if result is some(index) { is_first_suspect(self, index) } else { not has_suspect(self) }

  @fields.find_where(each_field => each_field.is_suspect())
}

pub spec fn has_suspect(form: Form) -> Bool {
  any each_field in form.fields { field.looks_wrong(each_field) }
}

pub spec fn is_first_suspect(form: Form, index: Int) -> Bool {
  0 <= index < form.fields.size
    and field.looks_wrong(form.fields[index])
    and every i in 0..index { not field.looks_wrong(form.fields[i]) }
}

// Takes the cursor to this field's first cell.
pub fn Form.enter(edit self, index: Size) {
  require index < @fields.size
  claim has_same_contents(self, old self) and has_same_marks(self, old self)
  claim @focus == @fields[index].place and @fields[index].caret == 0

  @focus = @fields[index].place
  @fields[index].set_caret(0)
}

// Fields of equal rank stay in screen order, since the sort is stable.
fn Form.along_tab_order(self, from: Size, toward: Direction) -> Int {
  require from < @fields.size
  claim never panics
  claim 0 <= result < @fields.size

  indexes = List.filled_by(@fields.size, index => index)
  prove indexes[from] == from and indexes.has(from)
  order = indexes.sorted_by(index => @fields[index].tab_rank)
  position = order.find(from) else panic("every field is in the tab order")
  order[(position + toward).floor_mod(order.size)]
}

// Returns the field that starts nearest to this one's column, in the next row that has any.
fn Form.nearest(self, from: Size, toward: Direction) -> Int? {
  require from < @fields.size
  claim if result is some(index) { 0 <= index < @fields.size }

  here = @fields[from].place
  distances = @fields.map(each_field => {
    ((each_field.place.row - here.row) * toward, (each_field.place.column - here.column).abs())
  })

  distances.find(try distances.filter(((rows, _)) => rows > 0).min())
}

// Edits the field that has the cursor, or returns why it can't.
pub fn Form.apply(edit self, change: Edit) -> Refusal? {
  // Typing never alters a protected cell, or moves the edge of a field.
  claim has_same_layout(self, old self)

  // Typing never spills into another field, and never takes the cursor to one.
  claim differs_only_at_cursor(self, old self)

  // The field that has the cursor does get the edit.
  claim has_edit(self, old self, change)
  claim if change is :overwrite(glyphs) | :insert(glyphs) {
    if result is none {
      has_typed(self, old self, glyphs)
    } else {
      has_mark_at_cursor(self, old self, true)
    }
  }

  index = @focused() else return :no_field
  :in_field(try @fields[index].apply(change))
}

// Marks the field that has the cursor, or takes its mark away.
pub fn Form.set_mark(edit self, is_marked: Bool) {
  claim has_same_contents(self, old self) and differs_only_at_cursor(self, old self)
  claim has_mark_at_cursor(self, old self, is_marked)

  if @focused() is some(index) { @fields[index].set_mark(is_marked) }
}

// Whether the field that had the cursor has this mark or lack of one, and no other's has changed.
pub spec fn has_mark_at_cursor(form: Form, before: Form, is_marked: Bool) -> Bool {
  form.fields.size == before.fields.size and every i in 0..form.fields.size {
    was = before.fields[i]
    form.fields[i].is_marked == if has_cursor(before, was) { is_marked } else { was.is_marked }
  }
}

// Whether the cursor is in the same field in both, and every other field is the same.
pub spec fn differs_only_at_cursor(a: Form, b: Form) -> Bool {
  has_same_layout(a, b)
    and a.focus == b.focus
    and every i in 0..a.fields.size { a.fields[i] == b.fields[i] or has_cursor(b, b.fields[i]) }
}

// Whether the field that had the cursor is as this edit would leave it.
pub spec fn has_edit(form: Form, before: Form, change: Edit) -> Bool {
  form.fields.size == before.fields.size and every i in 0..form.fields.size {
    if has_cursor(before, before.fields[i]) {
      field.after_edit(before.fields[i], change) == form.fields[i]
    }
  }
}

// Whether the field that had the cursor has these glyphs from where the cursor was to where it is.
pub spec fn has_typed(form: Form, before: Form, glyphs: [Glyph]) -> Bool {
  form.fields.size == before.fields.size and any i in 0..form.fields.size {
    has_cursor(before, before.fields[i])
      and field.has_typed(form.fields[i], before.fields[i], glyphs)
  }
}

pub spec fn has_cursor(form: Form, some_field: Field) -> Bool {
  form.focus is some(place) and covers(some_field, place)
}

pub spec fn covers(some_field: Field, place: Place) -> Bool {
  start = some_field.place
  start.row == place.row and start.column <= place.column < start.column + some_field.cells.size
}

// Puts every field back, as Ctrl-Z does for one.
pub fn Form.restore(edit self) {
  claim is_restored(self, old self)

  for edit each_field in @fields { _ = each_field.apply(:restore) }
}

// Whether each field has just what the host knew, with no mark, and the cursor is at the start of
// the field that it was in.
pub spec fn is_restored(form: Form, before: Form) -> Bool {
  has_same_layout(form, before) and form.focus == before.focus and every i in 0..form.fields.size {
    now = form.fields[i]
    now.cells == before.fields[i].known
      and now.known == now.cells
      and not now.is_marked
      and now.caret == 0
  }
}

pub fn Form.has_changes(self) -> Bool {
  claim result == any each_field in @fields { each_field.cells != each_field.known }

  @fields.any(each_field => each_field.is_changed())
}

// Returns the changed fields, which then count as unchanged. No field stays marked.
pub fn Form.take_changes(edit self) -> List<Entry> {
  claim lists_changes(result, old self)
  claim has_same_layout(self, old self)
  claim every i in 0..@fields.size {
    @fields[i].cells == (old @fields)[i].cells and @fields[i].known == @fields[i].cells
  }

  claim every each_field in @fields { not each_field.is_marked }

  changed = @fields.filter(each_field => each_field.is_changed())
  entries = changed.map(each_field => {
    Entry { place: each_field.place, text: each_field.cells[..each_field.used()] }
  })

  for edit each_field in @fields { each_field.record_sent() }
  entries
}

// Whether there's one entry for each changed field and no other, from left to right and from top to
// bottom.
pub spec fn lists_changes(entries: [Entry], form: Form) -> Bool {
  changed = form.fields.filter(each_field => each_field.cells != each_field.known)
  entries.size == changed.size
    and (every i in 0..entries.size { describes(entries[i], changed[i]) })
    and every i in 1..entries.size { is_before(entries[i - 1].place, entries[i].place) }
}

pub spec fn describes(entry: Entry, sent: Field) -> Bool {
  entry.place == sent.place
    and entry.text.is_prefix_of(sent.cells)
    and (every i in entry.text.size..sent.cells.size { sent.cells[i] == ' ' })
    and (entry.text.size == 0 or entry.text[entry.text.size - 1] != ' ')
}

pub spec fn is_before(a: Place, b: Place) -> Bool {
  a.row < b.row or (a.row == b.row and a.column < b.column)
}
