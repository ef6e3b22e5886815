// One unprotected field, and the editing that the terminal does in it without asking the host.
import ./charset { Glyph, blank }

// A cell of the screen. Both numbers count from 0, and each travels in one byte.
pub data Place { row: Coordinate, column: Coordinate }
pub type Coordinate = Int where 0 <= it <= 255
pub type Width = Int where 1 <= it <= 255

pub type Kind = text | numeric

// `cells` is what the field shows, padded with blanks, and `known` is what the host believes that
// it shows. `caret` is where typing goes, and equals the width after the last cell has been typed.
// Tab visits fields from the lowest `tab_rank` to the highest. `is_marked` is whether typing has
// been refused here, and the user hasn't dealt with that yet.
pub type Field {
  pub readonly place: Place,
  pub readonly kind: Kind,
  pub readonly tab_rank: u8,
  pub readonly cells: List<Glyph>,
  pub readonly known: List<Glyph>,
  pub readonly caret: Size = 0,
  pub readonly is_marked: Bool = false,
} where 1 <= cells.size <= 255, known.size == cells.size, caret <= cells.size

pub type Edit =
  | overwrite(List<Glyph>)
  | insert(List<Glyph>)
  | retype(List<Glyph>)
  | backspace
  | delete
  | erase_rest
  | erase_all
  | restore
  | left
  | right
  | home
  | end

pub type Refusal = no_room | not_numeric

pub fn Field.new(place: Place, width: Width, kind: Kind, tab_rank: u8) -> Field {
  claim (result.place, result.cells.size, result.kind, result.tab_rank)
    == (place, width, kind, tab_rank)
  claim result.known == result.cells and every cell in result.cells { cell == ' ' }
  claim not result.is_marked

  cells = List<Glyph>.filled(width, blank)
  Field { place, kind, tab_rank, cells, known: cells }
}

pub fn Field.width(self) -> Int { @cells.size }

// Returns the column just after the field.
pub fn Field.end_column(self) -> Int { @place.column + @cells.size }

pub fn Field.is_changed(self) -> Bool { @cells != @known }

// Returns how many cells there are without the blanks at the end.
pub fn Field.used(self) -> Int {
  claim 0 <= result <= @cells.size
  claim every i in result..@cells.size { @cells[i] == blank }
  claim result == 0 or @cells[result - 1] != blank

  if @cells.find_last_where(cell => cell != blank) is some(last) { last + 1 } else { 0 }
}

// Returns the text without the blanks at either end.
pub fn Field.trimmed_text(self) -> List<Glyph> {
  claim result.is_empty() or (result[0] != ' ' and result[result.size - 1] != ' ')
  claim any first in 0..=@cells.size - result.size {
    @cells[first..first + result.size] == result
      and every i in 0..@cells.size { first <= i < first + result.size or @cells[i] == ' ' }
  }

  start = @cells.find_where(cell => cell != blank) else return []
  @cells[start..@used()]
}

// Whether Enter has to stop at this field.
pub fn Field.is_suspect(self) -> Bool {
  claim result == looks_wrong(self)

  @is_marked or (@kind is :numeric and @is_changed() and not @has_number())
}

pub spec fn looks_wrong(field: Field) -> Bool {
  field.is_marked
    or (field.kind is :numeric and field.cells != field.known and not is_number(field.cells))
}

// An empty field counts as a number.
fn Field.has_number(self) -> Bool {
  claim result == is_number(@cells)

  start = @cells.find_where(cell => cell != blank) else return true
  unsigned = @cells[if @cells[start] == '-' { start + 1 } else { start }..@used()]
  unsigned.all(cell => cell is '0'..='9' | '.')
    and unsigned.any(cell => cell != '.')
    and unsigned.find('.') == unsigned.find_last_where(cell => cell == '.')
}

// Whether the cells are all blank, or else have a digit, and nothing but digits, a minus sign that
// only blanks come before, one point, and blanks that aren't between two of the others.
pub spec fn is_number(cells: [Glyph]) -> Bool {
  (every cell in cells { cell == ' ' })
    or ((any cell in cells { '0' <= cell <= '9' }) and every i in 0..cells.size {
      match cells[i] {
        '0'..='9' => true
        '-' => every j in 0..i { cells[j] == ' ' }
        '.' => every j in 0..i { cells[j] != '.' }
        ' ' => (every j in 0..i { cells[j] == ' ' }) or every j in i..cells.size { cells[j] == ' ' }
        else => false
      }
    })
}

// Whether two fields are defined alike, whatever is typed in them.
pub spec fn has_same_shape(a: Field, b: Field) -> Bool {
  a.place == b.place
    and a.cells.size == b.cells.size
    and a.kind == b.kind
    and a.tab_rank == b.tab_rank
}

// Shows a glyph from the host, which isn't a change.
pub fn Field.fill(edit self, offset: Size, glyph: Glyph) {
  require offset < @cells.size
  claim has_same_shape(self, old self)
  claim @cells == (old @cells).with_item_at(offset, glyph)
  claim @known == (old @known).with_item_at(offset, glyph)

  @cells[offset] = glyph
  @known[offset] = glyph
}

// Records that the host has been sent what the field shows.
pub fn Field.record_sent(edit self) {
  @known = @cells
  @is_marked = false
}

pub fn Field.set_mark(edit self, is_marked: Bool) { @is_marked = is_marked }

pub fn Field.set_caret(edit self, offset: Size) {
  require offset <= @cells.size

  @caret = offset
}

// Makes the edit, or returns why it can't. Several glyphs are typed all together or not at all, so
// that a pasted 1,250 can't become 1 or 125.
pub fn Field.apply(edit self, change: Edit) -> Refusal? {
  claim has_same_shape(self, old self) and @known == old @known
  claim if result is not none { @cells == old @cells and @caret == old @caret }

  // Only typing is refused. That marks the field, until it's erased whole or restored.
  claim change is :overwrite(_) | :insert(_) | :retype(_) or result is none
  claim @is_marked
    == (result is not none or (old @is_marked and change is not :erase_all | :restore))

  // Typing over a field, or retyping it, works whenever it fits and is allowed there.
  claim if change is :overwrite(glyphs) | :retype(glyphs) {
    start = if change is :retype(_) { 0 } else { old @caret }
    is_allowed = @kind is :text or every glyph in glyphs { belongs_in_number(glyph) }
    (result is none) == (is_allowed and start + glyphs.size <= @cells.size)
  }

  claim if change is :overwrite(glyphs) | :insert(glyphs) and result is none {
    has_typed(self, old self, glyphs)
  }

  // Typing over replaces just those cells, but in a numeric field's first cell it replaces the
  // whole text.
  claim if change is :overwrite(glyphs) and result is none {
    if @kind is :numeric and old @caret == 0 and glyphs.size > 0 {
      @cells[..glyphs.size] == glyphs and every i in glyphs.size..@cells.size { @cells[i] == ' ' }
    } else {
      @cells == (old @cells)[..old @caret] + glyphs + (old @cells)[old @caret + glyphs.size..]
    }
  }

  // Retyping leaves nothing of the old text, wherever the caret was.
  claim if change is :retype(glyphs) and result is none {
    @cells[..glyphs.size] == glyphs
      and (every i in glyphs.size..@cells.size { @cells[i] == ' ' })
      and @caret == glyphs.size
  }

  // Inserting never loses a character: only blanks fall off the end.
  claim if change is :insert(glyphs) and result is none {
    longer = (old @cells)[..old @caret] + glyphs + (old @cells)[old @caret..]
    @cells.is_prefix_of(longer) and every i in @cells.size..longer.size { longer[i] == ' ' }
  }

  // Nothing but a digit, a point or a minus sign is added to a numeric field.
  claim if @kind is :numeric and change is :insert(glyphs) and result is none {
    every glyph in glyphs { belongs_in_number(glyph) }
  }

  claim change is :restore or gains_only_numbers(self, old self)

  // Restoring isn't typing. It brings back just what the host knows, letters and all.
  claim if change is :restore { result is none and @cells == @known and @caret == 0 }

  // Deleting takes just the cells that it's meant to, and moving the caret takes none.
  claim if change is :backspace and old @caret > 0 {
    @cells == (old @cells).without(old @caret - 1) + [' ']
  }

  claim if change is :delete and old @caret < @cells.size {
    @cells == (old @cells).without(old @caret) + [' ']
  }

  claim if change is :erase_rest | :erase_all {
    kept = if change is :erase_rest { old @caret } else { 0 }
    every i in 0..@cells.size {
      @cells[i] == if i < kept { (old @cells)[i] } else { ' ' }
    }
  }

  claim if change is :left | :right | :home | :end
      or (change is :backspace and old @caret == 0)
      or (change is :delete and old @caret == @cells.size) {
    @cells == old @cells
  }

  match change {
    :overwrite(glyphs) => return @type_in(glyphs, shifts: false)
    :insert(glyphs) => return @type_in(glyphs, shifts: true)
    :retype(glyphs) => return @retype(glyphs)
    :backspace => if @caret > 0 {
      @caret -= 1
      @delete_at_caret()
    }
    :delete => @delete_at_caret()
    :erase_rest => @erase_from_caret()
    :erase_all => {
      @caret = 0
      @is_marked = false
      @erase_from_caret()
    }
    :restore => {
      @caret = 0
      @is_marked = false
      @cells = @known
    }
    :left => if @caret > 0 { @caret -= 1 }
    // Stopping at the end of the text keeps gaps out of numbers.
    :right => if @caret < @used() { @caret += 1 }
    :home => @caret = 0
    :end => @caret = @used()
  }

  none
}

pub spec fn has_typed(now: Field, was: Field, glyphs: [Glyph]) -> Bool {
  now.caret == was.caret + glyphs.size and now.cells[was.caret..now.caret] == glyphs
}

// Whether it's a digit, a point or a minus sign. This checks `Kind.accepts`, so keep the two apart.
pub spec fn belongs_in_number(glyph: Glyph) -> Bool {
  '0' <= glyph <= '9' or glyph == '.' or glyph == '-'
}

// Whether a numeric field has gained nothing but those and blanks.
pub spec fn gains_only_numbers(now: Field, was: Field) -> Bool {
  was.kind is :text or every cell in now.cells {
    was.cells.has(cell) or cell == ' ' or belongs_in_number(cell)
  }
}

// The same, apart from what the host knows to be there.
pub spec fn gains_only_numbers_or_known(now: Field, was: Field) -> Bool {
  was.kind is :text or every cell in now.cells {
    was.cells.has(cell) or was.known.has(cell) or cell == ' ' or belongs_in_number(cell)
  }
}

pub proof fn gains_add_up(now: Field, between: Field, was: Field) {
  require between.kind == was.kind, between.known == was.known
  require gains_only_numbers_or_known(now, between), gains_only_numbers_or_known(between, was)
  claim gains_only_numbers_or_known(now, was)
}

// What a field would be after an edit, for claims about the code that passes one on.
pub fn after_edit(field: Field, change: Edit) -> Field? {
  var next = copy field
  _ = next.apply(change)
  next
}

fn Kind.accepts(self, glyph: Glyph) -> Bool { self is :text or glyph is '0'..='9' | '.' | '-' }

fn Field.type_in(edit self, glyphs: [Glyph], shifts: Bool) -> Refusal? {
  if not glyphs.all(glyph => @kind.accepts(glyph)) { return @refuse(:not_numeric) }

  // Inserting may push only blanks off the end.
  occupied = if shifts { max(@used(), @caret) } else { @caret }
  if glyphs.size > @width() - occupied { return @refuse(:no_room) }

  // A number is retyped whole, so that 9 on 12 isn't 92.
  if @kind is :numeric and not shifts and @caret == 0 and not glyphs.is_empty() {
    @erase_from_caret()
  }

  after = if shifts {
    @cells[@caret..@width() - glyphs.size]
  } else {
    @cells[@caret + glyphs.size..]
  }

  @cells = @cells[..@caret] + glyphs + after
  @caret += glyphs.size
  none
}

fn Field.retype(edit self, glyphs: [Glyph]) -> Refusal? {
  if not glyphs.all(glyph => @kind.accepts(glyph)) { return @refuse(:not_numeric) }
  if glyphs.size > @width() { return @refuse(:no_room) }

  @cells = glyphs + List<Glyph>.filled(@width() - glyphs.size, blank)
  @caret = glyphs.size
  none
}

fn Field.refuse(edit self, refusal: Refusal) -> Refusal {
  @is_marked = true
  refusal
}

fn Field.delete_at_caret(edit self) {
  if @caret < @width() { @cells = @cells[..@caret] + @cells[@caret + 1..] + [blank] }
}

fn Field.erase_from_caret(edit self) {
  @cells = @cells[..@caret] + List<Glyph>.filled(@width() - @caret, blank)
}
