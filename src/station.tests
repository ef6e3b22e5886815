import ./field
import ./helpers { at, entry, glyphs, picture }

// Has the host draw a label of one letter and a field, and unlock the keyboard.
fn Station.show_form(edit self, label: Glyph) {
  for drawing in [Drawing.clear, :glyph(label), :field(:text, 3, 0)] { @obey(:draw(drawing)) }
  @obey(:unlock)
}

fn ready() -> Station {
  var station = Station.new(1, 5)
  station.show_form('A')
  station.confirm(station.turn)
  station
}

fn Station.type_text(edit self, text: Str) {
  for glyph in glyphs(text) { expect @press(:text([glyph])) is none }
}

test "Send transmits the changes and locks the keyboard, so a second Send is dropped" {
  var station = ready()
  station.type_text("wig")
  expect station.press(:send) == :page([entry(at(0, 1), "wig")])
  expect station.press(:send) is none and station.notice == :dropped_keys
}

test "a function key sends only its code, and the changes are lost" {
  var station = ready()
  station.type_text("a")
  expect station.press(:function([1])) is none
  expect station.press(:go_on) == :function([1]) and station.keyboard is :locked
  station.obey(:unlock)
  station.confirm(station.turn)
  expect station.press(:send) == :page([])
}

test "a page leaves a last entry, and a stop or a function key doesn't" {
  var station = ready()
  station.type_text("wigs")
  (keys, last_entry): (List<Key>, List<Glyph>?) = each(
    ([Key.send], none),
    ([Key.send, :go_on], some(glyphs("wig"))),
    ([Key.send, :back, :send], some(glyphs("wig"))),
    ([Key.function([1]), :go_on], none),
  )

  for key in keys { _ = station.press(key) }
  station.show_form('B')
  expect station.last_entries.at_cursor(station.form) == last_entry
}

test "a change outlasts any command from the host that doesn't draw over it" {
  var station = ready()
  station.type_text("wig")
  if each(false, true) { station.obey(:lock) }
  station.obey(:message(glyphs("Printing labels")))
  station.obey(each(Command.bell, :unknown([2]), :draw(:move(at(0, 4))), :draw(:cursor)))
  station.obey(:unlock)
  station.confirm(station.turn)
  expect station.press(:send) == :page([entry(at(0, 1), "wig")])
}

test "keys that are pressed after Send don't reach the next form, however late they arrive" {
  var station = ready()
  _ = station.press(:send)
  station.type_text("x")
  station.show_form('B')
  station.type_text("y")
  station.confirm(station.turn)
  station.type_text("z")
  expect picture(station.form) == "Bz__ "
}

test "confirming one form doesn't open the keyboard for the next" {
  var station = Station.new(1, 5)
  station.show_form('A')
  shown = station.turn
  station.show_form('B')
  station.confirm(shown)
  station.type_text("x")
  expect picture(station.form) == "B___ "
}

test "a refused key rings the bell, and its notice lasts until the next key" {
  var station = ready()
  station.type_text("wig")
  expect not station.take_bell()
  station.type_text("s")
  expect station.take_bell() and not station.take_bell()
  expect station.notice == :refused(:in_field(:no_room))
  _ = station.press(:change(:home))
  expect station.notice is none
}

fn Station.is_marked(self) -> Bool { @form.fields[0].is_marked }

test "a refused character or paste marks its field, even if it was held, and no other key does" {
  var station = ready()
  (key, is_refused) = each(
    (Key.untypable_text, true),
    (Key.text(glyphs("tutu")), true),
    (Key.text(glyphs("wig")), false),
    (Key.missing_function, false),
  )

  (command, is_used) =
    each((Command.bell, true), (Command.lock, true), (Command.draw(:carriage_return), false))
  station.obey(command)
  _ = station.press(key)
  station.obey(:unlock)
  expect station.is_marked() == (is_refused and is_used)
}

test "a mark outlasts a function key and the host's text, but not its field" {
  var station = ready()
  _ = station.press(:untypable_text)
  expect station.press(:function([1])) == :function([1])
  for drawing in [Drawing.glyph('x'), :cursor, :carriage_return] { station.obey(:draw(drawing)) }
  station.obey(:unlock)
  expect picture(station.form) == "Ax__ " and station.is_marked()

  station.obey(:draw(:field(:text, 2, 0)))
  expect not station.is_marked()
}

test "a function key's stop leaves the cursor, the mark and the message, and so does Esc" {
  var station = ready()
  station.type_text("wigs")
  station.obey(:message(glyphs("Saved")))
  before = copy station.form
  for key in [Key.function([1]), :function([2]), :send, :back] {
    expect station.press(key) is none and station.form == before
  }

  expect station.is_marked() and station.keyboard is :open and station.message == glyphs("Saved")
}

test "Insert switches between overwriting and inserting" {
  var station = ready()
  station.type_text("ig")
  for key in [Key.change(:home), :toggle_insert] { _ = station.press(key) }
  station.type_text("w")
  _ = station.press(:toggle_insert)
  station.type_text("a")
  expect picture(station.form) == "Awag "
}

test "a message doesn't lock the keyboard, and lasts until the next transmission or form" {
  var station = ready()
  station.obey(:message(glyphs("Saved")))
  expect station.keyboard is :open and station.message == glyphs("Saved")
  if each(true, false) {
    _ = station.press(each(Key.send, :function([1])))
  } else {
    station.show_form('B')
  }

  expect station.message == []
}

test "keys wait out a lock in which the host draws nothing" {
  var station = ready()
  station.obey(:lock)
  station.type_text("wi")
  station.obey(:message(glyphs("Printing labels")))
  expect picture(station.form) == "A___ "
  station.obey(:unlock)
  station.type_text("g")
  expect picture(station.form) == "Awig "
}

test "Ctrl-Z is held or dropped like any other edit" {
  var station = ready()
  station.type_text("wig")
  (command, shown) = each((Command.lock, "A___ "), (:draw(:carriage_return), "Awig "))
  station.obey(command)
  expect station.press(:change(:restore)) is none and picture(station.form) == "Awig "
  station.obey(:unlock)
  expect picture(station.form) == shown
}

// Returns a station that has sent "wig", and has an empty field in the same place.
fn ready_to_repeat() -> Station {
  var station = ready()
  station.type_text("wig")
  expect station.press(:send) is not none
  station.show_form('B')
  station.confirm(station.turn)
  station
}

test "Ctrl-D under lock is dropped if the host draws, before or after it" {
  var station = ready_to_repeat()
  station.obey(each(Command.lock, :draw(:carriage_return)))
  expect station.press(:repeat) is none
  for command in [Command.draw(:carriage_return), :unlock] { station.obey(command) }
  expect picture(station.form) == "B___ " and station.notice == :dropped_keys
}

test "Ctrl-D doesn't clear a mark" {
  var station = ready_to_repeat()
  for key in [Key.untypable_text, :repeat] { _ = station.press(key) }
  expect picture(station.form) == "Bwig " and station.is_marked()
}

test "with no last entry or no field, Ctrl-D leaves the text, the cursor and the mark" {
  var station = ready()
  station.type_text(each("wi", "wigs"))
  if each(false, true) { station.draw_at(0, :clear) }
  _ = station.take_bell()
  before = copy station.form
  expect station.press(:repeat) is none and station.form == before
  expect station.notice == :nothing_to_repeat and station.take_bell()
}

test "a long run of held keys lands where it would have on an open keyboard" {
  var station = Station.new(2, 6)
  for spot in [0, 3, 6] { station.draw_at(spot, :field(:text, 3, 0)) }
  if each(false, true) { station.obey(:lock) }
  for _ in 0..100 {
    for text in ["wig", "hat", "fan"] {
      _ = station.press(:change(:erase_all))
      station.type_text(text)
      _ = station.press(:move(:next))
    }
  }

  station.type_text("b")
  station.obey(:unlock)
  expect picture(station.form) == "bighat|fan   "
}

test "held keys are dropped if the host rewrites even one label" {
  var station = ready()
  station.obey(:lock)
  station.type_text("wig")
  for drawing in [Drawing.carriage_return, :glyph('B')] { station.obey(:draw(drawing)) }
  station.obey(:unlock)
  station.confirm(station.turn)
  expect picture(station.form) == "B___ " and station.notice == :dropped_keys
}

test "a key that transmits is never held, and nor is anything around it" {
  var station = ready()
  station.obey(:lock)
  station.type_text("a")
  expect station.press(each(Key.send, :function([1]))) is none
  station.type_text("b")
  station.obey(:unlock)
  station.confirm(station.turn)
  expect picture(station.form) == "A___ " and station.keyboard is :open
}

type Step = type_letter | send | lock | unlock | next_form | confirm

// The user always types the label of the form that's showing, and nothing else.
test "in any order of events, a form gets only the keys that were pressed on it" (
  steps: List<Step>,
) {
  var station = ready(), label: Glyph = 'A'
  for step in steps {
    match step {
      :type_letter => station.type_text("{Char(label)}")
      :send => _ = station.press(:send)
      :lock => station.obey(:lock)
      :unlock => station.obey(:unlock)
      :next_form => {
        label = if label == 'Z' { 'A' } else { label + 1 }
        station.show_form(label)
      }
      :confirm => station.confirm(station.turn)
    }

    expect station.form.fields[0].cells.all(cell => cell == label or cell == ' ')
  }
}

// A plain version of the terminal, as a flat grid of 2 by 6 cells. `owners` has, for each cell, the
// cell at which its field begins, or none if it's protected. A mark is kept in that first cell.
// `pages` has every page so far, as the text of each field by its first cell.
type Grid {
  cells: List<u8> = List.filled(12, u8(' ')),
  known: List<u8> = List.filled(12, u8(' ')),
  owners: List<Int?> = List<Int?>.filled(12, none),
  numeric: List<Bool> = List.filled(12, false),
  marked: List<Bool> = List.filled(12, false),
  pages: List<Map<Int, List<u8>>> = [],
}

type Spot = Int where 0 <= it < 12
type Span = Int where 1 <= it <= 4
type Letter = u8 where it == ' ' or it == 'a' or it == '1'

type Action =
  | define(Spot, Span, Bool)
  | write(Spot, Letter)
  | type_at(Spot, List<Letter>)
  | repeat_at(Spot)
  | send
  | function
  | clear

fn Grid.define(edit self, start: Spot, width: Span, is_numeric: Bool) {
  if start % 6 + width > 6 { return }
  replaced = copy @owners[start..start + width]
  for spot in 0..12 {
    is_inside = start <= spot < start + width
    if is_inside or (@owners[spot] is not none and replaced.has(@owners[spot])) {
      (@cells[spot], @known[spot], @numeric[spot]) = (' ', ' ', is_numeric)
      @marked[spot] = false
      @owners[spot] = if is_inside { start } else { none }
    }
  }
}

// Types one key after another, from a cell in a field.
fn Grid.type_at(edit self, start: Spot, letters: [Letter]) {
  var spot: Int = start
  for letter in letters {
    if spot < 12 and @owners[spot] == @owners[start] and (letter == '1' or not @numeric[spot]) {
      if @numeric[spot] and @owners[spot] == spot {
        for other in 0..12 {
          if @owners[other] == spot { @cells[other] = ' ' }
        }
      }

      @cells[spot] = letter
      spot += 1
    } else if @owners[start] is some(owner) {
      @marked[owner] = true
    }
  }
}

// Looks back for the latest page that had a field beginning where this one does.
fn Grid.repeat(edit self, start: Int) {
  page = @pages.last_where(texts => texts.has(start)) else return
  text = page[start].trim()
  width = @owners.count(owner => owner == start)
  if text.size > width or (@numeric[start] and text.any(letter => letter != '1')) {
    @marked[start] = true
  } else {
    for offset in 0..width { @cells[start + offset] = text.get(offset) else ' ' }
  }
}

// A 1 is the only digit, and there are no signs or points.
fn Grid.has_suspect(self) -> Bool {
  any start in 0..12 {
    end = start + @owners.count(owner => owner == start)
    is_number = @cells[start..end].trim().all(cell => cell == '1')
    @marked[start]
      or (@numeric[start] and @cells[start..end] != @known[start..end] and not is_number)
  }
}

fn Grid.send(edit self) -> List<Entry> {
  var entries = List<Entry>(), texts = Map<Int, List<u8>>()
  for start in 0..12 {
    end = start + @owners.count(owner => owner == start)
    if end > start { texts[start] = @cells[start..end] }
    if @cells[start..end] != @known[start..end] {
      entries.push(entry(place_of(start), @cells[start..end].utf8_lossy().trim_end()))
    }
  }

  @pages.push(texts)
  @known = @cells
  @marked = List.filled(12, false)
  entries
}

// A function key stops only if something is changed, and going on then puts every field back.
fn Grid.press_function_key(edit self) {
  if @cells != @known { (@cells, @marked) = (@known, List.filled(12, false)) }
}

fn Grid.picture(self) -> Text {
  shown = List.filled_by(12, spot => {
    if @owners[spot] is not none and @cells[spot] == ' ' { u8('_') } else { @cells[spot] }
  })

  "{shown[..6].utf8_lossy()}|{shown[6..].utf8_lossy()}"
}

fn place_of(spot: Spot) -> field.Place { at(spot / 6, spot % 6) }

fn Station.draw_at(edit self, spot: Spot, drawing: Drawing) {
  for command in [Command.draw(:move(place_of(spot))), :draw(drawing), :unlock] { @obey(command) }
  @confirm(@turn)
}

test "the screen and the pages agree with a plain grid" (
  actions: List<Action>,
  more: List<Action>,
) {
  var station = Station.new(2, 6), grid = Grid {}
  start: List<Action> = [:define(7, 3, false), :define(1, 2, true), :define(3, 3, false)]

  // At the end, every field is repeated into, so that any wrong entry shows.
  repeats = List.filled_by(12, spot => Action.repeat_at(spot))
  for action in start + actions + [Action.send] + more + repeats + [Action.send] {
    match action {
      :define(spot, width, is_numeric) => {
        station.draw_at(spot, :field(if is_numeric { :numeric } else { :text }, width, 0))
        grid.define(spot, width, is_numeric)
      }
      :write(spot, letter) => {
        station.draw_at(spot, :glyph(letter))
        (grid.cells[spot], grid.known[spot]) = (letter, letter)
      }
      :type_at(spot, letters) => if grid.owners[spot] is not none {
        station.draw_at(spot, :cursor)
        for letter in letters { _ = station.press(:text([letter])) }
        grid.type_at(spot, letters)
      }
      :repeat_at(spot) => if grid.owners[spot] is some(owner) {
        station.draw_at(spot, :cursor)
        expect station.press(:repeat) is none
        grid.repeat(owner)
      }
      :function => {
        expect (station.press(:function([1])) else station.press(:go_on)) == :function([1])
        grid.press_function_key()
        station.obey(:unlock)
        station.confirm(station.turn)
      }
      :clear => {
        station.draw_at(0, :clear)
        grid = Grid { pages: grid.pages }
      }
      :send => {
        is_stopped = grid.has_suspect()
        if is_stopped { expect station.press(:send) is none }
        expect station.press(if is_stopped { :go_on } else { :send }) == :page(grid.send())
        station.obey(:unlock)
        station.confirm(station.turn)
      }
    }

    expect picture(station.form) == grid.picture()
    expect station.form.fields.all(each_field => {
      each_field.is_marked == grid.marked[each_field.place.row * 6 + each_field.place.column]
    })
  }
}
