// The old terminal itself: a form, a keyboard that locks, and a line for the host's messages. It
// knows nothing of bytes, windows or processes.
import ./charset { Glyph }
import ./field { Edit }
import ./form {
  Entry, Extent, Form, Move, differs_only_at_cursor, has_same_contents, has_same_layout,
  has_same_marks, has_same_text, lists_changes,
}
import ./last_entries { LastEntries, has_recorded }
import ./pen { Drawing, Mistake, Pen }

// What the host can ask for. `unknown` holds bytes that aren't any code of the model's.
pub type Command = draw(Drawing) | lock | unlock | bell | message(List<Glyph>) | unknown(List<u8>)

// What the user can press. `function` holds the code that the key sends, and `missing_function` is
// one that the model doesn't have. `back` and `go_on` are the two ways out of a stop.
//
// `untypable_text` is typing or a paste with something that no cell can hold: a character that the
// model lacks, a tab, a line break, or bytes that aren't UTF-8.
pub type Key =
  | text(List<Glyph>)
  | change(Edit)
  | repeat
  | move(Move)
  | toggle_insert
  | send
  | function(List<u8>)
  | back
  | go_on
  | untypable_text
  | missing_function
  | unfinished_paste

pub type Transmission = page(List<Entry>) | function(List<u8>)

// Counts the times that the host has unlocked a locked keyboard.
pub type Turn = u64

// When the host unlocks the keyboard, keys that were pressed earlier may still be on their way. So
// the keyboard is only `opening` until the window confirms that it has shown this turn's form.
//
// It's `paused` if the host locked it while it was open, and has drawn nothing since. Keys are then
// held for the form that they were pressed on, and go when that state does.
//
// It's `stopped` if a key would have sent or lost something by mistake. The form then stays as it
// is for as long as the stop does, so going on can't send anything but what was stopped.
pub type Keyboard = locked | opening(Turn) | open | paused(held: List<Key>) | stopped(Stop)

// Which key was stopped: Send, by a suspect field, or the function key with this code, by a change.
pub type Stop = send(Suspicion) | function(List<u8>)
pub type Suspicion = refused_typing | not_a_number

// Something for the status line to explain.
pub type Notice =
  | refused(form.Refusal)
  | missing_key
  | unfinished_paste
  | nothing_to_repeat
  | dropped_keys
  | mistake(Mistake)
  | unknown_code(List<u8>)

// What hanging up would lose.
pub type Loss = unanswered_page | unsent_changes

// `is_unanswered` is whether a page has been sent, and the host hasn't unlocked the keyboard since.
pub type Station {
  pub readonly form: Form,
  pub readonly keyboard: Keyboard = :locked,
  pub readonly message: List<Glyph> = [],
  pub readonly notice: Notice? = none,
  pub readonly is_inserting: Bool = false,
  pub readonly is_unanswered: Bool = false,
  pub readonly turn: Turn = 0,
  last_entries: LastEntries = LastEntries.new(),
  pen: Pen = Pen {},
  is_ringing: Bool = false,
}
  claim if @keyboard is :paused(held) {
    every key in held { key is not :send | :function(_) }
  }
  claim if @keyboard is :opening(turn) { turn == @turn }
  claim if @is_unanswered { @keyboard is :locked }
  // The private methods that are listed here are how `press` sends a page.
  claim every method except [obey, press, press_while_open, press_while_stopped, go_on, send_page] {
    @is_unanswered == old @is_unanswered
  }
  claim every method except [press, press_while_open, press_while_stopped, go_on, send_page] {
    identical(@last_entries, old @last_entries)
  }

pub fn Station.new(rows: Extent, columns: Extent) -> Station {
  claim result.keyboard is :locked and not result.is_unanswered
  claim result.last_entries.by_place.is_empty()

  Station { form: Form.new(rows, columns) }
}

// Handles a key, and returns what it sends to the host. The claims here hold in every state of the
// keyboard, and the three functions that follow each have the rules for one.
pub fn Station.press(edit self, key: Key) -> Transmission? {
  // Outside a stop, Esc and Ctrl-Y do nothing at all. Any other key does just what those rules say.
  claim if old @keyboard is not :stopped(_) and key is :back | :go_on {
    result is none and identical(self, old self)
  } else {
    identical(some((self, result)), after_rules(old self, key))
  }

  // No key alters a protected cell.
  claim has_same_layout(@form, old @form)

  // Nor does one put a letter in a numeric field, but Ctrl-Z and Ctrl-Y may put back the host's.
  claim gains_only_numbers_or_known(@form, old @form)
  claim key is :change(:restore) | :go_on or gains_only_numbers(@form, old @form)

  // Sending anything locks the keyboard, and only the host begins a turn.
  claim if result is not none { @keyboard is :locked }
  claim @is_unanswered == (old @is_unanswered or result is some(:page(_)))
  claim @turn == old @turn

  // A page has just the changed fields, and leaves no mark. No change outlasts a function key's
  // code.
  claim if result is some(:page(entries)) {
    lists_changes(entries, old @form)
      and every each_field in @form.fields { not each_field.is_marked }
  }

  claim if result is some(:function(_)) { not @form.has_changes() }

  // A change never counts as known to the host until it has been sent.
  claim every i in 0..@form.fields.size {
    @form.fields[i].known
      == if result is some(:page(_)) {
        (old @form).fields[i].cells
      } else {
        (old @form).fields[i].known
      }
  }

  // Only a page leaves last entries, so typing that isn't sent never becomes one.
  claim if result is some(:page(_)) {
    has_recorded(@last_entries, old @last_entries, old @form)
  } else {
    identical(@last_entries, old @last_entries)
  }

  // What the host is sent for a place is what Ctrl-D will find there, and never something older.
  claim if result is some(:page(entries)) {
    every entry in entries {
      @last_entries.by_place.get(entry.place) is some(kept)
        and kept.size <= entry.text.size
        and entry.text == List<Glyph>.filled(entry.text.size - kept.size, ' ') + kept
    }
  }

  if @ignores(key) { return none }

  match @keyboard {
    :open => return @press_while_open(key)
    :stopped(_) => return @press_while_stopped(key)
    :locked | :opening(_) | :paused(_) => @press_while_locked(key)
  }

  none
}

fn Station.press_while_open(edit self, key: Key) -> Transmission? {
  proved require @keyboard is :open

  // An edit reaches the field that has the cursor, and no other key alters any text.
  claim match key {
    :text(glyphs) if old @is_inserting => form.has_edit(@form, old @form, :insert(glyphs))
    :text(glyphs) => form.has_edit(@form, old @form, :overwrite(glyphs))
    :change(change) => form.has_edit(@form, old @form, change)
    :repeat if (old @last_entries).at_cursor(old @form) is some(entry) => {
      form.has_edit(@form, old @form, :retype(entry))
    }
    else => has_same_text(@form, old @form)
  }

  claim key is :move(_) | :send or differs_only_at_cursor(@form, old @form)

  // No typing vanishes: it goes into the field, or rings the bell and marks it. An edit's own
  // claims say what it does to a mark, and no other key changes one without sending a page.
  claim match key {
    :text(glyphs) => form.has_typed(@form, old @form, glyphs) or has_refused(self, old @form)
    :untypable_text | :unfinished_paste => has_refused(self, old @form)
    :change(_) | :repeat => true
    else => result is some(:page(_)) or has_same_marks(@form, old @form)
  }

  // With nothing to repeat, Ctrl-D only says so.
  claim if key is :repeat and (old @last_entries).at_cursor(old @form) is none {
    @form == old @form and @notice == :nothing_to_repeat and @is_ringing
  }

  // Send stops at the first suspect field. A function key stops if a field is changed, and leaves
  // the cursor where it is. No other key sends anything, or closes the keyboard.
  claim match key {
    :send if form.has_suspect(old @form) =>
      result is none and is_stopped_at_suspect(self, old @form)
    :send => result is some(:page(_))
    :function(code) if (old @form).has_changes() => {
      result is none
        and @form == old @form
        and @is_ringing
        and @keyboard == :stopped(:function(code))
    }
    :function(code) => result == :function(code) and @form == old @form
    else => result is none and @keyboard is :open
  }

  @notice = none
  match key {
    :text(glyphs) => @edit_field(if @is_inserting { :insert(glyphs) } else { :overwrite(glyphs) })
    :change(change) => @edit_field(change)
    :repeat => match @last_entries.at_cursor(@form) {
      some(entry) => @edit_field(:retype(entry))
      none => @complain(:nothing_to_repeat)
    }
    :move(to) => @form.move(to)
    :toggle_insert => @is_inserting = not @is_inserting
    :untypable_text => @refuse(:missing_key)
    :unfinished_paste => @refuse(:unfinished_paste)
    :missing_function => @complain(:missing_key)
    :send => {
      index = @form.first_suspect() else return @send_page()
      @form.enter(index)
      @stop(:send(if @form.fields[index].is_marked { :refused_typing } else { :not_a_number }))
    }
    :function(code) => {
      if not @form.has_changes() { return @send_code(code) }
      @stop(:function(code))
    }
    :back | :go_on => {}
  }

  none
}

spec fn has_refused(station: Station, before: Form) -> Bool {
  station.is_ringing and form.has_mark_at_cursor(station.form, before, true)
}

// Whether Send has rung and stopped in the first suspect field, and says if that one is marked.
spec fn is_stopped_at_suspect(station: Station, before: Form) -> Bool {
  station.is_ringing and any i in 0..station.form.fields.size {
    suspect = station.form.fields[i]
    form.is_first_suspect(before, i)
      and station.form.focus == suspect.place
      and suspect.caret == 0
      and station.keyboard is :stopped(:send(suspicion))
      and suspicion == if suspect.is_marked { :refused_typing } else { :not_a_number }
  }
}

fn Station.press_while_stopped(edit self, key: Key) -> Transmission? {
  proved require @keyboard is :stopped(_)

  // Esc goes back with the text and the cursor as they were, and takes away only the mark that Send
  // stopped at.
  claim if key is :back {
    result is none
      and @keyboard is :open
      and has_same_contents(@form, old @form)
      and differs_only_at_cursor(@form, old @form)
      and (every i in 0..@form.fields.size { @form.fields[i].caret == (old @form).fields[i].caret })
      and if old @keyboard is :stopped(:send(_)) {
        form.has_mark_at_cursor(@form, old @form, false)
      } else {
        has_same_marks(@form, old @form)
      }
  }

  // Ctrl-Y sends what was stopped. A function key's code leaves no typing and no mark, so none can
  // be sent later.
  claim if key is :go_on {
    if old @keyboard is :stopped(:function(code)) {
      result == :function(code) and form.is_restored(@form, old @form)
    } else {
      result is some(:page(_)) and has_same_text(@form, old @form)
    }
  }

  // Any other key leaves no trace but the bell, so it can't reach a field or the host later.
  claim if key is not :back | :go_on {
    result is none and self == Station { ..old self, is_ringing: true }
  }

  match key {
    :back => @go_back()
    :go_on => return @go_on()
    else => @is_ringing = true
  }

  none
}

// A key that transmits is never held, since the host may have moved on by the time that it's sent.
// The keys after it are meant for the next form, so it ends the holding.
fn Station.press_while_locked(edit self, key: Key) {
  proved require @keyboard is :locked | :opening(_) | :paused(_)
  claim @form == old @form

  // In a pause, a key waits behind those before it. Otherwise none is held, or opens the keyboard.
  claim match old @keyboard {
    :paused(_) if key is :send | :function(_) => @keyboard is :locked
    :paused(held) => @keyboard is :paused(longer)
      and longer == held + [key]
      and self == Station { ..old self, keyboard: @keyboard }
    else => @keyboard == old @keyboard
  }

  if edit @keyboard is :paused(held) {
    if not key.transmits() {
      held.push(key)
      return
    }

    @keyboard = :locked
  }

  @complain(:dropped_keys)
}

// What the rules for the keyboard's state make of a key, and what they send. It ties `press` to the
// claims of those three functions, so `press` mustn't call it.
fn after_rules(station: Station, key: Key) -> (Station, Transmission?)? {
  var next = copy station, sent: Transmission? = none
  if station.keyboard is :open {
    sent = next.press_while_open(key)
  } else if station.keyboard is :stopped(_) {
    sent = next.press_while_stopped(key)
  } else {
    next.press_while_locked(key)
  }

  (next, sent)
}

// Esc and Ctrl-Y mean nothing outside a stop.
pub fn Station.ignores(self, key: Key) -> Bool {
  key is :back | :go_on and @keyboard is not :stopped(_)
}

fn Station.stop(edit self, take stop: Stop) {
  proved require @keyboard is :open

  @keyboard = :stopped(stop)
  @is_ringing = true
}

fn Station.go_back(edit self) {
  proved require @keyboard is :stopped(_)

  @notice = none
  if @keyboard is :stopped(:send(_)) { @form.set_mark(false) }
  @keyboard = :open
}

fn Station.go_on(edit self) -> Transmission {
  @notice = none
  :stopped(:function(code)) = @keyboard else return @send_page()
  @form.restore()
  @send_code(code)
}

fn Station.send_page(edit self) -> Transmission {
  @await_host()
  @is_unanswered = true
  @last_entries.record(@form)
  :page(@form.take_changes())
}

fn Station.send_code(edit self, code: [u8]) -> Transmission {
  @await_host()
  :function(code)
}

// Does what the host asks.
pub fn Station.obey(edit self, command: Command) {
  // Whatever the host draws locks the keyboard, which drops any keys that were held.
  claim if command is :draw(_) { @keyboard is :locked }
  claim if command is :lock { @keyboard is :locked | :paused(_) }

  // Keys are held only while the form stays as it was when the keyboard was last open.
  claim if @keyboard is :paused(held) {
    @form == old @form and (old @keyboard == @keyboard or (old @keyboard is :open and held == []))
  }

  // Short of drawing, the host can't make a pause lose its keys.
  claim if command is :lock and old @keyboard is :open { @keyboard is :paused(_) }
  claim if old @keyboard is :paused(_) and command is not :draw(_) | :unlock {
    @keyboard == old @keyboard
  }

  // A drawing or a lock ends a stop, and no key is then held. Any other command leaves the stop and
  // its form as they are, and none begins one.
  claim if old @keyboard is :stopped(_) {
    if command is :draw(_) | :lock {
      @keyboard is :locked
    } else {
      @keyboard == old @keyboard and @form == old @form
    }
  } else {
    @keyboard is not :stopped(_)
  }

  // Held keys do just what they would have done on an open keyboard: all of them, in order.
  claim if command is :unlock and old @keyboard is :paused(held) {
    @keyboard is :open
      and identical(after_keys(Station { ..old self, keyboard: :open }, held), some(self))
  }

  // They can't alter a protected cell, or reach another field unless one of them moves there.
  claim if command is not :draw(_) { has_same_layout(@form, old @form) }
  claim if command is :unlock and old @keyboard is :paused(held) {
    held.any(key => key is :move(_)) or differs_only_at_cursor(@form, old @form)
  }

  // Nor can they put a letter in a numeric field, unless Ctrl-Z brings back one of the host's.
  claim if command is not :draw(_) { gains_only_numbers_or_known(@form, old @form) }
  claim if command is not :draw(_) {
    gains_only_numbers(@form, old @form)
      or (old @keyboard is :paused(held) and held.any(key => key is :change(:restore)))
  }

  // No command forgets a change or makes one up. Only a drawing alters the record of what the host
  // knows, and only a drawing or a held key alters a field's text or its mark.
  claim if command is :draw(drawing) { pen.has_drawn(@form, old @form, (old @pen).place, drawing) }
  claim if command is not :draw(_) {
    every i in 0..@form.fields.size { @form.fields[i].known == (old @form).fields[i].known }
  }

  claim if command is not :draw(_) and not (command is :unlock and old @keyboard is :paused(_)) {
    has_same_contents(@form, old @form) and has_same_marks(@form, old @form)
  }

  // The host can't open a locked keyboard by itself, or bring back an earlier turn.
  claim if @keyboard is :open { old @keyboard is :open | :paused(_) }
  claim if @keyboard is :opening(turn) and @keyboard != old @keyboard {
    turn == old @turn + 1 and @turn == turn
  }

  claim @turn >= old @turn

  // A turn stands for one form, so confirming the turn confirms the form.
  claim if @keyboard is :opening(_) and @turn == old @turn {
    old @keyboard == @keyboard and @form == old @form
  }

  // A message alters nothing but its own line.
  claim if command is :message(glyphs) { self == Station { ..old self, message: glyphs } }

  // An unlock never leaves the keyboard locked.
  claim if command is :unlock { @keyboard is :opening(_) | :open | :stopped(_) }

  // Nothing else answers a page.
  claim @is_unanswered == (old @is_unanswered and command is not :unlock)

  match command {
    :draw(drawing) => {
      if @keyboard is :paused(held) and not held.is_empty() { @complain(:dropped_keys) }
      @keyboard = :locked
      if drawing is :clear { @message = [] }
      if @pen.draw(edit @form, drawing) is some(mistake) { @notice = :mistake(mistake) }
    }
    :lock => match @keyboard {
      :open => @keyboard = :paused([])
      :opening(_) | :stopped(_) => @keyboard = :locked
      :locked | :paused(_) => {}
    }
    :unlock => match @keyboard {
      :locked => {
        @is_unanswered = false
        @form.ensure_focus()
        @turn = next_turn(@turn)
        @keyboard = :opening(@turn)
      }
      :paused(held) => {
        keys = copy held
        @keyboard = :open
        spec opened = self
        for at, key in keys {
          invariant @keyboard is :open and identical(after_keys(opened, keys[..at]), some(self))

          spec before = @form
          _ = @press(key)
          prove every i in 0..@form.fields.size {
            field.gains_only_numbers_or_known(@form.fields[i], opened.form.fields[i])
          } by {
            field.gains_add_up(@form.fields[i], before.fields[i], opened.form.fields[i])
          }
        }
      }
      :opening(_) | :open | :stopped(_) => {}
    }
    :bell => @is_ringing = true
    :message(glyphs) => @message = glyphs
    :unknown(bytes) => @notice = :unknown_code(bytes)
  }
}

pub fn next_turn(turn: Turn) -> Turn {
  turn.checked_add(1) else panic("the host unlocks fewer than 2^64 times")
}

pub spec fn gains_only_numbers(now: Form, was: Form) -> Bool {
  now.fields.size == was.fields.size
    and every i in 0..now.fields.size { field.gains_only_numbers(now.fields[i], was.fields[i]) }
}

pub spec fn gains_only_numbers_or_known(now: Form, was: Form) -> Bool {
  now.fields.size == was.fields.size and every i in 0..now.fields.size {
    field.gains_only_numbers_or_known(now.fields[i], was.fields[i])
  }
}

// What the station would be after each of these keys in turn. To a proof, it's none only if a call
// doesn't return.
pub spec fn after_keys(station: Station, keys: [Key]) -> Station? {
  last = keys.last() else return station
  after_key(try after_keys(station, keys[..keys.size - 1]), last)
}

pub fn after_key(station: Station, key: Key) -> Station? {
  var next = copy station
  _ = next.press(key)
  next
}

// The same for the host's commands.
pub spec fn after_commands(station: Station, commands: [Command]) -> Station? {
  last = commands.last() else return station
  after_command(try after_commands(station, commands[..commands.size - 1]), last)
}

pub fn after_command(station: Station, command: Command) -> Station? {
  var next = copy station
  next.obey(command)
  next
}

// Call this when the window has shown that turn's form, and every key from before then has arrived.
pub fn Station.confirm(edit self, turn: Turn) {
  claim @keyboard == if old @keyboard == :opening(turn) { :open } else { old @keyboard }
  claim @form == old @form and @turn == old @turn

  if @keyboard == :opening(turn) { @keyboard = :open }
}

pub fn Station.at_stake(self) -> Loss? {
  if @is_unanswered { return :unanswered_page }
  if @form.has_changes() { :unsent_changes } else { none }
}

pub fn Station.ring_bell(edit self) { @is_ringing = true }

// Returns whether the bell has rung since the last call.
pub fn Station.take_bell(edit self) -> Bool { replace(edit @is_ringing, false) }

fn Key.transmits(self) -> Bool { self is :send | :function(_) }

fn Station.edit_field(edit self, change: Edit) {
  if @form.apply(change) is some(refusal) { @complain(:refused(refusal)) }
}

fn Station.refuse(edit self, take notice: Notice) {
  @form.set_mark(true)
  @complain(notice)
}

fn Station.await_host(edit self) {
  @keyboard = :locked
  @message = []
}

fn Station.complain(edit self, take notice: Notice) {
  @notice = notice
  @is_ringing = true
}

// The harm that the lock is there to prevent: once the host has drawn anything, neither the form
// nor the keyboard shows whether a key was pressed while it was locked, or dropped during a stop.
pub fn locked_key_leaves_no_trace(station: Station, key: Key, drawing: Drawing) -> Bool {
  require station.keyboard is not :open
  require station.keyboard is not :stopped(_) or key is not :back | :go_on
  claim result

  var pressed = copy station, untouched = copy station
  sent = pressed.press(key)
  pressed.obey(:draw(drawing))
  untouched.obey(:draw(drawing))
  sent is none and pressed.form == untouched.form and pressed.keyboard == untouched.keyboard
}
