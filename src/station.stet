// The old terminal itself: a form, a keyboard that locks, and a line for the host's messages. It
// knows nothing of bytes, windows or processes.
import ./charset { Glyph }
import ./field { Edit }
import ./form { Entry, Extent, Form, Move, has_same_layout, lists_changes }
import ./pen { Drawing, Mistake, Pen }

// What the host can ask for. `unknown` holds bytes that aren't any code of the model's.
pub type Command = draw(Drawing) | lock | unlock | bell | message(List<Glyph>) | unknown(List<u8>)

// What the user can press. `function` holds the code that the key sends, and `missing` is a
// character or a function key that the model doesn't have.
pub type Key =
  | text(List<Glyph>)
  | change(Edit)
  | move(Move)
  | toggle_insert
  | send
  | function(List<u8>)
  | missing

pub type Transmission = page(List<Entry>) | function(List<u8>)

// Counts the times that the host has unlocked a locked keyboard.
pub type Turn = u64

// When the host unlocks the keyboard, keys that were pressed earlier may still be on their way. So
// the keyboard is only `opening` until the window confirms that it has shown this turn's form.
pub type Keyboard = locked | opening(Turn) | open

// Something for the status line to explain.
pub type Notice =
  | refused(form.Refusal)
  | missing_key
  | dropped_keys
  | mistake(Mistake)
  | unknown_code(List<u8>)

pub type Station {
  pub readonly form: Form,
  pub readonly keyboard: Keyboard = :locked,
  pub readonly message: List<Glyph> = [],
  pub readonly notice: Notice? = none,
  pub readonly is_inserting: Bool = false,
  pub readonly turn: Turn = 0,
  pen: Pen = Pen {},
  is_ringing: Bool = false,
}

pub fn Station.new(rows: Extent, columns: Extent) -> Station {
  claim result.keyboard is :locked

  Station { form: Form.new(rows, columns) }
}

// Handles a key, and returns what it sends to the host.
pub fn Station.press(edit self, key: Key) -> Transmission? {
  // No key alters a protected cell, and none alters a field but the one that has the cursor.
  claim has_same_layout(@form, old @form)
  claim every i in 0..@form.fields.size {
    @form.fields[i].cells == (old @form).fields[i].cells
      or ((old @form).focus is some(place) and form.covers((old @form).fields[i], place))
  }

  // Unless the keyboard is open, a key does nothing to the form, and sends nothing.
  claim if old @keyboard is not :open {
    @form == old @form and result is none and @keyboard == old @keyboard
  }

  // Send transmits the changed fields, and no other key transmits any.
  claim (result is some(:page(_))) == (key is :send and old @keyboard is :open)
  claim if result is some(:page(entries)) { lists_changes(entries, old @form) }
  claim if result is not none { @keyboard is :locked }

  // A change isn't forgotten until it has been sent.
  claim every i in 0..@form.fields.size {
    @form.fields[i].known
      == if result is some(:page(_)) {
        (old @form).fields[i].cells
      } else {
        (old @form).fields[i].known
      }
  }

  if @keyboard is not :open {
    @complain(:dropped_keys)
    return none
  }

  @notice = none
  match key {
    :text(glyphs) => @edit_field(if @is_inserting { :insert(glyphs) } else { :overwrite(glyphs) })
    :change(change) => @edit_field(change)
    :move(to) => @form.move(to)
    :toggle_insert => @is_inserting = not @is_inserting
    :missing => @complain(:missing_key)
    :send => {
      @await_host()
      return :page(@form.take_changes())
    }
    :function(code) => {
      @await_host()
      return :function(code)
    }
  }

  none
}

// Does what the host asks.
pub fn Station.obey(edit self, command: Command) {
  // The form changes only under lock.
  claim if command is :draw(_) { @keyboard is :locked }

  // The host can't open the keyboard by itself, or bring back an earlier turn.
  claim if @keyboard is :open { old @keyboard is :open and @form == old @form }
  claim if @keyboard is :opening(turn) and @keyboard != old @keyboard {
    turn == old @turn + 1 and @turn == turn
  }

  claim @turn >= old @turn

  match command {
    :draw(drawing) => {
      @keyboard = :locked
      if drawing is :clear { @message = [] }
      if @pen.draw(edit @form, drawing) is some(mistake) { @notice = :mistake(mistake) }
    }
    :lock => @keyboard = :locked
    :unlock => if @keyboard is :locked {
      @form.ensure_focus()
      @turn += 1
      @keyboard = :opening(@turn)
    }
    :bell => @is_ringing = true
    :message(glyphs) => @message = glyphs
    :unknown(bytes) => @notice = :unknown_code(bytes)
  }
}

// Call this when the window has shown that turn's form, and every key from before then has arrived.
pub fn Station.confirm(edit self, turn: Turn) {
  claim @keyboard == if old @keyboard == :opening(turn) { :open } else { old @keyboard }
  claim @form == old @form and @turn == old @turn

  if @keyboard == :opening(turn) { @keyboard = :open }
}

// Returns whether the bell has rung since the last call.
pub fn Station.take_bell(edit self) -> Bool { replace(edit @is_ringing, false) }

fn Station.edit_field(edit self, change: Edit) {
  if @form.apply(change) is some(refusal) { @complain(:refused(refusal)) }
}

fn Station.await_host(edit self) {
  @keyboard = :locked
  @message = []
}

fn Station.complain(edit self, take notice: Notice) {
  @notice = notice
  @is_ringing = true
}
