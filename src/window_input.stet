// Turns the window's bytes into inputs, and knows how long to wait for the rest of one.
import system
import extra/tui { Event, InputParser }

// `answer` is the column and row at which the window reports its cursor. `bad_character` was typed,
// but isn't UTF-8, isn't printable, or has begun in a way that rules out Latin-1.
pub type Input =
  | key(tui.Key, tui.Mods)
  | paste(Text)
  | answer(Int, Int)
  | bad_character
  | unfinished_paste

// A paste is over once nothing more of it has arrived for this long.
const paste_patience = 2s

// rxvt numbers its keys as a VT220 did, from Find at 1 to F20 at 34.
const last_key_number = 34

// rxvt ends a numbered key with `$` for Shift, as in Shift-F11, and begins it with another ESC for
// Alt. None of those means anything here, but the parser would take what follows as part of most.
const rxvt_shifted_keys: List<Text> = List
  .filled_by(last_key_number, index => index + 1)
  .flat_map(number => { ["\x1b[{number}$", "\x1b\x1b[{number}$"] })

// `deadline` is when to stop waiting for the rest of a key or a paste. `has_refused_next` is
// whether the character that the parser is waiting to finish has already been passed on as bad.
pub type WindowInput {
  pub readonly deadline: MonotonicTime? = none,
  parser: InputParser = InputParser.new(system.no_limit),
  has_refused_next: Bool = false,
}

pub fn WindowInput.new() -> WindowInput { WindowInput {} }

pub fn WindowInput.hear(edit self, bytes: [u8], now: MonotonicTime) -> List<Input> {
  // The host can cause answers, so they don't count as more of a paste.
  keeps_deadline = @is_pasting() and has_only_answers(bytes)
  @parser.push(bytes)
  inputs = @take_inputs()

  patience = if @is_pasting() { paste_patience } else { @parser.next_timeout() }
  if not keeps_deadline { @deadline = patience.map(time => now + time) }
  inputs
}

pub fn WindowInput.is_pasting(self) -> Bool { @parser.bytes_to_end_paste() is not none }

fn has_only_answers(bytes: [u8]) -> Bool {
  var parser = InputParser.new(system.no_limit)
  parser.push(bytes)
  while parser.next() is some(event) {
    if event is not :answer(..) { return false }
  }

  not parser.is_waiting() and parser.bytes_to_end_paste() is none
}

// Call this when the window has nothing more to read.
pub fn WindowInput.hear_nothing(edit self, now: MonotonicTime) -> List<Input> {
  if not (@deadline is some(time) and time <= now) { return [] }

  if @is_pasting() {
    self = WindowInput.new()
    return [:unfinished_paste]
  }

  @deadline = none
  @parser.flush()
  @take_inputs()
}

// A character that can't be in Latin-1 is refused at its first byte, and then skipped when it ends.
// If it were waited for, the host might lock the keyboard meanwhile, and it would mark nothing.
fn WindowInput.take_inputs(edit self) -> List<Input> {
  var inputs = List<Input>()
  while @next_event() is some(event) {
    if @has_refused_next {
      @has_refused_next = false
    } else if to_input(event) is some(input) {
      inputs.push(input)
    }
  }

  if not @has_refused_next and is_amid_bad_character(@parser) {
    @has_refused_next = true
    inputs.push(:bad_character)
  }

  inputs
}

fn WindowInput.next_event(edit self) -> Event? {
  while rxvt_shifted_keys.any(key => @parser.skip_sequence(key)) {}
  @parser.next()
}

fn to_input(take event: Event) -> Input? {
  match take event {
    :key(key, mods) => :key(key, mods)
    :paste(text) => :paste(text)
    :answer(column, row) => :answer(column, row)
    :unknown(bytes) if was_typed(bytes) => :bad_character
    :unknown(_) | :mouse(_) | :focus_gained | :focus_lost => none
  }
}

// Tells typing that the parser couldn't read from a key that it doesn't know, which begins with
// ESC.
fn was_typed(unknown: [u8]) -> Bool { unknown is [0x80..=0xff, ..] }

// In UTF-8, only C2 and C3 begin a character that's in Latin-1 and takes more than one byte.
fn is_amid_bad_character(parser: InputParser) -> Bool {
  if not parser.is_waiting() { return false }

  var flushed = copy parser
  flushed.flush()
  flushed.next() is some(:unknown(begun)) and was_typed(begun) and begun is not [0xc2 | 0xc3, ..]
}
