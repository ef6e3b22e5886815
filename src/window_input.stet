// Turns the window's bytes into events, and knows how long to wait for the rest of one.
import system
import extra/tui { Event, InputParser }

// A paste is over once nothing more of it has arrived for this long.
const paste_patience = 2s

// The event for such a paste is this start marker, as an `unknown`. The parser never makes that.
pub const unfinished_paste = "\x1b[200~"

// rxvt ends a numbered key with `$` for Shift, as in Shift-F11, and begins it with another ESC for
// Alt. None of those means anything here, but the parser would take what follows as part of most.
const rxvt_shifted_keys: List<Text> = List
  .filled_by(34, index => index + 1)
  .flat_map(number => { ["\x1b[{number}$", "\x1b\x1b[{number}$"] })

// `deadline` is when to stop waiting for the rest of a key or a paste. `is_ahead` is whether the
// parser's next event has already been passed on.
pub type WindowInput {
  pub readonly deadline: MonotonicTime? = none,
  parser: InputParser = InputParser.new(system.no_limit),
  is_ahead: Bool = false,
}

pub fn WindowInput.new() -> WindowInput { WindowInput {} }

pub fn WindowInput.hear(edit self, bytes: [u8], now: MonotonicTime) -> List<Event> {
  // The host can cause answers, so they don't count as more of a paste.
  keeps_deadline = @is_pasting() and has_only_answers(bytes)
  @parser.push(bytes)
  var events = @take_events()
  if not @is_ahead and @begun_character() is some(event) {
    events.push(event)
    @is_ahead = true
  }

  patience = if @is_pasting() { paste_patience } else { @parser.next_timeout() }
  if not keeps_deadline { @deadline = patience.map(time => now + time) }
  events
}

pub fn WindowInput.is_pasting(self) -> Bool { @parser.bytes_to_end_paste() is not none }

fn has_only_answers(bytes: [u8]) -> Bool {
  var parser = InputParser.new(system.no_limit)
  parser.push(bytes)
  while parser.next() is some(event) {
    if event is not :answer(..) { return false }
  }

  not parser.is_waiting() and parser.bytes_to_end_paste() is none
}

// Call this when the window has nothing more to read.
pub fn WindowInput.hear_nothing(edit self, now: MonotonicTime) -> List<Event> {
  if not (@deadline is some(time) and time <= now) { return [] }

  if @is_pasting() {
    self = WindowInput.new()
    return [:unknown(copy unfinished_paste.bytes)]
  }

  @deadline = none
  @parser.flush()
  @take_events()
}

fn WindowInput.take_events(edit self) -> List<Event> {
  var events = List<Event>()
  while @next_event() is some(event) {
    if not replace(edit @is_ahead, false) { events.push(event) }
  }

  events
}

fn WindowInput.next_event(edit self) -> Event? {
  while rxvt_shifted_keys.any(key => @parser.skip_sequence(key)) {}
  @parser.next()
}

// Returns the start of a character that can't be in Latin-1, however it ends. That's refused
// without waiting for the rest, since the host might lock the keyboard meanwhile, and it would mark
// nothing.
fn WindowInput.begun_character(self) -> Event? {
  if not @parser.is_waiting() { return none }

  var flushed = copy @parser
  flushed.flush()
  event = try flushed.next()
  if event is :unknown([0xc4..=0xff, ..]) { event } else { none }
}
