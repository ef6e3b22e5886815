// Turns the window's bytes into events, and knows how long to wait for the rest of one.
import system
import extra/tui { Event, InputParser }

// `deadline` is when to stop waiting for the rest of a key's bytes. `is_ahead` is whether the
// parser's next event has already been passed on.
pub type WindowInput {
  pub readonly deadline: MonotonicTime? = none,
  parser: InputParser = InputParser.new(system.no_limit),
  is_ahead: Bool = false,
}

pub fn WindowInput.new() -> WindowInput { WindowInput {} }

pub fn WindowInput.hear(edit self, bytes: [u8], now: MonotonicTime) -> List<Event> {
  @parser.push(bytes)
  var events = @take_events()
  if not @is_ahead and @begun_character() is some(event) {
    events.push(event)
    @is_ahead = true
  }

  @deadline = @parser.next_timeout().map(timeout => now + timeout)
  events
}

// Call this when the window has nothing more to read.
pub fn WindowInput.hear_nothing(edit self, now: MonotonicTime) -> List<Event> {
  if not (@deadline is some(time) and time <= now) { return [] }

  @deadline = none
  @parser.flush()
  @take_events()
}

fn WindowInput.take_events(edit self) -> List<Event> {
  var events = List<Event>()
  while @parser.next() is some(event) {
    if not replace(edit @is_ahead, false) { events.push(event) }
  }

  events
}

// Returns the start of a character that can't be in Latin-1, however it ends. That's refused
// without waiting for the rest, since the host might lock the keyboard meanwhile, and it would mark
// nothing.
fn WindowInput.begun_character(self) -> Event? {
  if not @parser.is_waiting() { return none }

  var flushed = copy @parser
  flushed.flush()
  event = try flushed.next()
  if event is :unknown([0xc4..=0xff, ..]) { event } else { none }
}
