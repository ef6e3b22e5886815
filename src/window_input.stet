// Turns the window's bytes into events, and knows how long to wait for the rest of one.
import system
import extra/tui { Event, InputParser }

// `deadline` is when to stop waiting for the rest of a key's bytes.
pub type WindowInput {
  pub readonly deadline: MonotonicTime? = none,
  parser: InputParser = InputParser.new(system.no_limit),
}

pub fn WindowInput.new() -> WindowInput { WindowInput {} }

pub fn WindowInput.hear(edit self, bytes: [u8], now: MonotonicTime) -> List<Event> {
  @parser.push(bytes)
  events = @take_events()
  @deadline = @parser.next_timeout().map(timeout => now + timeout)
  events
}

// Call this when the window has nothing more to read.
pub fn WindowInput.hear_nothing(edit self, now: MonotonicTime) -> List<Event> {
  if not (@deadline is some(time) and time <= now) { return [] }

  @deadline = none
  @parser.flush()
  @take_events()
}

fn WindowInput.take_events(edit self) -> List<Event> {
  var events = List<Event>()
  while @parser.next() is some(event) { events.push(event) }
  events
}
