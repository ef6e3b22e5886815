// Joins the station to the bytes of the host and of the window. It uses no ports, so its caller
// does the reading and the writing, and passes the time.
import system
import extra/tui
import ./keymap
import ./model { Model }
import ./station { Station, Turn }
import ./view
import ./wire

const first_patience = 1s

// A request that the window confirm the frame for a turn. The window answers in line with its keys,
// so every key that was pressed before it had that frame arrives before the answer.
//
// An answer can be lost, as in the middle of a paste, so the request is made again at `retry_at`.
// `patience` doubles each time, so that even a slow link's answer comes in time.
type Probe { turn: Turn, receipt: tui.Receipt, patience: Duration, retry_at: MonotonicTime }

// `flush_at` is when to stop waiting for the rest of a key's bytes.
pub type Session {
  pub readonly station: Station,
  pub readonly wants_to_hang_up: Bool = false,
  model: Model,
  decoder: wire.Decoder,
  parser: tui.InputParser,
  flush_at: MonotonicTime? = none,
  display: tui.Display,
  probe: Probe? = none,
  last_receipt: tui.Receipt? = none,
  outbox: List<u8> = [],
}

pub fn Session.new(model: Model, modes: tui.Modes) -> Session {
  Session {
    station: Station.new(model.rows, model.columns),
    model,
    decoder: wire.Decoder.new(),
    parser: tui.InputParser.new(system.no_limit),
    display: tui.Display.new(modes),
  }
}

pub fn Session.hear_host(edit self, bytes: [u8]) {
  for command in @decoder.push(@model, bytes) { @station.obey(command) }
}

pub fn Session.hear_window(edit self, bytes: [u8], now: MonotonicTime) {
  @parser.push(bytes)
  @handle_events()
  @flush_at = @parser.next_timeout().map(timeout => now + timeout)
}

// Call this when the window has nothing more to read.
pub fn Session.hear_nothing(edit self, now: MonotonicTime) {
  if @flush_at is some(time) and time <= now {
    @flush_at = none
    @parser.flush()
    @handle_events()
  }
}

fn Session.handle_events(edit self) {
  while @parser.next() is some(event) {
    match event {
      :answer(..) => @handle_answer(event)
      _ if @wants_to_hang_up => {}
      :key(:char('q'), :ctrl) => @wants_to_hang_up = true
      :key(:char('l'), :ctrl) => @repaint()
      else => if keymap.to_key(@model, event) is some(key) and @station.press(key) is some(sent) {
        @outbox.append(wire.encode(@model, sent))
      }
    }
  }
}

fn Session.handle_answer(edit self, event: tui.Event) {
  if edit @last_receipt is some(receipt) { receipt.handle_event(event) }

  edit probe = @probe else return
  probe.receipt.handle_event(event)
  if probe.receipt.is_confirmed() {
    @station.confirm(probe.turn)
    @probe = none
  }
}

// Returns the bytes for the host that haven't been taken yet.
pub fn Session.take_outbox(edit self) -> List<u8> { replace(edit @outbox, []) }

// Has the next `render` start afresh, as it must after a resize.
pub fn Session.repaint(edit self) {
  @display.invalidate()
  @probe = none
}

// Returns what to write to a window of this many columns and rows, to bring it up to date.
pub fn Session.render(edit self, size: (Size, Size), now: MonotonicTime) -> Text {
  var output = @display.draw(view.draw(@station, size))
  if @station.take_bell() { output += "\x07" }
  output + @request_confirmation(now)
}

fn Session.request_confirmation(edit self, now: MonotonicTime) -> Text {
  :opening(turn) = @station.keyboard else {
    @probe = none
    return ""
  }

  var patience = first_patience
  if @probe is some(probe) and probe.turn == turn {
    if now < probe.retry_at { return "" }
    patience = probe.patience * 2
  }

  // A window of one row can't answer, so the keyboard opens only after a resize.
  @probe = @display.request_receipt()
    .map(receipt => { Probe { turn, receipt, patience, retry_at: now + patience } })

  if @probe is some(probe) { probe.receipt.request } else { "" }
}

// Returns when there's next something to do, even if nothing arrives.
pub fn Session.deadline(self) -> MonotonicTime? {
  [@flush_at, @probe?.retry_at].filter_map(time => time).min()
}

// Stops taking keys, and returns a request for one last answer from the window.
pub fn Session.begin_leaving(edit self) -> Text {
  @wants_to_hang_up = true
  @probe = none
  @last_receipt = @display.request_receipt()
  @last_receipt?.request else ""
}

// Whether all that the window sent before that request has been read.
pub fn Session.has_left(self) -> Bool {
  if @last_receipt is some(receipt) { receipt.is_confirmed() } else { true }
}

// Returns what to write to give the window back.
pub fn Session.restore_window(edit self) -> Text { @display.restore() }
