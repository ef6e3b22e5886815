// Joins the station to the bytes of the host and of the window. It uses no ports, so its caller
// does the reading and the writing, and passes the time.
import random { Rng }
import extra/tui
import ./form { Form }
import ./keymap
import ./model { Model }
import ./question { Question }
import ./station { Key, Station, Turn }
import ./view
import ./window_input { Input, WindowInput }
import ./wire

const first_patience = 1s

// A request that the window confirm the frame for a turn. The window answers in line with its keys,
// so every key that was pressed before it had that frame arrives before the answer.
//
// `shown` is the frame's form. Only the latest probe counts, so no answer is on its way once the
// keyboard is open, where one that arrived in pieces could be typed as text.
//
// An answer can be lost, as in the middle of a paste, so a new request is made at `retry_at`.
// `patience` doubles each time, so that even a slow link's answer comes in time.
type Probe {
  turn: Turn,
  shown: ProofOnly<Form>,
  question: Question,
  patience: Duration,
  retry_at: MonotonicTime,
  was_repainted: Bool = false,
}

// `has_warned` is whether the last key was a Ctrl-Q that didn't hang up. Only another key changes
// that, so the host can't make the next Ctrl-Q ask again.
pub type Session {
  pub readonly station: Station,
  pub readonly wants_to_hang_up: Bool = false,
  has_warned: Bool = false,
  model: Model,
  decoder: wire.Decoder,
  reader: WindowInput,
  display: tui.Display,
  rng: Rng,
  probe: Probe? = none,
  last_question: Question? = none,
  outbox: List<u8> = [],
}
  // For as long as a probe can open the keyboard, the form is the one that it asked about.
  claim if @probe is some(probe) {
    probe.turn <= @station.turn
      and if @station.keyboard == :opening(probe.turn) { @station.form == probe.shown }
  }
  claim @station.form.rows == @model.rows and @station.form.columns == @model.columns
  // A page stays in the outbox until it's taken.
  claim every method except [take_outbox] { (old @outbox).is_prefix_of(@outbox) }
  // Only what the window sends can hang up, warn, or withdraw a warning.
  claim every method except [hear_window, hear_nothing, handle_input, begin_leaving] {
    @wants_to_hang_up == old @wants_to_hang_up and @has_warned == old @has_warned
  }

// `seed` has to be new for each run, or the answers to one could pass for those to the next.
pub fn Session.new(model: Model, modes: tui.Modes, seed: u64) -> Session {
  Session {
    station: Station.new(model.rows, model.columns),
    model,
    decoder: wire.Decoder.new(),
    reader: WindowInput.new(),
    display: tui.Display.new(modes),
    rng: random.new(seed),
  }
}

pub fn Session.hear_host(edit self, bytes: [u8]) {
  claim never panics except [station.next_turn]

  // The host can't open a locked keyboard, change the form under a stop, pass for the window's
  // answer, or cause a page.
  claim if @station.keyboard is :open | :paused(_) { old @station.keyboard is :open | :paused(_) }
  claim if @station.keyboard is :stopped(_) {
    @station.keyboard == old @station.keyboard and @station.form == old @station.form
  }

  claim @probe == old @probe and @outbox == old @outbox

  // The terminal obeys every command that the bytes stand for, once and in order.
  claim before wire.Decoder.push(_, _, heard) { heard == bytes }
  claim last wire.Decoder.push returned decoded
    and identical(station.after_commands(old @station, decoded), some(@station))

  commands = @decoder.push(@model, bytes)
  for at, command in commands {
    // The station has obeyed just the commands so far.
    invariant identical(station.after_commands(old @station, commands[..at]), some(@station))

    @station.obey(command)
  }
}

pub fn Session.hear_window(edit self, bytes: [u8], now: MonotonicTime) {
  for input in @reader.hear(bytes, now) { @handle_input(input) }
}

// Call this when the window has nothing more to read.
pub fn Session.hear_nothing(edit self, now: MonotonicTime) {
  for input in @reader.hear_nothing(now) { @handle_input(input) }
}

fn Session.handle_input(edit self, input: Input) {
  // A key is pressed once, and what that transmits goes behind what's waiting for the host.
  claim if not old @wants_to_hang_up and keymap.to_key(@model, input) is some(key) {
    station.after_key(old @station, key) == @station
      and @outbox == old @outbox + bytes_sent(@model, old @station, key)
  } else {
    @station.form == old @station.form and @outbox == old @outbox
  }

  // Ctrl-Q hangs up if it has just warned, or if there's nothing to lose. No other key does.
  spec is_ctrl_q = input is :key(:char('q'), :ctrl)
  claim @wants_to_hang_up
    == (old @wants_to_hang_up
      or (is_ctrl_q and (old @has_warned or has_nothing_to_lose(old @station))))

  // Otherwise it warns, and that stands until a key that isn't ignored.
  spec is_ignored = match keymap.to_key(old @model, input) {
    none => input is not :key(:char('l'), :ctrl)
    some(key) => key is :back | :go_on and old @station.keyboard is not :stopped(_)
  }

  claim @wants_to_hang_up or @has_warned == (is_ctrl_q or (old @has_warned and is_ignored))

  // A warning or a redraw leaves the lock or the stop as it is, with any keys that are being held.
  claim if is_ctrl_q or input is :key(:char('l'), :ctrl) {
    @station.keyboard == old @station.keyboard
  }

  match input {
    :answer(..) => @handle_answer(input)
    _ if @wants_to_hang_up => {}
    :key(:char('q'), :ctrl) => if @has_warned or @station.at_stake() is none {
      @wants_to_hang_up = true
    } else {
      @has_warned = true
      @station.ring_bell()
    }
    :key(:char('l'), :ctrl) => {
      @has_warned = false
      @repaint()
    }
    else => if keymap.to_key(@model, input) is some(key) and not @station.ignores(key) {
      @has_warned = false
      if @station.press(key) is some(sent) { @outbox.append(wire.encode(@model, sent)) }
    }
  }
}

spec fn has_nothing_to_lose(station: Station) -> Bool {
  not station.is_unanswered and every field in station.form.fields { field.cells == field.known }
}

// What a key would transmit, for the claim above.
fn bytes_sent(model: Model, station: Station, key: Key) -> List<u8> {
  require station.form.rows == model.rows, station.form.columns == model.columns

  var pressed = copy station
  if pressed.press(key) is some(sent) { wire.encode(model, sent) } else { [] }
}

fn Session.handle_answer(edit self, input: Input) {
  // An answer opens the keyboard only for the form that the window was shown and asked about.
  claim if @station != old @station {
    old @probe is some(probe)
      and old @station.keyboard == :opening(probe.turn)
      and @station.form == probe.shown
      and completes(input, probe.question)
  }

  claim @station.form == old @station.form and @outbox == old @outbox

  if edit @last_question is some(question) { question.hear(input) }

  edit probe = @probe else return
  probe.question.hear(input)
  if probe.question.is_answered() {
    @station.confirm(probe.turn)
    @probe = none
  }
}

fn completes(input: Input, question: Question) -> Bool {
  var answered = copy question
  answered.hear(input)
  answered.is_answered()
}

// Returns the bytes for the host that haven't been taken yet.
pub fn Session.take_outbox(edit self) -> List<u8> {
  claim result == old @outbox and @outbox == [] and @station == old @station

  replace(edit @outbox, [])
}

// Has the next `render` start afresh, as it must after a resize.
pub fn Session.repaint(edit self) {
  @display.invalidate()
  if edit @probe is some(probe) { probe.was_repainted = true }
}

// Returns what to write to a window of this many columns and rows, to bring it up to date.
pub fn Session.render(edit self, size: (Size, Size), now: MonotonicTime) -> Text {
  // The window gets a frame, perhaps a bell, and then any request. The host's bytes are only ever
  // in the frame, where the display doesn't let them act as escape sequences.
  claim last tui.Display.draw returned frame
    and last Session.request_confirmation returned request
    and (result == frame + request or result == frame + "\x07" + request)

  // A new probe is about the form that's being drawn.
  claim before view.draw(drawn, _, _) { drawn == old @station }
  claim before Session.request_confirmation { tui.Display.draw returned _ }
  claim if @probe is some(probe) {
    probe.shown == old @station.form
      or (old @probe is some(kept) and (kept.turn, kept.shown) == (probe.turn, probe.shown))
  }

  claim @station.keyboard == old @station.keyboard and @station.form == old @station.form
  claim @outbox == old @outbox

  warning = if @has_warned { @station.at_stake() } else { none }
  picture = view.draw(@station, size, warning)
  cursor = picture.cursor
  var output = @display.draw(picture)
  if @station.take_bell() { output += "\x07" }
  output + @request_confirmation(size, cursor, now)
}

fn Session.request_confirmation(
  edit self,
  size: (Size, Size),
  cursor: (Int, Int)?,
  now: MonotonicTime,
) -> Text {
  claim result == "" or (@probe is some(probe) and result == probe.question.request)

  turn = @turn_to_confirm() else return ""

  var patience = first_patience
  if @probe is some(probe) and probe.turn == turn and not probe.was_repainted {
    if now < probe.retry_at { return "" }
    patience = probe.patience * 2
  }

  // A window of one row can't answer, so the keyboard opens only after a resize.
  question = Question.new(size, cursor, edit @rng) else {
    @probe = none
    return ""
  }

  retry_at = now + patience
  @probe = Probe { turn, shown: proof_only(@station.form), question, patience, retry_at }
  question.request
}

// The window isn't asked during a paste. Its answer would be lost there, and one that came in
// pieces would pass for more of the paste, so a host that kept redrawing could make that last for
// ever.
fn Session.turn_to_confirm(self) -> Turn? {
  if @station.keyboard is :opening(turn) and not @reader.is_pasting() { turn } else { none }
}

// Returns when there's next something to do, even if nothing arrives.
pub fn Session.deadline(self) -> MonotonicTime? {
  retry_at = if @turn_to_confirm() is not none { @probe?.retry_at } else { none }
  [@reader.deadline, retry_at].filter_map(time => time).min()
}

// Stops taking keys, and returns a request for one last answer from the window.
pub fn Session.begin_leaving(edit self, size: (Size, Size)) -> Text {
  @wants_to_hang_up = true
  @probe = none
  @last_question = Question.new(size, none, edit @rng)
  @last_question?.request else ""
}

// Whether all that the window sent before that request has been read.
pub fn Session.has_left(self) -> Bool {
  if @last_question is some(question) { question.is_answered() } else { true }
}

// Returns what to write to give the window back.
pub fn Session.restore_window(edit self) -> Text { @display.restore() }
