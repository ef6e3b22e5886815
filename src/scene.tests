// The real program on a simulated machine, between a scripted host and a window.
import exec { Exec, ScriptStep }
import extra/tui
import server/scenarios { HostProcess, start_command, wait }
import ./main { with_machine }

with scenarios

// The two ways that Ctrl-Q warns, and the reason for a stop at a marked field.
pub const not_answered = "Not answered yet. Ctrl-Q again to hang up"
pub const not_sent = "Not sent. Ctrl-Q again to hang up"
pub const refused = "Some typing was refused"

// Opens a window on a host that takes these steps, and then neither answers nor ends.
pub fn with_host(steps: List<ScriptStep>, scene: fn(edit Window)) {
  with_machine(steps + [:sleep(1h)], 9, () => {
    var window = Window.open("stock")
    scene(edit window)
  })
}

// Ballet is a text field of ten cells, and Owned is a numeric field of four.
pub fn show_card(ballet: Str = "", owned: Str = "") -> ScriptStep {
  :stdout("\x0cBallet \x1bT* {ballet}\nOwned \x1bN$!{owned}\x1bU")
}

pub fn ballet_page(text: Str) -> Text { "\x02\x1f '{text}\x03" }

pub fn owned_page(text: Str) -> Text { "\x02\x1f!&{text}\x03" }

pub const read_page: ScriptStep = :read_until("\x03")
pub const unlock: ScriptStep = :stdout("\x1bU")

// After half a second, the host locks the keyboard for a second, and draws nothing.
pub const brief_lock: List<ScriptStep> = [:sleep(500ms), :stdout("\x1bL"), :sleep(1s), unlock]

// The host sends this every half second.
pub fn chatter(output: Str) -> List<ScriptStep> {
  var steps = List<ScriptStep>()
  for _ in 0..20 { steps += [:sleep(500ms), :stdout(output)] }
  steps
}

// The program in a window that answers its queries. `shown` counts the bytes that it has drawn.
pub data Window { process: HostProcess, pane: tui.Pane, shown: Size = 0 }

pub fn Window.open(arguments: Str) -> Window {
  process = start_command(arguments, has_terminal: true)
  var window = Window { process, pane: tui.Pane.new(80, 24, 0) }
  window.run_for(100ms)
  window
}

pub fn Window.run_for(edit self, time: Duration) {
  for _ in 0..5 {
    wait(time / 5)
    answers = @catch_up()
    if not answers.is_empty() { @process.type_text(answers) }
  }
}

// Draws what the program has written, and returns the answers to its queries.
pub fn Window.catch_up(edit self) -> Text {
  output = @process.terminal_output()
  @pane.push(output.bytes[replace(edit @shown, output.size)..])
}

pub fn Window.press(edit self, keys: [u8]) {
  @process.type_bytes(keys)
  @run_for(100ms)
}

pub fn Window.shows(self, text: Str) -> Bool { @pane.frame(0).text().contains(text) }

pub fn Window.line(self, row: Size) -> Text { @pane.frame(0).text().lines()[row].trim_end() }

// Returns what's shown in red, from the top down.
pub fn Window.red_fields(self) -> List<Text> {
  runs = @pane.frame(0).runs().flat_map(row => row.filter(run => run.style.color is :red))
  runs.map(run => "{run.text.trim_end()}")
}

pub fn Window.is_stopped(self, reason: Str) -> Bool {
  @line(23) == " STOPPED | {reason} | Esc: back | Ctrl-Y: go on | Ctrl-Q: hang up"
}

pub fn Window.bells(self) -> Int { @process.terminal_output().count("\x07") }

pub fn Window.expect_hang_up(self) {
  expect @process.wait_for_exit(5s) == 0 and Exec.signals.first() == :hup
}
