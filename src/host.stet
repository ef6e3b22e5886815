// The old program, on a pseudo-terminal that stands in for its serial line.
import children { Children }
import exec
import system
import tasks
import ./model { Model }

// How long the host gets to tidy up after a hang-up, before it's killed.
pub const grace = 2s

// There's only ever this one child.
const key = 0

pub type Host { process: Children<Int> }

pub type News = output(List<u8>) | ended(exec.ExitStatus)

// If the program can't be started, that's the first news of it.
pub fn Host.start(command: Command, model: Model) -> Host {
  options = exec.Start {
    input: :terminal,
    output: :terminal,
    error: :terminal,
    rows: model.rows,
    columns: model.columns,
    terminal_modes: raw_line(),
    settings: [exec.any_env("TERM", model.name)],
  }

  var process = Children<Int>.new(system.no_limit)
  _ = process.add(key, exec.start(command, options), stop: exec.StopOptions { signal: :hup, grace })
  Host { process }
}

// Any byte may be part of a code or an address, so the kernel mustn't echo one, translate it or
// take it for a signal. By default the ETX that ends a page would be Ctrl-C.
fn raw_line() -> exec.TerminalModes {
  var modes = exec.TerminalModes {}
  modes.set([:icrnl, :ixon, :iutf8, :opost, :isig, :icanon, :echo, :iexten], false)
  modes
}

// Writes what has been sent, and waits for news. Canceling it loses nothing.
pub fn Host.wait(edit self) { @process.wait() }

pub fn Host.next(edit self) -> News? {
  match try @process.next() {
    :output(_, bytes) | :error(_, bytes) => :output(bytes)
    :exited(_, outcome) => :ended(outcome.status)
    :writable(_) => panic("the queue has no limit")
  }
}

// Queues the bytes for `wait`. If the host has closed the line, they go nowhere, and the keyboard
// stays locked for want of an answer.
pub fn Host.send(edit self, bytes: [u8]) { _ = @process.send(key, bytes) }

pub fn Host.hang_up(edit self) {
  // A host with input still queued would be killed with no grace, so that's written first.
  tasks.limit_waits(0s, () => @process.wait())
  @process.stop_all()
}
