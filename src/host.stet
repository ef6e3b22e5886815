// The old program, on a pseudo-terminal that stands in for its serial line.
import children { Children }
import exec { Exec }
import net { Net }
import tasks
import ./model { Model }
import ./process_group

const poll_interval = 10ms

// There's only ever this one child.
const key = 0

// `line` is our end of the pseudo-terminal, and `unsent` is what it hasn't had room for yet.
pub type Host { process: Children<Int>, line: net.ConnId?, unsent: List<u8> = [] }
  claim every method { @line == old @line }
  claim every method except [wait, send] { @unsent == old @unsent }

pub type News = output(List<u8>) | ended(exec.ExitStatus)

// If the program can't be started, that's the first news of it.
pub fn Host.start(command: Command, model: Model) -> Host {
  options = exec.Start {
    input: :terminal,
    output: :terminal,
    error: :terminal,
    rows: model.rows,
    columns: model.columns,
    terminal_modes: raw_line(),
    settings: [exec.any_env("TERM", model.name)],
  }

  started = exec.start(command, options)
  line = if started is :started(child) { Exec.stream(child, :input) } else { none }
  var process = Children<Int>.new(max_queued_bytes: 0)
  _ = process.add(key, started)
  Host { process, line }
}

// Any byte may be part of a code or an address, so the kernel mustn't echo one, translate it or
// take it for a signal. By default the ETX that ends a page would be Ctrl-C.
fn raw_line() -> exec.TerminalModes {
  var modes = exec.TerminalModes {}
  modes.set([:icrnl, :ixon, :iutf8, :opost, :isig, :icanon, :echo, :iexten], false)
  modes
}

// Waits for news, or until the rest of a long page has been written. Canceling it loses nothing.
pub fn Host.wait(edit self) {
  // The waiting bytes are offered to the line once, and just those that went stop waiting.
  claim never uses Net.write except [write_until_canceled, Children.wait]
  claim write_until_canceled.calls.size <= 1
  claim before write_until_canceled(line, bytes) { line == old @line and bytes == old @unsent }
  claim if (old @unsent).is_empty() {
    @unsent == []
  } else {
    any write_until_canceled returned count {
      0 <= count <= (old @unsent).size and @unsent == (old @unsent)[count..]
    }
  }

  if @unsent.is_empty() { return @process.wait() }

  (_, count) = tasks.race(() => @process.wait(), () => write_until_canceled(@line, @unsent))
  @unsent.remove_range(0, count)
}

// Returns how many of the bytes have gone. It polls, since only one task may wait on the line.
fn write_until_canceled(line: net.ConnId?, bytes: [u8]) -> Int {
  claim 0 <= result <= bytes.size
  claim if line is not none { written() == bytes[..result] }

  var count = write_now(line, bytes)
  while count < bytes.size and tasks.sleep(poll_interval) is :woke {
    count += write_now(line, bytes[count..])
  }

  count
}

// Writes what the line has room for, and returns how many bytes have gone. If the host has closed
// the line, they go nowhere, and the keyboard stays locked for want of an answer.
fn write_now(line: net.ConnId?, bytes: [u8]) -> Int {
  claim 0 <= result <= bytes.size
  claim if line is not none { written() == bytes[..result] }

  if line is some(open) and Net.write_some(open, bytes) is :sent(count) {
    count
  } else {
    bytes.size
  }
}

// The bytes that have gone down the line during this call, or nowhere once it's closed.
spec fn written() -> [u8] {
  Net.write_some.calls.flat_map(call => {
    if call.result is some(:sent(count)) {
      call.args.bytes.first_items(count)
    } else {
      call.args.bytes
    }
  })
}

pub fn Host.next(edit self) -> News? {
  match try @process.next() {
    :output(_, bytes) | :error(_, bytes) => :output(bytes)
    :exited(_, outcome) => :ended(outcome.status)
    :writable(_) => panic("no input is queued there")
  }
}

// Writes what it can at once, and keeps the rest for `wait`.
pub fn Host.send(edit self, bytes: [u8]) {
  // No byte is lost, repeated or moved ahead of another.
  claim if @line is not none { written() + @unsent == old @unsent + bytes }

  @unsent.extend(bytes)
  @unsent.remove_range(0, write_now(@line, @unsent))
}

// Ends the host's process group, and keeps the line open until then. This does nothing if the host
// has ended by itself.
pub fn Host.hang_up(take self) {
  leader = @process.child(key) else return
  process_group.hang_up(leader, () => discard_output(@line))
}

// Runs until it's canceled, so that no process is held up by a full line while it tidies up.
fn discard_output(line: net.ConnId?) {
  var bytes = List<u8>()
  while line is some(open) and Net.read(open, edit bytes, 65536) is :ok(_) { bytes.clear() }
  _ = tasks.sleep(forever)
}
