// understudy [--model FILE] PROGRAM [ARGUMENT...]
//
// Plays a form-filling terminal for PROGRAM, in the window that it's started in.
must only panic explicitly

import children
import cli
import exec
import io
import net
import system
import terminal
import extra/tui
import ./event_loop { Ending }
import ./form
import ./host { Host }
import ./model { Model }
import ./pen
import ./process_group
import ./session { Session }
import ./station
import ./view

// Only the window's answer opens a locked keyboard.
claim never uses station.Station.confirm except [Session.handle_answer]

// Only Send marks a change as sent, and only the host writes outside the cursor's field.
claim never uses form.Form.take_changes except [station.Station.press]
claim never uses pen.Pen.draw except [Session.hear_host]

// These two would kill the host's group before it had had its grace.
claim never uses children.Children.stop
claim never uses children.Children.stop_all

// The bytes that are waiting for the host are all in one queue, which is Host's.
claim never uses children.Children.send

// Nothing else can write to the host's line, and get ahead of the bytes that are waiting.
claim never uses net.Net.write except [Host.send, Host.wait]

// Runs a program that was written for a form-filling terminal.
data Options {
  model: cli.File?,  // the table of control codes, in place of the Tessera 80's
  program: cli.Setting,
  arguments: cli.Rest,
}

Options is cli.Cli { program as "PROGRAM", arguments as "ARGUMENT" }

type Failure { exit_code: u8, message: Text }

fn load_model(path: Path) -> Model {
  bytes = io.read(path) catch e { fail Failure { exit_code: 2, message: e.unquoted() } }
  model.parse(bytes) catch e {
    line = e.line.map(number => ":{number}") else ""
    fail Failure { exit_code: 2, message: "{path.display()}{line}: {e.problem}" }
  }
}

// Returns the exit code, which follows a shell's conventions.
fn run(options: Options) -> u8 {
  chosen = if options.model is some(file) { load_model(file.path()) } else { model.built_in() }
  command = exec.any_program(options.program.setting(), options.arguments.texts())
  modes = tui.Modes { palette: terminal.palette(:output) }
  var session = Session.new(chosen, modes, seed: Random.bytes(8).load_le64(0))

  (ending, signal) = process_group.adopting_orphans(() => {
    terminal.full_screen(process_group.grace + 3s, screen => {
      var running = Host.start(command, chosen)
      outcome = event_loop.run(screen, edit session, edit running)
      running.hang_up()
      event_loop.leave_window(screen, edit session)
      outcome
    })
  }) catch e {
    fail Failure { exit_code: 2, message: "can't use the window: {e}" }
  }

  // This takes effect when main returns.
  if signal is some(received) { Signals.exit_with_signal(received) }

  // The host's last words, such as why it crashed, would otherwise go with the full screen.
  last_screen = view.plain_text(session.station)
  if ending is :host_ended(_) and not last_screen.is_empty() { Console.print(last_screen) }

  exit_code_of(ending, options.program.text())
}

fn exit_code_of(ending: Ending, program: Str) -> u8 {
  (exit_code, problem): (u8, Text) = match ending {
    :hung_up => return 0
    :host_ended(:exited(code)) => return u8.of(code) else panic("an exit code is one byte")
    :host_ended(:killed(signal)) => {
      if not (0 < signal < 128) { panic("a signal's number is seven bits") }
      (u8(128 + signal), "was killed by signal {signal}")
    }
    :host_ended(:failed(:missing)) => (127, "wasn't found")
    :host_ended(:failed(reason)) => (126, "can't be run: {reason}")
    :host_ended(:not_runnable) => (126, "isn't a program, or has no #! line")
    :host_ended(:timed_out | :canceled | :needs_terminal | :too_large) => (126, "didn't start")
    :window_lost => (1, "was hung up on, because the window can't be used any more")
  }

  fail Failure { exit_code, message: "{program} {problem}" }
}

fn main() -> u8 {
  options = cli.read<Options>("understudy") catch e { return cli.report(e) }
  run(options) catch failure {
    io.report(failure.exit_code, "understudy: {system.unquoted_line(failure.message)}")
  }
}
