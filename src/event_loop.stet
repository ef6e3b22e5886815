// Carries bytes between the host, the session and the window, until one of them ends.
import exec
import io
import tasks
import terminal { Screen }
import ./host { Host }
import ./session { Session }

pub type Ending = host_ended(exec.ExitStatus) | hung_up | window_lost

const read_size = 4096
const time_to_leave = 1s

pub fn run(screen: Screen, edit session: Session, edit host: Host) -> Ending {
  // No key is used until the session has heard all that has been read from the host.
  claim before Session.hear_window { has_heard_host() }
  claim before Session.hear_nothing { has_heard_host() }

  // The host gets what the session has for it, once, and nothing else, before the next wait.
  claim before Host.send(_, bytes) { last Session.take_outbox returned outbox and outbox == bytes }
  claim before Host.send {
    after Host.send returned _ { Session.take_outbox called }
  }

  claim before Host.wait {
    after Session.take_outbox returned outbox { outbox.is_empty() or Host.send(_, outbox) called }
  }

  claim before Host.wait {
    after Session.hear_window returned _ { Session.take_outbox called }
  }

  // The window gets what the session renders, and nothing else.
  claim before show(output) { last Session.render returned rendered and rendered == output }
  claim never uses Stdout except [show, Screen.wait_for_resize]

  while not session.wants_to_hang_up and not tasks.is_canceled() {
    if not show(session.render(screen.size(), Clock.monotonic())) {
      return if tasks.is_canceled() { :hung_up } else { :window_lost }
    }

    timeout = session.deadline().map(time => time - Clock.monotonic()) else forever
    (_, input, was_resized, _) = tasks.race(
      () => host.wait(),
      () => Stdin.read(read_size),
      () => screen.wait_for_resize(),
      () => tasks.sleep(timeout),
    )

    // Obeying the host takes time, in which more may arrive from the window.
    now = Clock.monotonic()

    // The host goes first, so that no page is sent for a form that it has already replaced.
    while host.next() is some(news) {
      match news {
        :output(bytes) => session.hear_host(bytes)
        :ended(status) => return :host_ended(status)
      }
    }

    match input {
      :ok(bytes) => session.hear_window(bytes, now)
      :timed_out | :canceled => session.hear_nothing(now)
      :closed | :failed(_) | :malformed => return :window_lost
    }

    if was_resized { session.repaint() }

    outbox = session.take_outbox()
    if not outbox.is_empty() { host.send(outbox) }
  }

  :hung_up
}

// Whether the host's news has been passed on, to the last item, since it was last waited for.
spec fn has_heard_host() -> Bool {
  (last Host.next returned none)
    and (after Host.wait returned _ { Host.next called })
    and after Host.next returned some(:output(bytes)) { Session.hear_host(_, bytes) called }
}

// Reads and drops what the window has sent so far, and turns its modes off. Otherwise the shell
// would get the keys that were meant for the host, and any answer that's still on its way.
pub fn leave_window(screen: Screen, edit session: Session) {
  if show(session.begin_leaving(screen.size())) {
    tasks.limit_waits(time_to_leave, () => {
      while not session.has_left() and Stdin.read(read_size) is :ok(bytes) {
        session.hear_window(bytes, Clock.monotonic())
      }
    })
  }

  _ = show(session.restore_window())
}

// Returns false if the window has gone, or if a signal came while waiting for a slow one.
fn show(output: Str) -> Bool {
  if not output.is_empty() {
    io.write_stdout(output) catch _ { return false }
  }

  true
}
