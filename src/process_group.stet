// Ends the host's process group, and reaps the processes that it leaves behind.
import exec { Exec }
import sockets
import tasks
import unix { ProcessControl }

// How long the group gets to tidy up after a hang-up, before it's killed.
pub const grace = 2s

// How long to wait for it to go once it has been killed.
const time_to_die = 1s

const poll_interval = 10ms

type GroupId = Int where it > 1

// Sends SIGHUP to the leader's group, and kills whatever is left of it after the grace. `meanwhile`
// runs during the grace, and mustn't return until it's canceled.
//
// `Children.stop_all` won't do, since it kills the group once its leader and the line have gone.
pub fn hang_up(leader: exec.ChildId, meanwhile: fn()) {
  group = GroupId.of(Exec.pid(leader)) else panic("a child that isn't reaped has its process ID")
  Exec.defer_reaping(leader, false)

  // A process that's stopped can't act on SIGHUP until it's continued.
  _ = Exec.signal(leader, :hup, true)
  _ = Exec.signal(leader, :cont, true)

  // A second SIGINT would end this program at once, and the host with it.
  (has_ended, _) = sockets.ignore_signals([:int], () => tasks.uncanceled(grace, () => {
    tasks.race(() => wait_for_group(leader, group), () => meanwhile())
  }))

  if not has_ended {
    _ = ProcessControl.signal_group(group, :kill)
    _ = tasks.uncanceled(time_to_die, () => wait_for_group(leader, group))
  }
}

// Returns false if time runs out first. Only a signal can ask whether a group has any process left,
// and SIGURG does nothing to one. Even a process that has exited counts, until it's reaped.
fn wait_for_group(leader: exec.ChildId, group: GroupId) -> Bool {
  if exec.wait_for_end(leader) is :timed_out { return false }

  loop {
    reap_orphans()
    if ProcessControl.signal_group(group, :urg) is :failed(:missing) { return true }
    if tasks.sleep(poll_interval) is not :woke { return false }
  }
}

// Runs `f`, and reaps the host's orphans meanwhile. A container's init may do that late or never,
// and a hang-up would then wait for processes that had already ended.
pub fn adopting_orphans<R: Owned, E>(f: fn() -> R fails E) -> R {
  _ = Exec.adopt_orphans()
  sockets.receive_signals([:chld], signals => {
    tasks.cancel_when(f, () => {
      while signals.next() is not none { reap_orphans() }
    })
  })
}

fn reap_orphans() {
  while Exec.reap() is :exited(..) | :killed(..) {}
}
