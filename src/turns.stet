// Reports and messages take turns, in the order that they arrive. On a large farm each keeps the
// core busy for long enough that waiting orders could miss their slots, so a message's turn lasts
// until its orders are out.
import runtime
import semaphore
import tasks
import server/listener

// While the core is busy, the runtime hears from only so many sockets each time that it polls.
const sockets_per_poll = 64

// This is well under the second by which a gateway's close has to be known.
const max_staleness = 500ms

pub shared port Turns = semaphore.Semaphore

pub fn new() -> semaphore.Semaphore { semaphore.Semaphore.new(1) }

// `work` mustn't wait for a client, since everyone else is waiting for it.
pub fn in_turn<R: Owned>(work: fn() -> R fails listener.EndReason) -> R fails listener.EndReason {
  semaphore.with_permit(Turns, () => {
    // Without a real wait, the runtime would go from turn to turn and hardly read its sockets. This
    // lets other reports get in line, and pings past them.
    _ = tasks.sleep(50us)
    work()
  }) catch tasks.CancelReason(_) {
    fail listener.EndReason.draining
  }
}

pub shared port Hearing = LastHeard { is_recent, record }

// The time before which all that happened on any socket is known.
pub data LastHeard { at: MonotonicTime? = none }

fn LastHeard.is_recent(self, now: MonotonicTime) -> Bool {
  @at is some(at) and now - at < max_staleness
}

fn LastHeard.record(edit self, at: MonotonicTime) { @at = at }

// Waits until every socket has been heard from lately. Catching up can itself be slow, as when many
// gateways have left, so it's then done again. But endless input mustn't hold a turn up for good.
pub fn catch_up_with_sockets() {
  for _ in 0..3 {
    started = Clock.monotonic()
    if Hearing.is_recent(started) { return }
    polls = (runtime.read(:handles_open) else 0) / sockets_per_poll + 1
    for _ in 0..polls { _ = tasks.sleep(1ms) }
    Hearing.record(started)
  }
}
