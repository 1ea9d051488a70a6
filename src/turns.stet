// Reports and messages take turns, in the order that they arrive. On a large farm each keeps the
// core busy for long enough that waiting orders could miss their slots, so a message's turn lasts
// until its orders are out.
import runtime
import semaphore
import tasks
import server/listener

// The longest that turns may follow one another without the runtime polling its sockets.
const max_time_unpolled = 2ms

// While the core is busy, the runtime hears from only so many sockets at each poll.
const sockets_per_poll = 64

// This is well under the second by which a gateway's close has to be known.
const max_time_behind = 500ms

pub shared port Turns = semaphore.Semaphore

pub fn new() -> semaphore.Semaphore { semaphore.Semaphore.new(1) }

// When a turn last let the runtime poll, and the time up to which every socket has been heard from.
pub shared port Polled = LastTime { was_within, record }
pub shared port CaughtUp = LastTime { was_within, record }

pub data LastTime { at: MonotonicTime? = none }

fn LastTime.was_within(self, span: Duration, now: MonotonicTime) -> Bool {
  @at is some(at) and now - at < span
}

fn LastTime.record(edit self, at: MonotonicTime) { @at = at }

// `work` mustn't wait for a client, since everyone else is waiting for it.
pub fn in_turn<R: Owned>(work: fn() -> R fails listener.EndReason) -> R fails listener.EndReason {
  semaphore.with_permit(Turns, () => {
    allow_a_poll()
    work()
  }) catch tasks.CancelReason(_) {
    fail listener.EndReason.draining
  }
}

// Without a real wait, the runtime would go from turn to turn and hardly read its sockets. This
// lets other reports get in line, and pings past them.
fn allow_a_poll() {
  if Polled.was_within(max_time_unpolled, Clock.monotonic()) { return }
  _ = tasks.sleep(50us)
  Polled.record(Clock.monotonic())
}

// Waits until every socket has been heard from lately. Catching up can itself be slow, as when many
// gateways have left, so it's then done again. But endless input mustn't hold a turn up for good.
pub fn catch_up_with_sockets() {
  for _ in 0..3 {
    started = Clock.monotonic()
    if CaughtUp.was_within(max_time_behind, started) { return }
    polls = (runtime.read(:handles_open) else 0) / sockets_per_poll + 1
    for _ in 0..polls { _ = tasks.sleep(1ms) }
    CaughtUp.record(started)
  }
}
