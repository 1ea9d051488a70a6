// Keeps replaced reports from filling the memory, and gets it back once their slots have passed.
import runtime
import shared_state
import tasks
import server/config
import ./state { Shared }

// These were measured, and rounded up.
const bytes_per_held_name = 200
const bytes_per_robot = 600  // to add it to the roster, or to make it a lost one

// Runs until it's canceled, so that memory comes back even if nobody reports.
pub fn keep_forgetting() {
  while tasks.sleep(250ms) is :woke {
    // Otherwise a lack of memory here would end the process.
    tasks.isolated(() => {
      while forget_some() {}
    }) catch stop {
      Log.line("couldn't forget replaced reports, and will try again: {stop}")
    }
  }
}

// Whether there's memory for a report of so many robots, once all that can be has been forgotten.
pub fn make_room(robots: Size) -> Bool {
  while not has_room(robots) {
    if not forget_some() { return false }
  }

  true
}

// Returns false if there was nothing to forget, or the task has been canceled.
fn forget_some() -> Bool {
  if not shared_state.read(Shared, state => state.can_forget_passed_slots()) { return false }
  shared_state.change(Shared, (state, _) => state.forget_passed_slots())
  tasks.sleep(0s) is :woke
}

// Past 75% of its memory limit, the runtime refuses even a sign-out. So a report has to leave room
// for all that can't be turned away.
fn has_room(robots: Size) -> Bool {
  load = shared_state.read(Shared, state => state.load())

  // A change is drafted and then copied, so it takes twice its size for a moment.
  widest_change = 2 * max(robots, load.widest_reach)
  for_robots = (robots + widest_change + load.robots_to_remember) * bytes_per_robot

  // Even a short report can make a large table grow by an eighth at once.
  for_growth = (runtime.read(:memory_limit) else 0) / 16

  // A table shrinks only when it's nearly empty, so forgetting a name may free nothing. But it does
  // free this, which lets reports in again.
  for_held_names = load.held_names * bytes_per_held_name
  config.has_memory_for_growth(for_robots + for_growth + for_held_names)
}
