// The way to each gateway, which outlasts its connections: which connection speaks for it, and the
// orders that it's still owed. What callers may rely on is claimed in state.stet.
import shared_state { Table, Tx, Visitor }
import tasks
import ./dispatch { Dispatch, Ticket }
import ./radio { Period, Slot }

// These are written without another look at the clock, or a turn for other tasks.
pub const max_orders_at_once = 100

const link_changed = tasks.Notify.new()

// One connection of a gateway. Only the gateway's latest one speaks for it.
pub data Session { name: Text, number: Int }

// Wakes a gateway's task when there's something for it to do.
pub fn Session.news(self) -> tasks.Notify { link_changed.derive_from_text(@name) }

pub data Frame { id: Int, topic: Text, payload: Text }
pub data Order { slot: Slot, frame: Frozen<Frame> }

data Link {
  latest_session: Int = 0,
  unsent: List<Order> = [],   // An order stays here until all of its line has been written.
  is_mid_line: Bool = false,  // The latest connection is open, and has part of the first one.
  ticket: Ticket? = none,     // from a message that waited for its order to be collected
}

pub type Links {
  by_name: Table<Text, Link> = Table(),
  dispatch: Dispatch = Dispatch(0, ends: Moment.epoch()),  // the last message's
}

pub spec fn Links.latest_session(self, name: Str) -> Int {
  @by_name.get(name)?.latest_session else 0
}

pub spec fn Links.unsent_to(self, name: Str) -> [Order] {
  if @by_name.get(name) is some(link) { link.unsent } else { [] }
}

pub spec fn Links.is_mid_line(self, name: Str) -> Bool {
  @by_name.get(name)?.is_mid_line else false
}

pub fn Links.new() -> Links { Links {} }

pub fn Links.visit_tables(edit self, edit visitor: Visitor) { @by_name.visit(edit visitor) }

// An order that the old connection is partway through is left for that one to finish.
pub fn Links.open_session(edit self, edit tx: Tx, name: Str) -> Session {
  edit link = @by_name.get_or_insert(name, Link {})
  if link.is_mid_line { link.unsent.remove(0) }
  link.latest_session += 1
  session = Session { name, number: link.latest_session }
  tx.wake_all(session.news())
  session
}

// No connection will finish a line that was begun, so if it's still queued it's written again.
pub fn Links.abandon_line(edit self, name: Str) { @by_name.at_to_edit(name).is_mid_line = false }

pub fn Links.is_replaced(self, session: Session) -> Bool {
  @by_name.at(session.name).latest_session != session.number
}

pub fn Links.has_orders(self, session: Session, up_to_id: Int?) -> Bool {
  link = @by_name.at(session.name)
  link.latest_session == session.number
    and link.unsent.first() is some(oldest)
    and (up_to_id is not some(id) or oldest.frame.id <= id)
}

// Queues an order for each of these gateways, and starts the wait for them to be collected.
pub fn Links.hand_out(
  edit self,
  edit tx: Tx,
  frame: Frozen<Frame>,
  slots: [(Slot, Text)],
  wait_ends: Moment,
) {
  proved require slots.all_distinct(((_, name)) => name)
  claim every (slot, name) in slots {
    @unsent_to(name) == (old self).unsent_to(name) + [Order { slot, frame }]
  }

  claim every other: Text {
    @unsent_to(other) == (old self).unsent_to(other) or any (_, name) in slots { name == other }
  }

  claim every name: Text {
    @latest_session(name) == (old self).latest_session(name)
      and @is_mid_line(name) == (old self).is_mid_line(name)
  }

  @dispatch = Dispatch(frame.id, ends: wait_ends)
  for at, (slot, name) in slots {
    invariant every (done_slot, done) in slots[..at] {
      @unsent_to(done) == (old self).unsent_to(done) + [Order { slot: done_slot, frame }]
    }

    invariant every other: Text {
      @unsent_to(other) == (old self).unsent_to(other)
        or any (_, done) in slots[..at] { done == other }
    }

    // A gateway that still has an earlier order to write is stuck, and isn't waited for again.
    edit link = @by_name.at_to_edit(name)
    if link.unsent.is_empty() { link.ticket = @dispatch.issue_ticket() }
    link.unsent.push(Order { slot, frame })
    tx.wake_all(link_changed.derive_from_text(name))
  }
}

pub fn Links.is_dispatching(self, now: Moment) -> Bool { @dispatch.is_waiting(now) }

// Drops each order whose slot has begun, since it's too late to carry that out. Returns the oldest
// of the rest, which stay queued until they're marked as written.
pub fn Links.collect(
  edit self,
  edit tx: Tx,
  name: Str,
  now: Moment,
  slot_ms: Period,
) -> List<Order> {
  edit link = @by_name.at_to_edit(name)
  @dispatch.take_back(edit link.ticket)
  queued = link.unsent.size
  link.unsent.retain(order => order.slot * slot_ms >= now.ms())
  if link.unsent.size < queued {
    tx.log_after_commit("gateway {name} missed {queued - link.unsent.size} of its slots")
  }

  copy link.unsent.first_items(max_orders_at_once)
}

pub fn Links.mark_written(edit self, name: Str, count: Size, is_mid_line: Bool) {
  edit link = @by_name.at_to_edit(name)
  link.unsent.remove_range(0, count)
  link.is_mid_line = is_mid_line
}
