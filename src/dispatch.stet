// The wait for a message's orders to go out, during which other work gives way. It's over once each
// gateway that it waits for has collected its order, or the time is up.
//
// Each of those gateways holds a ticket, and the wait only counts them. A set of their names would
// be simpler, but it costs every order about 5% more work.

pub type Dispatch { message_id: Int, ends: Moment, tickets_out: Size = 0 }

pub type Ticket { message_id: Int }

pub fn Dispatch.new(message_id: Int, ends: Moment) -> Dispatch { Dispatch { message_id, ends } }

// Waits for one more gateway, until it hands this back.
pub fn Dispatch.issue_ticket(edit self) -> Ticket {
  @tickets_out += 1
  Ticket { message_id: @message_id }
}

// Takes the ticket away, so that it can't count twice. One from an earlier message counts for
// nothing.
pub fn Dispatch.take_back(edit self, edit ticket: Ticket?) {
  if ticket.take()?.message_id == @message_id { @tickets_out -= 1 }
}

pub fn Dispatch.is_waiting(self, now: Moment) -> Bool { @tickets_out > 0 and now < @ends }

test "a ticket counts once, and only for its own message" {
  now = Moment.epoch()
  var earlier = Dispatch(1, ends: now + 1s), dispatch = Dispatch(2, ends: now + 1s)
  var stale: Ticket? = earlier.issue_ticket()
  var first: Ticket? = dispatch.issue_ticket(), second: Ticket? = dispatch.issue_ticket()
  dispatch.take_back(edit stale)
  for _ in 0..2 { dispatch.take_back(edit first) }
  expect dispatch.is_waiting(now) and not dispatch.is_waiting(now + 1s)

  dispatch.take_back(edit second)
  expect not dispatch.is_waiting(now)
}
