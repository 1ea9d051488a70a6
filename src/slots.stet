// Gives each of a message's gateways a time slot.
import ./radio { Slot }
import ./reserve { Kind, Reserve }
import ./site { Site, interfere }

pub data Transmission { gateway: Size, slot: Slot }

// A chosen gateway, with its first open slot after its earlier urgent ones, and its first after
// those of both kinds. No gap before that is filled, except by an urgent message in a reserved
// slot, since "start" could then reach a robot after the "stop" that followed it.
pub data Turn { gateway: Size, kind: Kind, after_urgent: Slot, after_all: Slot }

pub spec fn Turn.allows(self, reserve: Reserve, slot: Int) -> Bool {
  if reserve.has_slot(slot) {
    @kind is :urgent and slot >= @after_urgent
  } else {
    slot >= @after_all
  }
}

// The first slot that's allowed from this one on. It doesn't step through the queue to find it.
fn Turn.next_slot(self, reserve: Reserve, from: Slot) -> Slot {
  claim result >= from and @allows(reserve, result)
  claim every slot in from..result { not @allows(reserve, slot) }

  unreserved = reserve.next_unreserved(max(from, @after_all))
  if @kind is :urgent and reserve.next_slot(max(from, @after_urgent)) is some(reserved) {
    min(reserved, unreserved)
  } else {
    unreserved
  }
}

// Each gateway, in turn, gets the first slot that it can use.
pub fn assign(site: Site, reserve: Reserve, turns: [Turn], first_open: Slot) -> List<Transmission> {
  proved require every turn in turns { turn.gateway < site.reports.size }
  claim result.size == turns.size and every at, sent in result {
    sent.gateway == turns[at].gateway
      and sent.slot >= first_open
      and turns[at].allows(reserve, sent.slot)
  }

  claim never_collide(site, result)
  claim every at, sent in result {
    every slot in first_open..sent.slot {
      not turns[at].allows(reserve, slot) or is_taken_near(site, result[..at], sent.gateway, slot)
    }
  }

  var assigned = List<Transmission>()
  for turn in turns {
    taken = slots_taken_near(site, assigned, turn.gateway)
    var slot = turn.next_slot(reserve, first_open)
    while taken.has(slot) {
      invariant slot >= first_open and turn.allows(reserve, slot)
      invariant every passed in first_open..slot {
        not turn.allows(reserve, passed) or taken.has(passed)
      }

      slot = turn.next_slot(reserve, slot + 1)
    }

    assigned.push(Transmission { gateway: turn.gateway, slot })
  }

  assigned
}

pub spec fn never_collide(site: Site, transmissions: [Transmission]) -> Bool {
  every i, a in transmissions {
    every j, b in transmissions {
      if i != j and must_take_turns(site, a.gateway, b.gateway) { a.slot != b.slot }
    }
  }
}

pub spec fn is_taken_near(site: Site, assigned: [Transmission], gateway: Size, slot: Int) -> Bool {
  any sent in assigned {
    sent.slot == slot and must_take_turns(site, gateway, sent.gateway)
  }
}

pub spec fn must_take_turns(site: Site, a: Size, b: Size) -> Bool {
  a < site.reports.size
    and b < site.reports.size
    and (a == b or interfere(site.reports[a], site.reports[b]))
}

fn slots_taken_near(site: Site, assigned: [Transmission], gateway: Size) -> Set<Slot> {
  proved require gateway < site.reports.size
  claim every slot: Slot {
    result.has(slot) == is_taken_near(site, assigned, gateway, slot)
  }

  var taken = Set<Slot>()
  for sent in assigned {
    if sent.gateway == gateway or site.interferes(gateway, sent.gateway) { taken.add(sent.slot) }
  }

  taken
}
