// Gives each of a message's gateways a time slot.
import ./radio { Slot }
import ./site { Site, interfere }

pub data Transmission { gateway: Size, slot: Slot }

// A chosen gateway, and its first open slot after those for earlier messages. Gaps before that
// aren't filled, since "start" could then reach a robot after the "stop" that followed it.
pub data Turn { gateway: Size, free_from: Slot }

// Each gateway, in turn, gets the first slot that it can use.
pub fn assign(site: Site, turns: [Turn]) -> List<Transmission> {
  proved require every turn in turns { turn.gateway < site.reports.size }
  claim result.size == turns.size and every at, sent in result {
    sent.gateway == turns[at].gateway and sent.slot >= turns[at].free_from
  }

  claim never_collide(site, result)
  claim every at, sent in result {
    every slot in turns[at].free_from..sent.slot {
      is_taken_near(site, result[..at], sent.gateway, slot)
    }
  }

  var assigned = List<Transmission>()
  for turn in turns {
    invariant every at, sent in assigned {
      every slot in turns[at].free_from..sent.slot {
        is_taken_near(site, assigned[..at], sent.gateway, slot)
      }
    }

    taken = slots_taken_near(site, assigned, turn.gateway)
    var slot = turn.free_from
    while taken.has(slot) { slot += 1 }

    assigned.push(Transmission { gateway: turn.gateway, slot })
  }

  assigned
}

pub spec fn never_collide(site: Site, transmissions: [Transmission]) -> Bool {
  every i, a in transmissions {
    every j, b in transmissions {
      if i != j and must_take_turns(site, a.gateway, b.gateway) { a.slot != b.slot }
    }
  }
}

pub spec fn is_taken_near(site: Site, assigned: [Transmission], gateway: Size, slot: Int) -> Bool {
  any sent in assigned {
    sent.slot == slot and must_take_turns(site, gateway, sent.gateway)
  }
}

pub spec fn must_take_turns(site: Site, a: Size, b: Size) -> Bool {
  a < site.reports.size
    and b < site.reports.size
    and (a == b or interfere(site.reports[a], site.reports[b]))
}

fn slots_taken_near(site: Site, assigned: [Transmission], gateway: Size) -> Set<Slot> {
  proved require gateway < site.reports.size
  claim every slot: Slot {
    result.has(slot) == is_taken_near(site, assigned, gateway, slot)
  }

  var taken = Set<Slot>()
  for sent in assigned {
    if sent.gateway == gateway or site.interferes(gateway, sent.gateway) { taken.add(sent.slot) }
  }

  taken
}
