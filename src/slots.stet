// Gives each of a message's gateways a time slot.
import ./radio { Slot }
import ./site { Site, interfere }

pub data Transmission { gateway: Size, slot: Slot }

// Each chosen gateway, in turn, gets the first slot that it can use. `free_from` has every
// gateway's first slot after its own for earlier messages, and `clear_from` its first after those
// booked under reports that it interferes with. Gaps before that aren't filled, since "start" could
// then reach a robot after the "stop" that followed it.
pub fn assign(
  site: Site,
  free_from: [Slot],
  clear_from: [Slot],
  chosen: [Size],
  first_open: Slot,
) -> List<Transmission> {
  proved require free_from.size == site.reports.size and clear_from.size == site.reports.size
  proved require every gateway in chosen { gateway < site.reports.size }
  claim result.size == chosen.size and every at, sent in result { sent.gateway == chosen[at] }
  claim every sent in result {
    sent.slot >= first_open and waits_its_turn(site, free_from, clear_from, sent.gateway, sent.slot)
  }

  claim never_collide(site, result)
  claim every at, sent in result {
    every slot in first_open..sent.slot {
      not waits_its_turn(site, free_from, clear_from, sent.gateway, slot)
        or is_taken_near(site, result[..at], sent.gateway, slot)
    }
  }

  var assigned = List<Transmission>()
  for gateway in chosen {
    invariant every at, sent in assigned {
      every slot in first_open..sent.slot {
        not waits_its_turn(site, free_from, clear_from, sent.gateway, slot)
          or is_taken_near(site, assigned[..at], sent.gateway, slot)
      }
    }

    taken = slots_taken_near(site, assigned, gateway)
    var slot = earliest_slot(site, free_from, clear_from, gateway, first_open)
    while taken.has(slot) { slot += 1 }

    assigned.push(Transmission { gateway, slot })
  }

  assigned
}

// The gateways that the slots of earlier messages keep from using this one.
pub fn kept_waiting(site: Site, free_from: [Slot], clear_from: [Slot], slot: Slot) -> List<Size> {
  proved require free_from.size == site.reports.size and clear_from.size == site.reports.size
  claim every gateway: Size {
    result.has(gateway) == not waits_its_turn(site, free_from, clear_from, gateway, slot)
  }

  // Few gateways are busy so late, if any, so this seldom has to look at every pair.
  gateways = List.filled_by(free_from.size, gateway => Size(gateway))
  busy = gateways.filter(other => free_from[other] > slot)
  gateways.filter(
    gateway => clear_from[gateway] > slot
      or busy.any(other => other == gateway or site.interferes(gateway, other))
  )
}

pub spec fn never_collide(site: Site, transmissions: [Transmission]) -> Bool {
  every i, a in transmissions {
    every j, b in transmissions {
      if i != j and must_take_turns(site, a.gateway, b.gateway) { a.slot != b.slot }
    }
  }
}

// The slot is after all that this gateway, and those that it interferes with, already have.
pub spec fn waits_its_turn(
  site: Site,
  free_from: [Slot],
  clear_from: [Slot],
  gateway: Size,
  slot: Int,
) -> Bool {
  (gateway >= clear_from.size or slot >= clear_from[gateway]) and every other, free in free_from {
    if must_take_turns(site, gateway, other) { slot >= free }
  }
}

pub spec fn is_taken_near(site: Site, assigned: [Transmission], gateway: Size, slot: Int) -> Bool {
  any sent in assigned {
    sent.slot == slot and must_take_turns(site, gateway, sent.gateway)
  }
}

pub spec fn must_take_turns(site: Site, a: Size, b: Size) -> Bool {
  a < site.reports.size
    and b < site.reports.size
    and (a == b or interfere(site.reports[a], site.reports[b]))
}

fn earliest_slot(
  site: Site,
  free_from: [Slot],
  clear_from: [Slot],
  gateway: Size,
  first_open: Slot,
) -> Slot {
  proved require gateway < site.reports.size
    and free_from.size == site.reports.size
    and clear_from.size == site.reports.size
  claim result >= first_open and waits_its_turn(site, free_from, clear_from, gateway, result)
  claim result == first_open or not waits_its_turn(site, free_from, clear_from, gateway, result - 1)

  var slot = max(first_open, clear_from[gateway])
  for other, free in free_from {
    if other == gateway or site.interferes(gateway, other) { slot = max(slot, free) }
  }

  slot
}

fn slots_taken_near(site: Site, assigned: [Transmission], gateway: Size) -> Set<Slot> {
  proved require gateway < site.reports.size
  claim every slot: Slot {
    result.has(slot) == is_taken_near(site, assigned, gateway, slot)
  }

  var taken = Set<Slot>()
  for sent in assigned {
    if sent.gateway == gateway or site.interferes(gateway, sent.gateway) { taken.add(sent.slot) }
  }

  taken
}
