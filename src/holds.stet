// What has to be remembered of replaced reports until their slots have passed. It's kept by name,
// and not by report, so that neither its size nor a lookup grows as the same names are repeated.
import shared_state { PriorityQueue, Table, Visitor }
import ./radio { Slot, no_slot }
import ./site { Report, interfere }

// Forgetting a name takes memory until the change is committed, and has to work when little is
// left.
const max_forgotten_at_once = 1000

// The three ways in which a name can make two reports interfere.
pub type Role = robot | named_gateway | holder

pub data Mark { role: Role, name: Text }

// A mark, with its last slot or an earlier one, and the gateway that brought it. These are ordered
// by slot, and a variant has no order, so the role is stored as its position. Only the two
// functions below need to know that.
data Expiry { slot: Slot, role_position: Size, name: Text, brought_by: Size }

Expiry is Ordered

fn Expiry.new(slot: Slot, take mark: Mark, brought_by: Size) -> Expiry {
  Expiry { slot, role_position: Int(mark.role), name: mark.name, brought_by }
}

fn Expiry.into_mark(take self) -> Mark { Mark { role: Role.all[@role_position], name: @name } }

pub type Holds {
  // Slots before this one may have been forgotten.
  pub readonly kept_from: Slot = no_slot,
  last_slots: Table<Mark, Slot> = Table(),
  expiry: PriorityQueue<Expiry> = PriorityQueue(),  // one for each mark, soonest first
  count_brought_by: Table<Size, Size> = Table(),    // how many of those each gateway has
}

pub spec fn Holds.last_slot(self, mark: Mark) -> Slot? { @last_slots.get(mark) }

pub spec fn leaves(report: Report, mark: Mark) -> Bool {
  match mark.role {
    :robot => report.robots.has(mark.name)
    :named_gateway => report.interferes_with.has(mark.name)
    :holder => report.gateway == mark.name
  }
}

pub spec fn heeds(report: Report, mark: Mark) -> Bool {
  match mark.role {
    :robot => report.robots.has(mark.name)
    :named_gateway => report.gateway == mark.name
    :holder => report.interferes_with.has(mark.name)
  }
}

pub proof fn marks_show_interference(mine: Report, theirs: Report) {
  claim interfere(mine, theirs) == any mark: Mark { heeds(mine, mark) and leaves(theirs, mark) }

  prove leaves(theirs, Mark { role: :holder, name: theirs.gateway })
  prove heeds(mine, Mark { role: :named_gateway, name: mine.gateway })

  prove every name: Text {
    if mine.robots.has(name) and theirs.robots.has(name) {
      heeds(mine, Mark { role: :robot, name }) and leaves(theirs, Mark { role: :robot, name })
    }
  }
}

pub fn Holds.new() -> Holds {
  claim every mark: Mark { result.last_slot(mark) is none }

  Holds {}
}

pub fn Holds.visit_tables(edit self, edit visitor: Visitor) {
  claim @kept_from == old @kept_from
  claim every mark: Mark { @last_slot(mark) == (old self).last_slot(mark) }

  @last_slots.visit(edit visitor)
  @expiry.visit(edit visitor)
  @count_brought_by.visit(edit visitor)
}

pub fn Holds.add(edit self, gateway: Size, report: Report, slot: Slot) {
  claim @kept_from == old @kept_from
  claim every mark: Mark {
    before = (old self).last_slot(mark)
    @last_slot(mark)
      == if leaves(report, mark) { some(max(slot, before else slot)) } else { before }
  }

  marks = marks_of(report, itself: :holder, others: :named_gateway)
  for at, mark in marks {
    invariant every each: Mark {
      before = (old self).last_slot(each)
      @last_slot(each)
        == if marks[..at].has(each) { some(max(slot, before else slot)) } else { before }
    }

    if not @last_slots.has(mark) {
      @expiry.push(Expiry(slot, mark, brought_by: gateway))
      @count_brought_by.get_or_insert(gateway, 0) += 1
    }

    @last_slots.put(mark, max(slot, @last_slots.get(mark) else slot))
  }
}

// The first slot after all that are held by reports which interfere with this one, or `no_slot`.
pub fn Holds.after_interfering(self, report: Report) -> Slot {
  claim every mark: Mark {
    if heeds(report, mark) and @last_slot(mark) is some(slot) { slot < result }
  }

  claim result == no_slot or any mark: Mark {
    heeds(report, mark) and @last_slot(mark) is some(slot) and slot + 1 == result
  }

  var after = no_slot
  marks = marks_of(report, itself: :named_gateway, others: :holder)
  for at, mark in marks {
    invariant every done in marks[..at] {
      if @last_slot(done) is some(slot) { slot < after }
    }

    if @last_slots.get(mark) is some(slot) { after = max(after, slot + 1) }
  }

  after
}

pub fn Holds.held_names(self) -> Size { @last_slots.size() }

// A name counts only against the gateway that brought it, however many have repeated it since.
pub fn Holds.names_held_for(self, gateway: Size) -> Size { @count_brought_by.get(gateway) else 0 }

pub fn Holds.can_forget_before(self, first_open: Slot) -> Bool {
  @expiry.first() is some(soonest) and soonest.slot < first_open
}

// Forgets only a batch of names, and leaves the rest for later calls.
pub fn Holds.forget_before(edit self, first_open: Slot) {
  claim @kept_from == max(old @kept_from, first_open)
  claim every mark: Mark {
    before = (old self).last_slot(mark)
    @last_slot(mark) == before
      or (@last_slot(mark) is none and before is some(slot) and slot < first_open)
  }

  @kept_from = max(@kept_from, first_open)
  for _ in 0..max_forgotten_at_once {
    if not @can_forget_before(first_open) { return }
    due = @expiry.pop() else return
    brought_by = due.brought_by
    mark = due.into_mark()
    slot = @last_slots.at(mark)
    if slot < first_open {
      @last_slots.remove(mark)
      @count_brought_by.at_to_edit(brought_by) -= 1
    } else {
      @expiry.push(Expiry(slot, mark, brought_by))
    }
  }
}

fn marks_of(report: Report, itself: Role, others: Role) -> List<Mark> {
  claim every mark: Mark {
    result.has(mark)
      == ((mark.role == itself and report.gateway == mark.name)
        or (mark.role == others and report.interferes_with.has(mark.name))
        or (mark.role == :robot and report.robots.has(mark.name)))
  }

  var marks: List<Mark> = [Mark { role: itself, name: report.gateway }]
  for name in report.interferes_with { marks.push(Mark { role: others, name }) }
  for name, _ in report.robots { marks.push(Mark { role: :robot, name }) }
  marks
}
