// Remembers the robots that no gateway reaches any more, so that a publisher hears of them.
import shared_state { KeyQueue, Table, Visitor }
import ./site { Report, Topics }

pub type Roster {
  pub readonly max_lost: Size,
  pub readonly total_reach: Size = 0,  // the sum of `gateway_counts`
  // how many online gateways reach each robot, if any do
  gateway_counts: Table<Text, Size> = Table(),
  lost_topics: Table<Text, Topics> = Table(),
  lost_order: KeyQueue<Text> = KeyQueue(),
}
  claim every robot: Text {
    @gateways_reaching(robot) == 0 or @topics_if_lost(robot) is none
  }
  claim every method { @max_lost == old @max_lost }

pub spec fn Roster.gateways_reaching(self, robot: Text) -> Int { @gateway_counts.get(robot) else 0 }

pub spec fn Roster.topics_if_lost(self, robot: Text) -> Topics? { @lost_topics.get(robot) }

pub spec fn Roster.misses(self, robot: Text, topic: Text) -> Bool {
  @topics_if_lost(robot) is some(topics) and topics.has(topic)
}

pub spec fn Roster.is_full(self) -> Bool { @lost_topics.size() >= @max_lost }

pub fn Roster.new(max_lost: Size = 100_000) -> Roster {
  claim result.max_lost == max_lost and result.total_reach == 0
  claim every robot: Text {
    result.gateways_reaching(robot) == 0 and result.topics_if_lost(robot) is none
  }

  Roster { max_lost }
}

pub fn Roster.visit_tables(edit self, edit visitor: Visitor) {
  claim @total_reach == old @total_reach
  claim every robot: Text {
    @gateways_reaching(robot) == (old self).gateways_reaching(robot)
      and @topics_if_lost(robot) == (old self).topics_if_lost(robot)
  }

  @gateway_counts.visit(edit visitor)
  @lost_topics.visit(edit visitor)
  @lost_order.visit(edit visitor)
}

pub fn Roster.add(edit self, report: Report) {
  claim @total_reach == old @total_reach + report.robots.size
  claim every robot: Text {
    @gateways_reaching(robot) == (old self).gateways_reaching(robot) + Int(report.robots.has(robot))
      and (report.robots.has(robot) or @topics_if_lost(robot) == (old self).topics_if_lost(robot))
  }

  @total_reach += report.robots.size
  for robot, _ in report.robots {
    @gateway_counts.get_or_insert(robot, 0) += 1
    @lost_topics.remove(robot)
    @lost_order.remove(robot)
  }
}

// Takes back a report that was added. Add its replacement first, or robots that are lost for just
// that moment could push others out.
pub fn Roster.withdraw(edit self, report: Report) {
  proved require every robot, _ in report.robots { @gateways_reaching(robot) > 0 }
  claim @total_reach == old @total_reach - report.robots.size
  claim every robot: Text {
    @gateways_reaching(robot) == (old self).gateways_reaching(robot) - Int(report.robots.has(robot))
  }

  // A robot whose last gateway this was is remembered with its topics. Only a full roster forgets.
  claim every robot: Text {
    is_dropped = report.robots.has(robot) and @gateways_reaching(robot) == 0
    topics = if is_dropped { report.robots.get(robot) } else { (old self).topics_if_lost(robot) }
    @topics_if_lost(robot) == topics or (@is_full() and @topics_if_lost(robot) is none)
  }

  @total_reach -= report.robots.size
  for robot, topics in report.robots {
    if @gateway_counts.at(robot) > 1 {
      @gateway_counts.at_to_edit(robot) -= 1
    } else {
      @gateway_counts.remove(robot)
      @lost_topics.put(robot, topics)
      @lost_order.push_back(robot)
    }
  }

  while @lost_topics.size() > @max_lost and @lost_order.pop_front() is some(longest_lost) {
    @lost_topics.remove(longest_lost)
  }
}

// The most robots that could be added to the lost ones, if every gateway left.
pub fn Roster.most_to_remember(self) -> Int { min(@total_reach, @max_lost - @lost_topics.size()) }

pub fn Roster.out_of_reach(self, topic: Text) -> List<Text> {
  claim every robot in result { @misses(robot, topic) }
  claim every robot: Text {
    if @misses(robot, topic) { result.has(robot) }
  }

  claim result.all_distinct(robot => robot)

  @lost_topics.keys_where((_, topics) => topics.has(topic))
}
