// Remembers the robots that no gateway reaches any more, so that a publisher hears of them.
import shared_state { KeyQueue, Table, Visitor }
import ./site { Report }

pub type Roster {
  max_lost: Size,
  pub readonly total_reach: Size = 0,  // the sum of `gateway_counts`
  // how many online gateways reach each robot, if any do
  gateway_counts: Table<Text, Size> = Table(),
  lost_topics: Table<Text, List<Text>> = Table(),
  lost_order: KeyQueue<Text> = KeyQueue(),
}

pub fn Roster.new(max_lost: Size = 100_000) -> Roster { Roster { max_lost } }

pub fn Roster.visit_tables(edit self, edit visitor: Visitor) {
  @gateway_counts.visit(edit visitor)
  @lost_topics.visit(edit visitor)
  @lost_order.visit(edit visitor)
}

pub fn Roster.add(edit self, report: Report) {
  @total_reach += report.robots.size
  for robot, _ in report.robots {
    @gateway_counts.get_or_insert(robot, 0) += 1
    @lost_topics.remove(robot)
    @lost_order.remove(robot)
  }
}

// Takes back a report that was added. Add its replacement first, or robots that are lost for just
// that moment could push others out.
pub fn Roster.withdraw(edit self, report: Report) {
  @total_reach -= report.robots.size
  for robot, topics in report.robots {
    if @gateway_counts.at(robot) > 1 {
      @gateway_counts.at_to_edit(robot) -= 1
    } else {
      @gateway_counts.remove(robot)
      @lost_topics.put(robot, topics)
      @lost_order.push_back(robot)
    }
  }

  while @lost_order.size() > @max_lost and @lost_order.pop_front() is some(longest_lost) {
    @lost_topics.remove(longest_lost)
  }
}

pub fn Roster.out_of_reach(self, topic: Text) -> List<Text> {
  @lost_topics.keys_where((_, topics) => topics.has(topic))
}
