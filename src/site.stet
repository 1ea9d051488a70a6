// What the gateways last reported, and which of them interfere.
import ./ledger { Charge }
import ./radio { Airtime, BitRate }

// A robot's topics outlast its report, so without a limit a faulty gateway could fill the memory.
pub type Topics = List<Text> where it.size <= 32

pub data Report {
  gateway: Text,
  allowance: Airtime,
  robots: Map<Text, Topics> = Map(),  // each robot in reach, with its topics
  interferes_with: Set<Text> = Set(),
  spent: Charge? = none,      // its own count of recent airtime, and its last slot
  bit_rate: BitRate? = none,  // If it gives none, it sends at the broker's rate.
}

pub spec fn Report.subscribes(self, robot: Text, topic: Text) -> Bool {
  @robots.get(robot) is some(topics) and topics.has(topic)
}

// Each robot in reach, once.
pub spec fn Report.reach(self) -> [Text] { @robots.entry_list().map(entry => entry.key) }

pub fn Report.subscribers(self, topic: Text) -> List<Text> {
  claim every robot: Text { result.has(robot) == @subscribes(robot, topic) }

  var found = List<Text>()
  for robot, topics in @robots {
    if topics.has(topic) { found.push(robot) }
  }

  found
}

pub fn Report.reach_among(self, audience: Set<Text>) -> List<Text> {
  claim every robot: Text {
    result.has(robot) == (@robots.has(robot) and audience.has(robot))
  }

  claim result == @reach().filter(robot => audience.has(robot))

  var found = List<Text>()
  for robot, _ in @robots {
    if audience.has(robot) { found.push(robot) }
  }

  found
}

pub spec fn interfere(a: Report, b: Report) -> Bool {
  a.interferes_with.has(b.gateway)
    or b.interferes_with.has(a.gateway)
    or any robot: Text { a.robots.has(robot) and b.robots.has(robot) }
}

fn find_interference(a: Report, b: Report) -> Bool {
  claim result == interfere(a, b) and result == interfere(b, a)

  a.interferes_with.has(b.gateway)
    or b.interferes_with.has(a.gateway)
    or a.robots.any((robot, _) => b.robots.has(robot))
}

// Two such reports interfere with just the same others.
pub spec fn same_reach(a: Report, b: Report) -> Bool {
  a.gateway == b.gateway and every name: Text {
    a.robots.has(name) == b.robots.has(name)
      and a.interferes_with.has(name) == b.interferes_with.has(name)
  }
}

pub fn find_same_reach(a: Report, b: Report) -> Bool {
  claim if result { same_reach(a, b) }

  a.gateway == b.gateway
    and a.interferes_with == b.interferes_with
    and a.robots.all((robot, _) => b.robots.has(robot))
    and b.robots.all((robot, _) => a.robots.has(robot))
}

// A gateway's number is the position of its report, and never changes.
pub type Site {
  pub readonly reports: List<Frozen<Report>> = [],
  // Worked out once for each report, since a message may ask about every pair.
  interference: Frozen<List<List<Bool>>>,
}
  // No gateway has two numbers, and so two accounts.
  claim every a, first in @reports {
    every b, second in @reports { a == b or first.gateway != second.gateway }
  }

  claim @interference.size == @reports.size
  claim every a, row in @interference {
    row.size == @reports.size
      and every b, cell in row { cell == interfere(@reports[a], @reports[b]) }
  }

pub fn Site.new() -> Site { Site { interference: Frozen.of([]) } }

pub fn Site.number_of(self, gateway: Str) -> Size? {
  claim if result is some(number) {
    number < @reports.size and @reports[number].gateway == gateway
  }

  claim every number, report in @reports {
    if report.gateway == gateway { result == number }
  }

  @reports.find_where(report => report.gateway == gateway)
}

pub fn Site.interferes(self, a: Size, b: Size) -> Bool {
  require a < @reports.size and b < @reports.size
  claim result == interfere(@reports[a], @reports[b])

  @interference[a][b]
}

// Returns the site with a gateway's report replaced, or added if its number is the next one.
pub fn Site.with_report(self, gateway: Size, take report: Frozen<Report>) -> Site {
  require gateway <= @reports.size
  proved require gateway == (@number_of(report.gateway) else @reports.size)
  claim result.reports.size == max(@reports.size, gateway + 1)
  claim identical(result.reports[gateway], old report)
  claim every other, kept in @reports { other == gateway or identical(result.reports[other], kept) }

  var reports = copy @reports
  if gateway < reports.size { reports[gateway] = report } else { reports.push(report) }

  // Comparing a report with every other takes milliseconds, and most reports repeat the last.
  if gateway < @reports.size and find_same_reach(@reports[gateway], reports[gateway]) {
    return Site { reports, interference: @interference }
  }

  changed = reports.map(other => find_interference(reports[gateway], other))
  interference = List.filled_by(reports.size, a => List.filled_by(reports.size, b => {
    if a == gateway { changed[b] } else if b == gateway { changed[a] } else { @interference[a][b] }
  }))

  Site { reports, interference: Frozen.of(interference) }
}
