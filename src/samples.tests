// Short ways for tests to describe a farm.
import ./radio { Airtime }
import ./site { Report, Site }

// Both lists are separated by spaces, and every robot subscribes to "stow".
pub fn report_of(
  gateway: Str,
  robots: Str,
  interferes_with: Str = "",
  allowance: Airtime = 1000,
) -> Report {
  var report = Report { gateway, allowance }
  for robot in robots.words() { report.robots[robot] = ["stow"] }
  for other in interferes_with.words() { report.interferes_with.add(other) }
  report
}

pub fn site_of(reports: [Report]) -> Site {
  var built = Site()
  for gateway, report in reports { built = built.with_report(gateway, Frozen.of(report)) }
  built
}

// Four gateways in a row, each of which overlaps the next.
pub fn row() -> Site {
  site_of([
    report_of("a", "r1 r2"),
    report_of("b", "r2 r3"),
    report_of("c", "r3 r4"),
    report_of("d", "r4 r5"),
  ])
}
