// Short ways for tests to describe a farm.
import ./radio { Airtime }
import ./site { Report, Site }

// Both lists are separated by spaces, and every robot subscribes to "stow".
pub fn report_of(
  gateway: Str,
  robots: Str,
  interferes_with: Str = "",
  allowance: Airtime = 1000,
) -> Report {
  var report = Report { gateway, allowance }
  for robot in robots.words() { report.robots[robot] = ["stow"] }
  for other in interferes_with.words() { report.interferes_with.add(other) }
  report
}

pub fn site_of(reports: [Report]) -> Site {
  var built = Site()
  for gateway, report in reports { built = built.with_report(gateway, Frozen.of(report)) }
  built
}
