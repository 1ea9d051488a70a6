import ./samples { report_of, site_of }

test "gateways that reach the same robot interfere" {
  site = site_of([report_of("a", "r1 r2"), report_of("b", "r2 r3"), report_of("c", "r3")])
  expect site.interferes(0, 1) and site.interferes(1, 0) and site.interferes(1, 2)
  expect not site.interferes(0, 2)
}

test "it's enough for one gateway to name the other, even before that one has reported" {
  site = site_of([report_of("a", "r1", "b"), report_of("b", "r2")])
  expect site.interferes(0, 1) and site.interferes(1, 0)
}

test "a new report replaces the old one" {
  site = site_of([report_of("a", "r1"), report_of("b", "r1"), report_of("c", "r2")])
    .with_report(1, Frozen.of(report_of("b", "r2")))
  expect not site.interferes(0, 1) and site.interferes(2, 1)
  expect site.number_of("b") == 1 and site.number_of("d") is none
}
