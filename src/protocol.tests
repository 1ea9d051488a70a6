test "a report lists robots, their topics and other gateways" {
  line = "report 900 r1:stow,row/7 interferes=south,east  r2:"
  expect parse_gateway_line("north", line) == Report {
    gateway: "north",
    allowance: 900,
    robots: Map.of_pairs([("r1", ["stow", "row/7"]), ("r2", [])]),
    interferes_with: Set.of(["south", "east"]),
  }
}

test "a bad report says what's wrong with it" {
  expect parse_gateway_line("a", each("", "report", "publish stow now")) fails :bad_command
  expect parse_gateway_line("a", "report 9 r1") fails :bad_field
  expect parse_gateway_line("a", "report 9 r1:a r1:b") fails :repeated_robot
}

test "an allowance is from nothing to a day" {
  expect parse_gateway_line("a", "report {each(0, 86_400_000)}") succeeds
  bad = each("-1", "86400001", "99999999999999999999", "r1:stow")
  expect parse_gateway_line("a", "report {bad}") fails :bad_number
}

test "a name can't be empty, too long, or hold a separator" {
  bad = each(":stow", "r1:stow,", "r1:a:b", "r=1:stow", "r,1:stow", "interferes=a,,b")
  expect parse_gateway_line("a", "report 9 {bad}") fails :bad_name
  expect is_name("x".repeat(64)) and not is_name("x".repeat(65))
}

test "a payload is the rest of the line" {
  expect parse_publisher_line("publish tilt  to 30° ") == :publish(:routine, "tilt", " to 30° ")
  expect parse_publisher_line(each("publish tilt", "publish tilt ", "report 9")) fails :bad_command
  expect parse_publisher_line("publish a,b now") fails :bad_name
}

test "an urgent message is read and checked as any other is" {
  expect parse_publisher_line("urgent tilt  to 30° ") == :publish(:urgent, "tilt", " to 30° ")
  bad = each("urgent", "urgent tilt", "urgent tilt ", " urgent tilt now", "urgently tilt now")
  expect parse_publisher_line(bad) fails :bad_command
  expect parse_publisher_line("urgent a,b now") fails :bad_name
  expect parse_publisher_line("urgent stow a\rb") fails :bad_text
}

test "a payload can't smuggle in another line" {
  breaker = Char.of(each(u32(0), 9, 11, 13, 27, 0x85, 0x2028)) else panic("not a character")
  expect parse_publisher_line("publish stow a{breaker}b") fails :bad_text
  expect parse_publisher_line(concat(["publish stow ", [0xff]])) fails :bad_text
}

test "a report may say once what its gateway has spent" {
  spent = Charge { slot: 77, airtime: 5 }
  expect parse_gateway_line("a", "report 9 spent=5@77")
    == Report { gateway: "a", allowance: 9, spent }
  expect parse_gateway_line("a", "report 9 spent={each("5", "5@1 spent=5@2")}") fails :bad_field
  bad = each("5@", "@1", "5@-1", "5@9223372036854775808")
  expect parse_gateway_line("a", "report 9 spent={bad}") fails :bad_number
}

test "a report may give its bit rate once, anywhere after the allowance" (bit_rate: BitRate) {
  var fields: List<Text> = ["bit_rate:stow", "spent=5@77"]
  fields.insert(each(0..=2), "bit_rate={bit_rate}")
  line = "report 9 {fields.join(" ")}"
  expect parse_gateway_line("a", line) == Report {
    gateway: "a",
    allowance: 9,
    robots: Map.of_pairs([("bit_rate", ["stow"])]),
    spent: Charge { slot: 77, airtime: 5 },
    bit_rate,
  }

  expect parse_gateway_line("a", "{line} bit_rate={each("1200", "", "1:stow")}") fails :bad_field
}

test "a bit rate is a whole number from 1 to 1,000,000,000" {
  expect parse_gateway_line("a", "report 9 bit_rate={each(1, 1_000_000_000)}") succeeds
  bad = each("0", "1000000001", "99999999999999999999", "-1", "+1", "1.5", "1_200", "1:stow")
  expect parse_gateway_line("a", "report 9 bit_rate={bad}") fails :bad_number
}

test "a ping may have spaces around it, and nothing else" {
  expect is_ping(each("ping", " ping  ").bytes)
  expect not is_ping(each("", "ping 1", "ping\t", "pings").bytes)
}

type Word = a | b | c

test "a report reads back as it was written" (
  allowance: Airtime,
  robots: List<(Word, List<Word>)>,
  neighbors: List<List<Word>>,
) {
  var report = Report { gateway: "north", allowance }, line = "report {allowance}"
  for group in neighbors {
    line.add(" interferes={group.map(word => word.name).join(",")}")
    for word in group { report.interferes_with.add(word.name) }
  }

  var written = Map<Text, List<Text>>()
  for (robot, words) in robots { written[robot.name] = words.map(word => "{word.name}") }
  for robot, topics in written { line.add(" {robot}:{topics.join(",")}") }
  if written.any((_, topics) => topics.size > 32) {
    expect parse_gateway_line("north", line) fails :too_many_topics
  } else {
    for robot, topics in written { report.robots[robot] = topics }
    expect parse_gateway_line("north", line) == report
  }
}

test "the limit on topics is for each robot, and counts repeats" {
  most = "a,".repeat(31) + "a"
  expect parse_gateway_line("north", "report 9 r1:{most} r2:{most}") succeeds
  expect parse_gateway_line("north", "report 9 r1:a r2:{most},a") fails :too_many_topics
}
