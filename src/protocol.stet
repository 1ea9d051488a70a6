// Reads the lines that clients send once they have signed in. README.md describes them.
import ./ledger { Charge }
import ./radio { Airtime, BitRate }
import ./reserve { Kind }
import ./site { Report, Topics }

pub const max_report_size = 256 << 10  // for any line of a gateway that has signed in
pub const max_line_size = 4 << 10      // for any other
pub const min_message_size = 2         // a byte each of topic and payload
const max_name_size = 64

const name_bytes =
  ascii_set_where(c => c is 'a'..='z' | 'A'..='Z' | '0'..='9' | '-' | '_' | '.' | '/')

pub type PublisherRequest = ping | publish(kind: Kind, topic: Text, payload: Text)

pub type BadLine =
  | bad_text
  | bad_command
  | bad_name
  | bad_number
  | bad_field
  | repeated_robot
  | too_many_topics

// A name has none of the characters that separate things in a line.
pub fn is_name(text: Str) -> Bool {
  1 <= text.size <= max_name_size and text.bytes.all(byte => name_bytes.has(byte))
}

pub fn is_ping(line: [u8]) -> Bool { line.trim_chars(" ") == "ping" }

// Any line of a gateway's that isn't a ping has to be a report.
pub fn parse_gateway_line(gateway: Str, line: [u8]) -> Report fails BadLine {
  words = text_of(line).words().list()
  ["report", allowance, ..] = words else fail BadLine.bad_command
  parse_report(gateway, allowance, words[2..])
}

pub fn parse_publisher_line(line: [u8]) -> PublisherRequest fails BadLine {
  if is_ping(line) { return :ping }
  (command, some(rest)) = text_of(line).cut(' ') else fail BadLine.bad_command
  kind: Kind = match command {
    "publish" => :routine
    "urgent" => :urgent
    else => fail BadLine.bad_command
  }

  (topic, after_topic) = rest.cut(' ')
  payload = after_topic else fail BadLine.bad_command
  if payload.is_empty() { fail BadLine.bad_command }
  :publish(kind, parse_name(topic), payload)
}

// With a control character, such as CR, a payload could pass for a second order to a gateway.
fn text_of(line: [u8]) -> Str fails BadLine {
  text = line.utf8() else fail BadLine.bad_text
  if text.chars.any(char => char.is_unsafe_to_print()) { fail BadLine.bad_text }
  text
}

fn parse_report(gateway: Str, allowance: Str, fields: [Str]) -> Report fails BadLine {
  var report = Report { gateway, allowance: parse_airtime(allowance) }
  for field in fields {
    if field.strip_prefix("interferes=") is some(others) {
      report.interferes_with.extend(parse_names(others))
    } else if field.strip_prefix("spent=") is some(spent) and report.spent is none {
      report.spent = parse_spent(spent)
    } else if field.strip_prefix("bit_rate=") is some(bit_rate) {
      if report.bit_rate is not none { fail BadLine.bad_field }
      report.bit_rate = parse_bit_rate(bit_rate)
    } else if field.cut(':') is (robot, some(topics)) {
      if report.robots.has(robot) { fail BadLine.repeated_robot }
      report.robots[parse_name(robot)] = parse_topics(topics)
    } else {
      fail BadLine.bad_field
    }
  }

  report
}

fn parse_spent(text: Str) -> Charge fails BadLine {
  (airtime, some(digits)) = text.cut('@') else fail BadLine.bad_field
  slot = digits.parse_digits(10) else fail BadLine.bad_number
  Charge { slot: Int.of(slot) else fail BadLine.bad_number, airtime: parse_airtime(airtime) }
}

fn parse_airtime(text: Str) -> Airtime fails BadLine {
  ms = text.parse_digits(10) else fail BadLine.bad_number
  Airtime.of(ms) else fail BadLine.bad_number
}

fn parse_bit_rate(text: Str) -> BitRate fails BadLine {
  bits_per_second = text.parse_digits(10) else fail BadLine.bad_number
  BitRate.of(bits_per_second) else fail BadLine.bad_number
}

fn parse_topics(text: Str) -> Topics fails BadLine {
  Topics.of(parse_names(text)) else fail BadLine.too_many_topics
}

fn parse_names(text: Str) -> List<Text> fails BadLine {
  if text.is_empty() { [] } else { text.split(',').map(name => parse_name(name)) }
}

fn parse_name(text: Str) -> Text fails BadLine {
  if is_name(text) { text } else { fail BadLine.bad_name }
}
