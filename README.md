# Fewer Radio Broadcasts

A TCP broker that reaches a solar farm's cleaning robots through overlapping radio gateways. For each
message it chooses gateways by greedy set cover, drops any that turn out to be needless, and gives
those that interfere different time slots. The publisher learns which robots were covered.

## Run it

    stet build
    export GATEWAY_TOKENS=north:north-demo-token-1,south:south-demo-token-2
    export PUBLISHER_TOKENS=control:control-demo-token
    tmp/main --listen 127.0.0.1:7000

Each variable lists `NAME:TOKEN` pairs. Real tokens should be 16 random bytes or more, in hex. Nothing
is encrypted, so keep the broker on a private network.

| Option | Default | Meaning |
|-|-|-|
| `--slot-ms` | 500 | The length of a time slot |
| `--window-ms` | 3600000 | The rolling window that an airtime allowance is for |
| `--bit-rate` | 9600 | Bits per second, at which a message's topic and payload use airtime |
| `--preamble-ms` | 10 | The airtime of the rest of a frame, its id included |

To play two gateways and a publisher, in another bash:

    exec 3<>/dev/tcp/127.0.0.1/7000 4<>/dev/tcp/127.0.0.1/7000 5<>/dev/tcp/127.0.0.1/7000
    printf 'gateway north-demo-token-1\nreport 36000 r1:stow r2:stow,wash\n' >&3; head -n2 <&3
    printf 'gateway south-demo-token-2\nreport 36000 r2:stow,wash r3:stow\n' >&4; head -n2 <&4
    printf 'publisher control-demo-token\npublish stow sandstorm coming\n' >&5; head -n2 <&5
    head -n1 <&3

The last two lines are the publisher's reply and north's order, with other numbers:

    published 1799219679852777 via=north@3598439361,south@3598439362 covered=r1,r2,r3 no_airtime= out_of_reach=
    transmit 3598439361 1799219679852777 stow sandstorm coming

## The protocol

Lines are UTF-8 with no control characters. The name of a gateway, robot or topic is 1 to 64 letters,
digits or any of `- _ . /`. Lists are separated by commas, and may be empty.

| Who | Sends | Gets |
|-|-|-|
| Anyone, first | `gateway TOKEN` or `publisher TOKEN` | `welcome NAME slot_ms=N window_ms=N` |
| Either | `ping` | `pong MS`, the broker's clock in milliseconds since 1970 |
| A gateway | `report ALLOWANCE_MS [ROBOT:TOPICS]… [interferes=GATEWAYS] [spent=MS@SLOT]` | `ok` |
| A gateway | | `transmit SLOT ID TOPIC PAYLOAD`, at any time |
| A publisher | `publish TOPIC PAYLOAD` | `published ID via=GATEWAY@SLOT,… covered=ROBOTS no_airtime=ROBOTS out_of_reach=ROBOTS`, or `refused WHY` |

**A report** replaces the gateway's last one, and covers robots for as long as its connection lasts.
Two gateways interfere if they reach the same robot, or if either names the other.

**An order** is for the slot that begins at `SLOT × slot_ms` on the broker's clock. A gateway must
drop one that arrives after that. A robot may hear a message from two gateways, with the same id.

**The broker saves nothing,** so a gateway should put `spent=` in the first report of each connection.
`MS` is the airtime of its orders from the last window and of those still to come, and `SLOT` is the
last of their slots. A restarted broker opens the gateway's account with it. Otherwise it's ignored.

**A reply** lists each interested robot once. `covered` means that a gateway which reaches it was
ordered to transmit, and isn't an acknowledgment. `no_airtime` means that none of its gateways could
afford the message, and `out_of_reach` that no connected gateway reports it any more. A message is
refused as `too_long_for_slot`, or as `backlog_full` if it would have to wait 10,000 slots.

**`bye WHY`** ends a connection. That follows a bad token or line, a minute's silence (so ping), a
gateway's signing in again elsewhere, a shutdown, or a limit: 256 KiB for a gateway's line, 4 KiB for
any other, and 4,000,000 robot entries in all reports together.

With 1,024 gateways and 110,000 robots, a message to all of them takes about 0.3 s, and the broker
190 MB. At the limit on entries, that's 2 s and 900 MB. Other clients wait while a message is planned.

## What's proved, and what's tested

**Proved** of every plan that `Broker.publish` returns, for the reports that it holds at the time
(src/broker_rules.stet has the exact words):
- Every interested robot within reach of an online gateway with enough airtime is covered.
- No chosen gateway could be dropped without losing a robot.
- Gateways that interfere get different slots, later than any that either had for earlier messages.
- No window with a new transmission in it holds more than that gateway's allowance, and reporting
  again wins no airtime back.
- The plan's lists of robots that are covered and short of airtime are exact.

It's also proved that a message refused for the backlog costs no airtime, that choosing gateways
always ends, and that a frame's airtime is never rounded down or longer than a slot.

**Checked at run time:** that time never goes back in a gateway's account.

**Only tested:** that the choice is the greedy one, against the textbook algorithm; when a message is
refused; that reports and disconnections reach the planner, and its plans reach gateways and
publishers in time; the `out_of_reach` list; `spent=` after a restart; and parsing, sign-in, races and
shutdown. src/state.tests judges random days by the spec's words, and test/large_farm.py runs the
built broker on large farms.

NOTES.md has the open questions, and the smaller rules.
