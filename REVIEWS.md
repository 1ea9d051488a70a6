# Reviews

**Of the bugs below, only 6 is still open.** Bugs 1 to 5 have been fixed, and are tested by
closed_gateway.py, prompt_answers.py, full_memory.py and slow_gateway.py in test/. Of the points for the
owner, a slow gateway's long message is now a rule in NOTES.md, and one faulty gateway's replaced reports
now have a limit.

## 2027-01-07, at 23eb50d
All of this was seen in the built broker, over real sockets, with the default options unless it says
otherwise. *The grid* is test/farm.py's `grid(32)`, README.md's farm of 1,024 gateways, each of which
has reported `36000` and its robots. *A round* is each of them sending that same report again, at once.

### Bugs, worst first

**1. A message goes to a gateway that closed its connection seconds before, and its robot is called
covered.**
- Input: beside the grid, north reports `36000 x1:wash` and south `30000 x1:wash`. Start a round. Then,
  a second apart: north sends its report again, sends it once more, closes its socket, and a publisher
  sends `urgent wash x`.
- Right: `via=south@… covered=x1`. README.md says that a report covers robots "for as long as its
  connection lasts", and south is online with airtime to spare. NOTES.md excuses only a gateway that fails
  *after* it was chosen, or one that hangs. This one closed cleanly before the message was even sent.
- Got: `via=north@… covered=x1`, three times out of three, planned 5 to 10 s after the close. South got
  no order, north's next connection got none, and nothing was logged. So x1 never hears the message.
- With no round under way, south is chosen, as it should be.
- In a round, it also happens if the message is sent just *before* north closes, whether north reports
  again or not. It was then planned 9 to 11 s after the close.

**2. A round of unchanged reports holds up an urgent message for as long as minutes.**
- Input: with `--urgent-every 4`, start a round, and half a second later send `urgent stow now`.
- Right: a reply within seconds. The message has to wait for the reports ahead of it, as NOTES.md says,
  but they change nothing, and a message to the whole farm takes 0.2 to 2 s. README.md said that frequent
  reports don't slow messages down. On the grid, reports every 10 s would keep the broker busy for good.
- Got:

  | Farm | The message alone | Behind a round |
  |-|-|-|
  | The grid | 0.2 s | 14 s |
  | The grid with a reach of 35 and not 11, which is 3,945,472 entries | 1.9 s | 79 s |
  | `grid(55)`, 3,025 gateways | 0.9 s | 121 s |

  When all the gateways join at once, as after a restart, the first two farms take 5 s and 46 s.

**3. Pings wait during a round.**
- Input: a second into a round, a publisher and another gateway, both idle, each send `ping`.
- Right: a prompt `pong`. NOTES.md says "Pings and sign-ins don't wait", and no message was being
  planned. A gateway has only `pong` to set its clock by, and a slot is 500 ms.
- Got: both answers came after 5.6 s, and after 6.7 s in a second run. A new sign-in took under 0.5 s.

### For the owner to decide
Each of these follows from README.md or NOTES.md, and could still hurt a user.
- **A slow gateway can't send a long message, even an urgent one** (NOTES.md's open question). With
  `36000 r1:stow bit_rate=1200`, 73 bytes get `covered=r1` and 74 get `no_airtime=r1`, with nearly all the
  allowance left. The publisher can't tell that only a shorter message will help.
- **Gateways that interfere can share a slot, though SPEC.md says never.** After a restart, south
  reported first and was given a slot that north still held for the same robot. And two gateways kept a
  shared slot after one reported the other's robot. The robot is `covered` either way.
- **A hung gateway is chosen for a minute,** over a healthy one that reaches the same robots. Its robots
  are `covered`, and the message isn't sent again.
- **A restart can keep a gateway off the air for up to a window longer,** since all of `spent=` is dated
  at its last slot. With `--window-ms 6000` and an allowance of 60, send three `wash x`, and a fourth
  4.5 s later. The next is covered at 6.1 s, or at 11.0 s after a restart. By default that's up to an hour.
- **A subscriber can drop out of the reply altogether.** North reports `r1:stow` and south `r1:`. Once north
  disconnects, `publish stow x` lists r1 nowhere, though south reaches it.
- **An unconverted `spent=` slot is accepted in silence** after `--slot-ms` goes from 500 to 250. A gateway
  that had spent all of its allowance was given more.
- **One faulty gateway can fill the memory.** With 2,000 messages queued, 200 reports of 20,000 new robots
  took the broker to 670 MB.
- **A message to 4,000,000 different robots took 9 s,** of the 10 s that would end its publisher's connection.

### Tried, and found right
- 200 random days, 35,000 messages in all, judged by a separate model: coverage, no needless gateway, no
  shared slot, the duty cycle by the clock, and each order's text. They mixed rates, both kinds, reserves,
  short windows, reconnections, and restarts with `spent=`.
- The edges of each number, name and line length, CRLF, odd Unicode, a payload that looks like an order, a
  line cut short, a bad line within a batch, and extreme options.
- Strangers, a token for the wrong role, and 200 bad tokens ahead of a good one.
- Gateways that fall silent, between lines or within one, while orders go on. Both were dropped in a minute.
- 24 shutdowns amid reports and four publishers' batches. Every gateway in a reply got its order.

Not tried: a gateway whose socket is full, and a connection that's lost before the `ok` of a new rate.

## 2027-01-07, second review, at dcb6935
The code is the same, so the bugs above still stand. This review looked at running out of memory, full
sockets, and many gateways leaving at once. As above, it used the built broker over real sockets, with
the default options unless it says otherwise.

### Bugs, worst first

**4. Once one faulty gateway has nearly filled the memory, no gateway can report again, even after the
slots have passed.**
- Input: run with `STET_MEMORY=1G`. North reports `36000 r1:stow`, and a third gateway `36000 q:wash`.
  Send 200 `publish wash x`. The third gateway then sends 200 reports, each with `q:wash` and 20,000 new
  robots that have no topics, with a `publish wash x` after each, and disconnects. All of them get `ok`.
  From then on, every 2 s, north signs in and reports `36000 r1:stow`, and a publisher sends `urgent stow x`.
- Right: `ok` and `covered=r1`, at the latest once the queue has gone out, which takes three minutes.
  README.md gives this very input, and says "Reports then get `bye full` until slots pass".
- Got: `ok` for 90 s. Then, as those reports' slots began to pass, north's connection was reset at every
  report, with no `bye`, and r1 was `out_of_reach`. That was still so two minutes after the last slot, when I
  stopped. The log says "task stopped: Memory: there isn't enough memory left to copy its data".
- So each healthy gateway is lost at its next report, and nothing that I saw short of a restart would
  bring it back.
- With reports sent until one failed, it happened at every limit that I tried with this queue: 256M, 512M,
  768M, 1G and 2G. With only 150 reports at 1G, the broker recovered, and its memory fell to 47 MB.

**5. When a gateway that has fallen behind reconnects, thousands of orders that were never written are
lost, and nothing is logged.**
- Input: north, with a receive buffer of 4 KiB, reports `3600000 r1:stow` and stops reading. Send 5,000
  `publish stow` with payloads of 500 bytes, which all get `covered=r1`. North reads 600 orders, closes its
  socket a second later, and signs in again.
- Right: the new connection gets about 3,900 orders. Only about 490 more had been written to the socket,
  by the kernel's count, and the rest were for slots 9 minutes or more away. NOTES.md says "An order that
  wasn't yet written goes to the gateway's next connection".
- Got: none, three times out of three. If north reads nothing before it closes, the new connection gets
  all 4,506 that weren't written, as it should.
- NOTES.md also says that an order is "dropped and logged" if its slot has begun by the time that it could
  be written. With `--slot-ms 20 --bit-rate 1000000`, north read 500, paused for 40 s and read on. Over 1,000
  orders were written after their slots had begun, and nothing was logged.

**6. A healthy gateway loses its order because other gateways disconnect, and its robot is called covered.**
- Input: 200 gateways each report 5,000 robots of their own, and north reports `36000 x1:wash`. One
  publisher sends `publish nobody x`. 2 ms later another sends `urgent wash x`, and the 200 close their sockets.
- Right: north gets its order. It's connected, idle and reading, and shares nothing with the others.
  NOTES.md excuses only a gateway that fails or stalls, or a stall of the broker's machine.
- Got: `via=north@… covered=x1`, but no order, and "gateway north missed 1 of its slots" in the log. On an
  otherwise idle machine, that was 2 times in 10, and 4 in 5 with `--slot-ms 250`. With test/farm.py's
  `longest_reports(100)` and `--slot-ms 100`, it was 5 in 5.
- It takes long reports. I never saw it on the grid, even with `--slot-ms 20`, nor without the first message
  or the disconnections.

### For the owner to decide
- **An urgent message can wait behind a queue though a free gateway reaches its robot.** North reports
  `36000 r1:stow interferes=east`, south `30000 r1:stow` and east `36000 r9:wash`. After 2,000
  `publish wash x`, `urgent stow wind` went by north, 17 minutes later. South could have sent it at once,
  but north has more airtime left. This is without `--urgent-every`.
- **One faulty gateway takes healthy ones off the air,** even apart from bug 4. While the memory is full,
  north's unchanged report of one robot gets `bye full`, and its robot is then `out_of_reach`.
- **Missed robots can be left out of a reply.** When the whole grid disconnects, `out_of_reach` lists 100,000
  of its 109,497 robots, with no sign of the rest. And until the gateways report to a newly started broker,
  `urgent stow x` gets four empty lists, just as if nobody had subscribed.

### Tried, and found right
- 17,000 reports that switched between two rates, some pipelined and some long, while four publishers
  sent a message that fits only at the faster. Each of 21,000 orders was on the right side of its `ok`.
- A gateway whose link drops every packet, while orders go on. It was given up after 60 s.
- A full socket held the publisher up once, for 1 s. When a new sign-in replaced that connection, the two
  between them got all 9,000 orders.
- Names of 36 characters near the limit on entries, which took 1.3 GB, and of 64 on the grid.
- Batches of up to 1,500 messages that choose no gateway. Another publisher's urgent one took under 0.1 s.
- Gateways that waited in silence for up to three minutes for an `ok` weren't dropped as idle.
- Three quarters of the grid disconnecting while a message to all was planned. The rest got their orders.
- 17 shutdowns with 12 publishers waiting, five of them near the limit on entries. The orders matched the replies.
- A publisher that closes its sending side after a batch, and empty, repeated and rotated tokens.

Not tried: a suspended machine, a change of the date between two runs, and a connection that's lost
before the `ok` of a new rate.
