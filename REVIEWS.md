# Reviews

## 2027-01-07, at 23eb50d
All of this was seen in the built broker, over real sockets, with the default options unless it says
otherwise. *The grid* is test/farm.py's `grid(32)`, README.md's farm of 1,024 gateways, each of which
has reported `36000` and its robots. *A round* is each of them sending that same report again, at once.

### Bugs, worst first

**1. A message goes to a gateway that closed its connection seconds before, and its robot is called
covered.**
- Input: beside the grid, north reports `36000 x1:wash` and south `30000 x1:wash`. Start a round. Then,
  a second apart: north sends its report again, sends it once more, closes its socket, and a publisher
  sends `urgent wash x`.
- Right: `via=south@… covered=x1`. README.md says that a report covers robots "for as long as its
  connection lasts", and south is online with airtime to spare. NOTES.md excuses only a gateway that fails
  *after* it was chosen, or one that hangs. This one closed cleanly before the message was even sent.
- Got: `via=north@… covered=x1`, three times out of three, planned 5 to 10 s after the close. South got
  no order, north's next connection got none, and nothing was logged. So x1 never hears the message.
- With no round under way, south is chosen, as it should be.
- In a round, it also happens if the message is sent just *before* north closes, whether north reports
  again or not. It was then planned 9 to 11 s after the close.

**2. A round of unchanged reports holds up an urgent message for as long as minutes.**
- Input: with `--urgent-every 4`, start a round, and half a second later send `urgent stow now`.
- Right: a reply within seconds. The message has to wait for the reports ahead of it, as NOTES.md says,
  but they change nothing, and a message to the whole farm takes 0.2 to 2 s. README.md said that frequent
  reports don't slow messages down. On the grid, reports every 10 s would keep the broker busy for good.
- Got:

  | Farm | The message alone | Behind a round |
  |-|-|-|
  | The grid | 0.2 s | 14 s |
  | The grid with a reach of 35 and not 11, which is 3,945,472 entries | 1.9 s | 79 s |
  | `grid(55)`, 3,025 gateways | 0.9 s | 121 s |

  When all the gateways join at once, as after a restart, the first two farms take 5 s and 46 s.

**3. Pings wait during a round.**
- Input: a second into a round, a publisher and another gateway, both idle, each send `ping`.
- Right: a prompt `pong`. NOTES.md says "Pings and sign-ins don't wait", and no message was being
  planned. A gateway has only `pong` to set its clock by, and a slot is 500 ms.
- Got: both answers came after 5.6 s, and after 6.7 s in a second run. A new sign-in took under 0.5 s.

### For the owner to decide
Each of these follows from README.md or NOTES.md, and could still hurt a user.
- **A slow gateway can't send a long message, even an urgent one** (NOTES.md's open question). With
  `36000 r1:stow bit_rate=1200`, 73 bytes get `covered=r1` and 74 get `no_airtime=r1`, with nearly all the
  allowance left. The publisher can't tell that only a shorter message will help.
- **Gateways that interfere can share a slot, though SPEC.md says never.** After a restart, south
  reported first and was given a slot that north still held for the same robot. And two gateways kept a
  shared slot after one reported the other's robot. The robot is `covered` either way.
- **A hung gateway is chosen for a minute,** over a healthy one that reaches the same robots. Its robots
  are `covered`, and the message isn't sent again.
- **A restart can keep a gateway off the air for up to a window longer,** since all of `spent=` is dated
  at its last slot. With `--window-ms 6000` and an allowance of 60, send three `wash x`, and a fourth
  4.5 s later. The next is covered at 6.1 s, or at 11.0 s after a restart. By default that's up to an hour.
- **A subscriber can drop out of the reply altogether.** North reports `r1:stow` and south `r1:`. Once north
  disconnects, `publish stow x` lists r1 nowhere, though south reaches it.
- **An unconverted `spent=` slot is accepted in silence** after `--slot-ms` goes from 500 to 250. A gateway
  that had spent all of its allowance was given more.
- **One faulty gateway can fill the memory.** With 2,000 messages queued, 200 reports of 20,000 new robots
  took the broker to 670 MB.
- **A message to 4,000,000 different robots took 9 s,** of the 10 s that would end its publisher's connection.

### Tried, and found right
- 200 random days, 35,000 messages in all, judged by a separate model: coverage, no needless gateway, no
  shared slot, the duty cycle by the clock, and each order's text. They mixed rates, both kinds, reserves,
  short windows, reconnections, and restarts with `spent=`.
- The edges of each number, name and line length, CRLF, odd Unicode, a payload that looks like an order, a
  line cut short, a bad line within a batch, and extreme options.
- Strangers, a token for the wrong role, and 200 bad tokens ahead of a good one.
- Gateways that fall silent, between lines or within one, while orders go on. Both were dropped in a minute.
- 24 shutdowns amid reports and four publishers' batches. Every gateway in a reply got its order.

Not tried: a gateway whose socket is full, and a connection that's lost before the `ok` of a new rate.
