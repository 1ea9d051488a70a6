# Fewer Radio Broadcasts

A TCP broker that reaches a solar farm's cleaning robots through overlapping radio gateways. For each
message it chooses gateways by greedy set cover, drops any that turn out to be needless, and gives
those that interfere different time slots. The publisher learns which robots were covered, and can
get an urgent message past the queue.

## Run it

    stet build
    export GATEWAY_TOKENS=north:north-demo-token-1,south:south-demo-token-2
    export PUBLISHER_TOKENS=control:control-demo-token
    tmp/main --listen 127.0.0.1:7000 --urgent-every 4 --reserve-ms 2000

Each variable lists `NAME:TOKEN` pairs. Real tokens should be 16 random bytes or more, in hex. Nothing
is encrypted, so keep the broker on a private network.

| Option | Default | Meaning |
|-|-|-|
| `--slot-ms` | 500 | The length of a time slot |
| `--window-ms` | 3600000 | The rolling window that an airtime allowance is for |
| `--bit-rate` | 9600 | Bits per second, at which a message's topic and payload use airtime, for a gateway that reports no `bit_rate=`. It also sets the longest message |
| `--preamble-ms` | 10 | The airtime of the rest of a frame, its id included |
| `--urgent-every` | none | From 2 to 100. Each slot whose number is a multiple of this is reserved for urgent messages |
| `--reserve-ms` | 0 | Up to 86400000. The part of each gateway's allowance that only urgent messages may use |

To play two gateways and a publisher, in another bash:

    exec 3<>/dev/tcp/127.0.0.1/7000 4<>/dev/tcp/127.0.0.1/7000 5<>/dev/tcp/127.0.0.1/7000
    printf 'gateway north-demo-token-1\nreport 36000 r1:stow r2:stow,wash\n' >&3; head -n2 <&3
    printf 'gateway south-demo-token-2\nreport 36000 r2:stow,wash r3:stow\n' >&4; head -n2 <&4
    printf 'publisher control-demo-token\npublish stow sandstorm coming\n' >&5; head -n2 <&5
    head -n1 <&3

The last two lines are the publisher's reply and north's order, with other numbers:

    published 1799219679852777 via=north@3598439361,south@3598439362 covered=r1,r2,r3 no_airtime= out_of_reach= backlogged=
    transmit 3598439361 1799219679852777 stow sandstorm coming

## Urgent messages

A message sent by `publish` is *routine*. To queue 100 of those, and then pass them:

    for i in {1..100}; do echo "publish wash row $i"; done >&5; head -n100 <&5 | tail -n1
    echo 'urgent stow wind' >&5; head -n1 <&5

The last of the queue is over a minute away, and the urgent message goes in the next two reserved slots:

    published 1799311128474992 via=south@3598622393 covered=r2 no_airtime= out_of_reach= backlogged=
    published 1799311128476717 via=north@3598622260,south@3598622264 covered=r1,r2,r3 no_airtime= out_of_reach= backlogged=

An urgent message waits for earlier urgent slots, its gateway's own and its neighbors'. It then takes
the next reserved slot, or the first after the routine queue if that's sooner. Gateways that interfere
still take turns, so behind a queue each turn takes N slots. In all else, `urgent` is like `publish`.

- **Without `--urgent-every`, `urgent` passes nothing.** It joins the end of the queue.
- **`--urgent-every N` costs routine messages one slot in N,** even if nothing urgent is ever sent. With
  4, a routine queue takes a third longer to go out, and a gateway is backlogged after 7,500 messages
  and not 10,000. With 2, it takes twice as long. A larger N costs less, but urgent messages wait longer.
- **`--reserve-ms MS` costs routine messages MS of each gateway's allowance.** A gateway sends one only if
  MS would be left afterwards, and robots that are missed for that are in `no_airtime`. One whose whole
  allowance is less than MS sends none. An urgent message may use the whole allowance, and no more. Both
  kinds are charged to the same account.
- **A gateway must carry out its orders by slot, and not as they arrive.** An urgent order can be for an
  earlier slot than orders that it already has, and those still stand.
- **A robot may hear an older routine message after an urgent one,** such as "wash" after "stow". It can
  tell by the older one's lower id.
- **After a restart, an urgent message waits for the queue from before it.** A `spent=` slot counts as
  urgent, since the gateway may hold any reserved slot up to it.

## Gateways with their own bit rates

A gateway whose radio is slower or faster than `--bit-rate` says so in every report:

    report 36000 r1:stow r2:stow,wash bit_rate=1200

A message then costs it `--preamble-ms`, plus the time that the topic and payload take at that rate,
rounded up to a millisecond. So `wash x` costs it 44 ms, and a gateway at 9,600 bit/s 15 ms. That goes
for both kinds of message. A faster gateway isn't preferred.

- **The rate is a whole number of bits per second, from 1 to 1000000000.** Any other gets
  `bye bad_number`, and a second `bit_rate=` gets `bye bad_field`.
- **A report without it means `--bit-rate`,** even if the last one gave a rate.
- **A gateway must carry out its earlier orders at the rate that they were charged at.** A rate applies
  only to messages planned after its report, and earlier charges stay as they are. Orders that arrive
  before the report's `ok` are at the old rate, and those after it at the new. If the connection is lost
  before that `ok`, orders that reach the next one before its first `ok` may be at either. The faster of
  the two stays within both the charge and the slot.
- **`spent=` is still in milliseconds,** with each order counted at the rate that it was charged at.
- **A slow gateway sends only what fits in a slot at its rate,** which by default is 73 bytes of topic
  and payload at 1,200 bit/s. A longer message is planned among the others, and a robot that only it
  reaches is in `no_airtime`, however much allowance is left. Shorten the message, or raise `--slot-ms`.
- **`refused too_long_for_slot` goes by `--bit-rate` alone,** even if every gateway is faster.

## The protocol

Lines are UTF-8 with no control characters. The name of a gateway, robot or topic is 1 to 64 letters,
digits or any of `- _ . /`. Lists are separated by commas, and may be empty.

| Who | Sends | Gets |
|-|-|-|
| Anyone, first | `gateway TOKEN` or `publisher TOKEN` | `welcome NAME slot_ms=N window_ms=N` |
| Either | `ping` | `pong MS`, the broker's clock in milliseconds since 1970 |
| A gateway | `report ALLOWANCE_MS [ROBOT:TOPICS]… [interferes=GATEWAYS] [spent=MS@SLOT] [bit_rate=N]` | `ok` |
| A gateway | | `transmit SLOT ID TOPIC PAYLOAD`, at any time |
| A publisher | `publish TOPIC PAYLOAD` or `urgent TOPIC PAYLOAD` | `published ID via=GATEWAY@SLOT,… covered=ROBOTS no_airtime=ROBOTS out_of_reach=ROBOTS backlogged=ROBOTS`, or `refused too_long_for_slot` |

**A report** replaces the gateway's last one, and covers robots for as long as its connection lasts.
Its fields may come in any order after the allowance. Two gateways interfere if they reach the same
robot, or if either names the other. A slot is kept clear both by its holder's latest report and by the
one that it was booked under.

For that, the names in a replaced report are kept until its last slot has passed. Each costs about 150
bytes, or twice that if the report had slots of both kinds, and repeats cost no more. They're forgotten
as the slots pass, whether or not anyone reports. **A gateway whose replaced reports hold 200,000 names
gets `bye full`** for every report, until it's back under that. A name counts once for each kind of slot,
and only against the gateway that brought it. No other gateway is turned away for this.

**A report that there's no memory for gets `bye full`.** `STET_MEMORY` sets the limit, as in
`STET_MEMORY=1G`. Reports may fill at most 64% of it, and less while some are long or many names are
kept, to leave room for signing gateways out. A long report is turned away before a short one. **Allow
512 MB on top of what the farm needs.** The 100,000 robots that are remembered as out of reach don't pass
with the slots, and with 32 long topics each they take 300 MB. Nor are messages refused for memory: a
gateway that stops reading can be owed 40 MB of orders.

**A gateway that has closed its connection,** or just its sending side, isn't chosen for a message whose
planning begins a second or more later, even one that was sent first. Reports that it had sent are still
taken and answered, but don't put it back online. TCP holds a close back behind input that hasn't been
read, so this holds only with **up to 60 KiB sent after the line that's being answered.** Behind more, the
close is seen once enough of that has been answered.

**An order** is for the slot that begins at `SLOT × slot_ms` on the broker's clock. A gateway must
drop one that arrives after that. A robot may hear a message from two gateways, with the same id.

An order stays with the broker until the gateway's socket has room for it. If its slot begins first, it's
dropped and logged. If the connection ends first, it goes to the gateway's next one. What's already in the
socket, up to about 256 KB, can't be taken back: it may be read late, or lost with the connection. A line
that was begun is finished if its connection stays open, and otherwise goes whole to the next, so a
gateway must ignore a last line that has no end.

**The broker saves nothing,** so a gateway should put `spent=` in the first report of each connection.
`MS` is the airtime of its orders from the last window and of those still to come, and `SLOT` is the
highest of their slots, which needn't be the last to arrive. A restarted broker opens the gateway's
account with it. Otherwise it's ignored, and books nothing. An account isn't opened with a slot that's
20,000 or more past the first open one, or 40,000 with `--urgent-every`: `bye slot_too_far`.
The broker trusts `spent=`, and that has two limits:
- After a restart, a gateway's slots are kept clear only once it has reported. Until then, its neighbors
  can be given them.
- `SLOT` is counted in the `slot_ms` of the latest welcome. If that has changed, the gateway must convert
  its slot, or its airtime is miscounted. With much shorter slots, the end of a long queue can then be
  too far off, and the gateway is turned away until it's nearer.

**A reply** lists each interested robot once. `covered` means that a gateway which reaches it was
ordered to transmit, and isn't an acknowledgment. `no_airtime` means that none of its gateways could
afford the message and fit it in a slot, `out_of_reach` that no connected gateway reports it any more,
and `backlogged` that those which could are all backlogged.

**A gateway is backlogged** for a message if the first slot that it could use for it, were it chosen
alone, is 10,000 or more past the first open one. It isn't chosen or charged, and the message is planned
among the others. If slots are reserved, a routine queue never backlogs a gateway for an urgent message.
A chosen gateway gets its slot, even if taking turns within the message carries it past 10,000.

**`bye WHY`** ends a connection. That follows a bad token or line, a minute's silence (so ping), a
gateway's signing in again elsewhere, a shutdown, or a limit: 256 KiB for a gateway's line, 4 KiB for
any other, 32 topics for a robot in a report, counting repeats (`bye too_many_topics`), 4,000,000
robot entries in all reports together, and those above on memory and on replaced reports.

With 1,024 gateways and 110,000 robots, a message to all of them takes about 0.3 s, and the broker
190 MB. At the limit on entries, the same robots take 2 to 6 s and 900 MB. With millions of
different robots, a message comes near the 10 s of work that ends its publisher's connection, and a
shutdown takes over 10 s. Other clients wait while a message is planned.

**A message waits for the reports ahead of it,** even an urgent one. If those 1,024 gateways all report
at once, that takes 0.3 s when each lists the same robots and `interferes=` as its last report did, and
4 s when each has changed them. A slower machine has taken 14 s for that. Either way, a client with no
other line unanswered gets its `pong` within 500 ms, unless a message is being planned.

## What's proved, and what's tested

The proofs start once a report or message has been parsed. They end at what the reply lists, and at the
orders that are handed to a gateway's connection. The exact words are the claims in src/state.stet and
src/broker.stet, whose terms are in the `_rules` file beside each, and in src/schedule.stet.

All of the rules below have these limits:
- **They're about one run of the broker,** and calls that don't panic. Of an earlier run, it knows only
  what `spent=` tells it.
- **A gateway is *online* from its report until the broker signs it out.** That this happens when its
  connection ends, and in time, is only tested.
- **No order is proved to arrive.** One that's handed to a dead connection is lost, and its robots are
  still `covered`.
- **Nothing is proved of how long a message waits to be planned,** even an urgent one.

**Proved of every message that's published,** in any mix of the two kinds, by the reports in force at the time:
- Every interested robot within reach of an online gateway that has enough airtime and isn't backlogged
  is covered, and only such gateways are chosen. Airtime counts as spent from when it's booked until no
  new slot could share a window with it. A gateway has enough only if the frame also fits in a slot at
  its own rate.
- No chosen gateway could be dropped without losing a robot, and each is one that greedy set cover
  picks, with ties settled as NOTES.md says.
- No gateway is given a slot that it already holds, or that a neighbor holds. A neighbor is a gateway that
  interferes with it, by the neighbor's latest report or by the one that the slot was booked under.
  A later report can still make neighbors of two gateways that already share a slot.
- A gateway's new slot is after all of its own and its neighbors' from earlier messages, except that an
  urgent message may pass routine ones in a reserved slot.
- A routine message never gets a reserved slot, or a gateway that wouldn't have `--reserve-ms` left.
- Each gateway gets the first slot that the rules allow, after a pause for the orders to go out. So an
  urgent message misses a reserved slot after that only because of another urgent slot. The length of
  the pause is only tested.
- If slots are reserved, only urgent slots can backlog a gateway for an urgent message.
- No slot is too far off to be given back in `spent=`, under the same options. This assumes that no
  message has over 10,000 gateways, or is put off by 10,000 slots while it's being planned.
- No stretch of `--window-ms` that touches a new transmission's slot holds more than that gateway's
  allowance.
- Each chosen gateway is charged the frame's airtime at its own rate, or at `--bit-rate` if its report
  gave none, rounded up to a millisecond. At that rate, the frame fits in a slot.
- Exactly one order is queued for each chosen gateway, with the reply's slot and id and this topic and
  payload, and none for any other. Ids increase.
- The reply lists no robot twice. `covered`, `no_airtime` and `backlogged` are exact, and
  `out_of_reach` is just the remembered robots that want the topic.

**Proved of refusals:**
- A message is refused just if its frame wouldn't fit in a slot at `--bit-rate`.
- A report is refused only for the limit on entries, for a `spent=` slot that's too far off, or because
  the count of names held for its own gateway is at the limit, which always refuses it. Keeping that count
  is only tested. A bad line, or a lack of memory, ends the connection first, and is outside the proofs.
- A refused message or report changes nothing in the state. (Ending the connection comes after.)

**Proved of reports, connections and orders:**
- An accepted report is the one in force for its gateway. Signing in or out takes a gateway offline.
  None of these touches another gateway, and a replaced connection can't report, sign its gateway out
  or collect orders.
- A gateway's first report opens its account with just its `spent=`, whose slot is booked as urgent,
  under that report. No charge or booking is ever taken back.
- A robot is remembered, with its topics, from when its last gateway drops it until one reaches it
  again. None is forgotten unless 100,000 are remembered.
- Only a message makes an order. It stays queued, in order, until the gateway's latest connection says
  that it has written it. It leaves in only two other ways: its slot has begun when that connection collects
  it, or the gateway signs in again while an open connection is partway through its line. That the
  connection's count of what it wrote is right is only tested.

It's also proved that the set cover always ends.

**Checked at run time:** that time never goes back in a gateway's account or in the bookings, and that a
report is for the gateway whose session sent it.

**Only tested:**
- All that's between the sockets and the state: options, sign-in, parsing, the text of replies and
  orders, which side of an `ok` an order is on, waking a gateway in time, signing it out when its
  connection ends, taking turns, races and shutdown.
- The clock: that it ignores a change of the date, is read again after gateways are chosen, and
  leaves time to write the orders. If the machine stalls for longer, they're dropped and logged.
- Which needless picks are dropped, when there's a choice, and which lost robot is forgotten first.
- That planning isn't slowed by a gateway's replaced reports, or by a neighbor's long queue of either
  kind, and that a message is answered within 2 s behind a round of unchanged reports, and a ping
  within 500 ms during any round on that farm.
- That the names in a replaced report are forgotten once its slots have passed, that reports then get `ok`
  again, and that until then they get `ok` or `bye full`. That the broker's memory stays level, and that a
  long queue at every gateway costs little time, was measured by hand.
- That ids go on increasing after a restart, and that the limits are 4,000,000 entries, 32 topics,
  200,000 names and 20,000 or 40,000 slots for `spent=`.

src/state.tests judges random days by the spec's words, and the scripts in test/ run the built broker
on large farms and at its limits. Nothing checks that a gateway tells the truth, obeys its orders or
sends at the rate that it was charged at.

NOTES.md has the smaller rules, and REVIEWS.md has the known bugs.
