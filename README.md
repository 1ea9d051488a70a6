# Fewer Radio Broadcasts

The robots that clean a solar farm's panels hear the control room through radio gateways, which overlap
and have little airtime to spare. This broker gets each message to the robots that want it, with few
transmissions.

*Gateways* connect over TCP, and report which robots they reach and which topics those subscribe to. A
*publisher* sends a message on a topic. The broker chooses gateways for it by greedy set cover, drops any
that turn out to be needless, and *orders* each of the rest to transmit in a numbered time *slot*. Gateways
that interfere get different slots, and none is told to exceed its *allowance*, which is the time that it
may be on the air in any window, an hour by default. The publisher is told which robots were covered, and
why any were missed.

## Run it

Build the broker, give each client a token, and start it:

    stet build
    export GATEWAY_TOKENS=north:north-demo-token-1,south:south-demo-token-2
    export PUBLISHER_TOKENS=control:control-demo-token
    tmp/main --listen 127.0.0.1:7000 --urgent-every 4 --reserve-ms 2000

Then paste this into another bash. It plays two gateways that both reach the robot r2, and a publisher
that tells the robots to stow:

    exec 3<>/dev/tcp/127.0.0.1/7000 4<>/dev/tcp/127.0.0.1/7000 5<>/dev/tcp/127.0.0.1/7000
    printf 'gateway north-demo-token-1\nreport 36000 r1:stow r2:stow,wash\n' >&3; head -n2 <&3
    printf 'gateway south-demo-token-2\nreport 36000 r2:stow,wash r3:stow\n' >&4; head -n2 <&4
    printf 'publisher control-demo-token\npublish stow sandstorm coming\n' >&5; head -n2 <&5
    head -n1 <&3

It prints this, with other numbers for the id and the slots:

    welcome north slot_ms=500 window_ms=3600000
    ok
    welcome south slot_ms=500 window_ms=3600000
    ok
    welcome control slot_ms=500 window_ms=3600000
    published 1799333891282798 via=north@3598667785,south@3598667786 covered=r1,r2,r3 no_airtime= out_of_reach= backlogged=
    transmit 3598667785 1799333891282798 stow sandstorm coming

The `published` line is the publisher's reply. Both gateways are needed, and they get different slots
because they share r2. The last line is north's order.

Each of the two variables lists `NAME:TOKEN` pairs. Real tokens should be 16 random bytes or more, in hex.
Nothing is encrypted, so keep the broker on a private network. `--listen` is required, and these are the
other options:

| Option | Default | Meaning |
|-|-|-|
| `--slot-ms` | 500 | The length of a time slot |
| `--window-ms` | 3600000 | The rolling window that an airtime allowance is for |
| `--bit-rate` | 9600 | Bits per second, at which a message's topic and payload use airtime, for a gateway that reports no `bit_rate=`. It also sets the longest message |
| `--preamble-ms` | 10 | The airtime of the rest of a frame, its id included |
| `--urgent-every` | none | From 2 to 100. Each slot whose number is a multiple of this is reserved for urgent messages |
| `--reserve-ms` | 0 | Up to 86400000. The part of each gateway's allowance that only urgent messages may use |

## The protocol

Lines are UTF-8, and end in LF or CR LF. The name of a gateway, robot or topic is 1 to 64 letters, digits
or any of `- _ . /`. Lists are separated by commas, and may be empty.

| Who | Sends | Gets |
|-|-|-|
| Anyone, first | `gateway TOKEN` or `publisher TOKEN` | `welcome NAME slot_ms=N window_ms=N` |
| Either | `ping` | `pong MS`, the broker's clock in milliseconds since 1970 |
| A gateway | `report ALLOWANCE_MS [ROBOT:TOPICS]… [interferes=GATEWAYS] [spent=MS@SLOT] [bit_rate=N]` | `ok` |
| A gateway | | `transmit SLOT ID TOPIC PAYLOAD`, at any time |
| A publisher | `publish TOPIC PAYLOAD` or `urgent TOPIC PAYLOAD` | `published ID via=GATEWAY@SLOT,… covered=ROBOTS no_airtime=ROBOTS out_of_reach=ROBOTS backlogged=ROBOTS`, or `refused too_long_for_slot` |

### Reports

A report replaces the gateway's last one, and covers robots for as long as its connection lasts. It gives
the gateway's allowance, as so many milliseconds in any `--window-ms`. Its other fields may come in any order.

Two gateways interfere if they reach the same robot, or if either names the other in `interferes=`. A slot
is kept clear both by its holder's latest report and by the one that it was booked under.

### Replies

A robot is *interested* in a message if any connected gateway says that it subscribes to the topic, and
then any gateway that reaches it may cover it. Topics match exactly, with no wildcards. A reply gives the
chosen gateways in `via`, and puts each interested robot in one of four lists:

| List | Meaning |
|-|-|
| `covered` | A gateway that reaches the robot was ordered to transmit. This isn't an acknowledgment. |
| `no_airtime` | None of its gateways could afford the message and fit it in a slot. |
| `out_of_reach` | It subscribed when it was last reported, but no connected gateway reports it any more. |
| `backlogged` | The gateways that could afford the message are all backlogged. |

The *first open slot* is the first that's more than a slot length away. A gateway is *backlogged* for a
message if the first slot that it could use for it, were it chosen alone, is 10,000 or more past that one.
It isn't chosen or charged, and the message is planned among the others. If slots are reserved, a routine
queue never backlogs a gateway for an urgent message. A chosen gateway gets its slot, even if taking turns
within the message carries it past 10,000.

### Orders

An order is for the slot that begins at `SLOT × slot_ms` on the broker's clock. A robot may hear a message
from two gateways, with the same id.

An order stays with the broker until the gateway's socket has room for it. If its slot begins first, it's
dropped and logged. If the connection ends first, it goes to the gateway's next one. A line that was begun
is finished if its connection stays open, and otherwise goes whole to the next.

### What a gateway must do

- **Send a line at least once a minute.** A `ping` will do, and its `pong` gives the broker's clock. This
  goes for publishers too.
- **Carry out its orders by slot, and not as they arrive,** and drop any that arrives after its slot has
  begun.
- **Ignore a last line that has no end,** since its next connection gets that order whole.
- **Put `spent=MS@SLOT` in the first report of each connection,** since the broker saves nothing. `MS` is
  the airtime of its orders from the last window and of those still to come. `SLOT` is the highest of their
  slots, which needn't be the last to arrive. A restarted broker opens the gateway's account with it.
  Otherwise it's ignored, and books nothing.
- **Count that slot in the `slot_ms` of the latest welcome.** If that has changed, the gateway must convert
  its slot, or its airtime is miscounted.
- **Put `bit_rate=` in every report** if its radio has a rate of its own, as described below.

### Why a connection ends

The broker sends `bye WHY`, and then closes the connection. Any report that was sent on it then
covers nobody, so a gateway has to sign in and report again.

| `WHY` | What happened |
|-|-|
| `sign_in_first` | The first line wasn't `gateway TOKEN` or `publisher TOKEN`. |
| `bad_token` | The token isn't one of that role's. |
| `try_later` | Too many wrong tokens have come from this public address. A token of 16 bytes or more is still checked. |
| `replaced` | The gateway has signed in on another connection. |
| `idle` | The client was silent for a minute. |
| `shutting_down` | The broker is stopping. |
| `line_too_long` | The line was over its limit. |
| `bad_text` | The line isn't UTF-8, or has a control character or a mark that changes the direction of text, such as U+200F. |
| `bad_command` | The line isn't a command that this client may send, or it lacks an allowance or a payload. |
| `bad_name` | A robot, topic or gateway has a name that isn't allowed. |
| `bad_number` | An allowance, a part of `spent=` or a bit rate isn't a whole number in its range. |
| `bad_field` | A report has a field in none of the forms above, or a second `spent=` or `bit_rate=`. |
| `repeated_robot` | A report lists a robot twice. |
| `too_many_topics` | A report gives a robot too many topics. |
| `farm_too_large` | The report would take the farm past its limit on robot entries. |
| `slot_too_far` | The slot in `spent=` is further off than any that the broker could have given out. |
| `full` | There's no room for the connection or no memory for the report, or the gateway's replaced reports hold too many names. Try again later. |

## Urgent messages

A message sent by `publish` is *routine*, and waits behind earlier ones. One sent by `urgent` can pass
them, if slots are reserved for it. To see that, go on from the example above, before its connections
have been silent for a minute. This queues 100 routine messages, and then sends an urgent one:

    for i in {1..100}; do echo "publish wash row $i"; done >&5; head -n100 <&5 | tail -n1
    echo 'urgent stow wind' >&5; head -n1 <&5

These are the two replies. The last of the queue is over a minute away, and the urgent message goes in the
next two reserved slots:

    published 1799333891467782 via=south@3598667919 covered=r2 no_airtime= out_of_reach= backlogged=
    published 1799333891474649 via=north@3598667784,south@3598667788 covered=r1,r2,r3 no_airtime= out_of_reach= backlogged=

An urgent message waits for earlier urgent slots, its gateway's own and its neighbors'. It then takes
the next reserved slot, or the first after the routine queue if that's sooner. Gateways that interfere
still take turns, so behind a queue each turn takes N slots. In all else, `urgent` is like `publish`.

- **Without `--urgent-every`, `urgent` passes nothing.** It joins the end of the queue.
- **`--urgent-every N` costs routine messages one slot in N,** even if nothing urgent is ever sent. With
  4, a routine queue takes a third longer to go out, and a gateway is backlogged after 7,500 messages
  and not 10,000. With 2, it takes twice as long. A larger N costs less, but urgent messages wait longer.
- **`--reserve-ms MS` costs routine messages MS of each gateway's allowance.** A gateway sends one only if
  MS would be left afterwards, and robots that are missed for that are in `no_airtime`. One whose whole
  allowance is less than MS sends none. An urgent message may use the whole allowance, and no more. Both
  kinds are charged to the same account.
- **An urgent order can be for an earlier slot than orders that its gateway already has,** and those still
  stand.
- **A robot may hear an older routine message after an urgent one,** such as "wash" after "stow". It can
  tell by the older one's lower id.
- **After a restart, an urgent message waits for the queue from before it.** A `spent=` slot counts as
  urgent, since the gateway may hold any reserved slot up to it.

## Gateways with their own bit rates

A gateway whose radio is slower or faster than `--bit-rate` says so in every report:

    report 36000 r1:stow r2:stow,wash bit_rate=1200

A message then costs it `--preamble-ms`, plus the time that the topic and payload take at that rate,
rounded up to a millisecond. So `wash x` costs it 44 ms, and a gateway at 9,600 bit/s 15 ms. That goes
for both kinds of message. A faster gateway isn't preferred.

- **The rate is a whole number of bits per second, from 1 to 1000000000.** Any other gets
  `bye bad_number`, and a second `bit_rate=` gets `bye bad_field`.
- **A report without it means `--bit-rate`,** even if the last one gave a rate.
- **A gateway must carry out its earlier orders at the rate that they were charged at.** A rate applies
  only to messages planned after its report, and earlier charges stay as they are. Orders that arrive
  before the report's `ok` are at the old rate, and those after it at the new. If the connection is lost
  before that `ok`, orders that reach the next one before its first `ok` may be at either. The faster of
  the two stays within both the charge and the slot.
- **`spent=` is still in milliseconds,** with each order counted at the rate that it was charged at.
- **A slow gateway sends only what fits in a slot at its rate,** which by default is 73 bytes of topic
  and payload at 1,200 bit/s. A longer message is planned among the others, and a robot that only it
  reaches is in `no_airtime`, however much allowance is left. Shorten the message, or raise `--slot-ms`.
- **`refused too_long_for_slot` goes by `--bit-rate` alone,** even if every gateway is faster.

## Limits

### Sizes

| What | At most | Past that |
|-|-|-|
| A gateway's line, once it has signed in | 256 KiB | `bye line_too_long` |
| Any other line | 4 KiB | `bye line_too_long` |
| A message's topic and payload | What fits in a slot at `--bit-rate`, which is 588 bytes by default | `refused too_long_for_slot` |
| An allowance, or the airtime in `spent=` | 86,400,000 ms | `bye bad_number` |
| A robot's topics in a report, counting repeats | 32 | `bye too_many_topics` |
| Robot entries in all reports together | 4,000,000 | `bye farm_too_large` |
| A gateway's wait from the first open slot, were it chosen alone | 9,999 slots | Its robots may be `backlogged` |
| A `spent=` slot that opens an account, from the first open one | 19,999 slots, or 39,999 with `--urgent-every` | `bye slot_too_far` |
| Robots remembered as out of reach | 100,000 | The rest are left out of `out_of_reach`, with no sign of it |

### Memory

`STET_MEMORY` sets the limit, as in `STET_MEMORY=1G`. **Allow 512 MB on top of what the farm needs.** The
broker needs that to recover from a faulty gateway, because the robots that are remembered as out of reach
aren't forgotten early, and 100,000 of them with 32 long topics each take 300 MB. A farm of 1,024 gateways
and 110,000 robots takes 190 MB, or 900 MB at the limit on entries.

- **A report that there's no memory for gets `bye full`, even a healthy gateway's.** Reports may fill at
  most 64% of the memory, and less while some are long or many names are kept, to leave room for signing
  gateways out. A long report is turned away before a short one.
- **A gateway whose replaced reports hold 200,000 names gets `bye full`** for every report, until it's back
  under that. A replaced report's names are kept until its last slot has passed, so as to keep its slots
  clear, and are then forgotten whether or not anyone reports. Each costs about 150 bytes, and repeats cost
  no more. A name counts once for each kind of slot, routine or urgent, and only against the gateway that
  brought it. No other gateway is turned away for this.
- **Messages aren't refused for memory.** A gateway that stops reading can be owed 40 MB of orders.

### Time

- **Other clients wait while a message is planned.** With 1,024 gateways and 110,000 robots, a message to
  all of them takes about 0.3 s. At the limit on entries, the same robots take 2 to 6 s. With millions of
  different robots, a message comes near the 10 s of work that ends its publisher's connection, and a
  shutdown takes over 10 s.
- **A message waits for the reports ahead of it,** even an urgent one. If those 1,024 gateways all report
  at once, that takes 0.3 s when each lists the same robots and `interferes=` as its last report did, and
  4 s when each has changed them. A slower machine has taken 14 s for that. Either way, a client with no
  other line unanswered gets its `pong` within 500 ms, unless a message is being planned.
- **An urgent message can go by a queued gateway, though a free one reaches its robot.** Gateways are chosen
  by the robots that they add and the airtime that they have left, and not by how soon they could send.

### A robot that's `covered` may not hear the message

A message is planned once, and isn't kept for robots that it missed. If a gateway or the broker's machine
fails or stalls after that, the publisher isn't told.

- **A hung gateway goes on being chosen for a minute,** until it's dropped for its silence.
- **A gateway that has just closed can still be chosen.** Once it has closed its connection, or just its
  sending side, it isn't chosen for a message whose planning begins a second or more later, even one that
  was sent first. Reports that it had sent are still taken and answered, but don't put it back online. TCP
  holds a close back behind input that hasn't been read, so this holds only with up to 60 KiB sent after
  the line that's being answered. Behind more, the close is seen once enough of that has been answered.
- **Orders that are already in a socket can't be taken back.** Up to about 256 KB of them may be read late,
  or lost with the connection.
- **A healthy gateway's order can miss its slot** if many gateways with long reports leave just as the
  message is planned. With 200 gateways, a million robots and 250 ms slots, that happened in 2 runs of 10.
  The order is dropped and logged.

### A reply may leave a robot out

- **A robot in reach is listed nowhere unless a connected gateway says that it subscribes,** even if one
  that has since left did say so.
- **`out_of_reach` is empty until gateways have reported,** since a broker that has just started knows no
  robots. It also stops at 100,000 robots.

### After a restart

The broker knows only what `spent=` tells it, and trusts that.

- **A gateway's slots are kept clear only once it has reported.** Until then, its neighbors can be given them.
- **All of `spent=` is dated at its last slot,** so a restart can keep a gateway off the air for up to a
  window longer.
- **With much shorter slots than before, the end of a long queue can be too far off** for `spent=`. Its
  gateway is then turned away until it's nearer.

## What's proved, and what's tested

The compiler proves the broker's main rules for every input, and the rest is only tested. The proofs start
once a report or message has been parsed. They end at what the reply lists, and at the orders that are
handed to a gateway's connection. The exact words are the claims in src/state.stet and src/broker.stet,
whose terms are in the `_rules` file beside each, and in src/schedule.stet.

All of the proofs have these limits:
- **They're about one run of the broker,** and calls that don't panic. Of an earlier run, it knows only
  what `spent=` tells it.
- **A gateway is *online* from its report until the broker signs it out.** That this happens when its
  connection ends, and in time, is only tested.
- **No order is proved to arrive.** One that's handed to a dead connection is lost, and its robots are
  still `covered`.
- **Nothing is proved of how long a message waits to be planned,** even an urgent one.

**Proved of every message that's published,** in any mix of the two kinds, by the reports in force at the time:
- Every interested robot within reach of an online gateway that has enough airtime and isn't backlogged
  is covered, and only such gateways are chosen. Airtime counts as spent from when it's booked until no
  new slot could share a window with it. A gateway has enough only if the frame also fits in a slot at
  its own rate.
- No chosen gateway could be dropped without losing a robot, and each is one that greedy set cover
  picks, with ties settled as NOTES.md says.
- No gateway is given a slot that it already holds, or that a neighbor holds. A neighbor is a gateway that
  interferes with it, by the neighbor's latest report or by the one that the slot was booked under.
  A later report can still make neighbors of two gateways that already share a slot.
- A gateway's new slot is after all of its own and its neighbors' from earlier messages, except that an
  urgent message may pass routine ones in a reserved slot.
- A routine message never gets a reserved slot, or a gateway that wouldn't have `--reserve-ms` left.
- Each gateway gets the first slot that the rules allow, after a pause for the orders to go out. So an
  urgent message misses a reserved slot after that only because of another urgent slot. The length of
  the pause is only tested.
- If slots are reserved, only urgent slots can backlog a gateway for an urgent message.
- No slot is too far off to be given back in `spent=`, under the same options. This assumes that no
  message has over 10,000 gateways, or is put off by 10,000 slots while it's being planned.
- No stretch of `--window-ms` that touches a new transmission's slot holds more than that gateway's
  allowance.
- Each chosen gateway is charged the frame's airtime at its own rate, or at `--bit-rate` if its report
  gave none, rounded up to a millisecond. At that rate, the frame fits in a slot.
- Exactly one order is queued for each chosen gateway, with the reply's slot and id and this topic and
  payload, and none for any other. Ids increase.
- The reply lists no robot twice. `covered`, `no_airtime` and `backlogged` are exact, and
  `out_of_reach` is just the remembered robots that want the topic.

**Proved of refusals:**
- A message is refused just if its frame wouldn't fit in a slot at `--bit-rate`.
- A report is refused only for the limit on entries, for a `spent=` slot that's too far off, or because
  the count of names held for its own gateway is at the limit, which always refuses it. Keeping that count
  is only tested. A bad line, or a lack of memory, ends the connection first, and is outside the proofs.
- A refused message or report changes nothing in the state. (Ending the connection comes after.)

**Proved of reports, connections and orders:**
- An accepted report is the one in force for its gateway. Signing in or out takes a gateway offline.
  None of these touches another gateway, and a replaced connection can't report, sign its gateway out
  or collect orders.
- A gateway's first report opens its account with just its `spent=`, whose slot is booked as urgent,
  under that report. No charge or booking is ever taken back.
- A robot is remembered, with its topics, from when its last gateway drops it until one reaches it
  again. None is forgotten unless 100,000 are remembered.
- Only a message makes an order. It stays queued, in order, until the gateway's latest connection says
  that it has written it. It leaves in only two other ways: its slot has begun when that connection collects
  it, or the gateway signs in again while an open connection is partway through its line. That the
  connection's count of what it wrote is right is only tested.

It's also proved that the set cover always ends.

**Checked at run time:** that time never goes back in a gateway's account or in the bookings, and that a
report is for the gateway whose session sent it.

**Only tested:**
- All that's between the sockets and the state: options, sign-in, parsing, the text of replies and
  orders, which side of an `ok` an order is on, waking a gateway in time, signing it out when its
  connection ends, taking turns, races and shutdown.
- The clock: that it ignores a change of the date, is read again after gateways are chosen, and
  leaves time to write the orders. If the machine stalls for longer, they're dropped and logged.
- Which needless picks are dropped, when there's a choice, and which lost robot is forgotten first.
- That planning isn't slowed by a gateway's replaced reports, or by a neighbor's long queue of either
  kind, and that a message is answered within 2 s behind a round of unchanged reports, and a ping
  within 500 ms during any round on that farm.
- That the names in a replaced report are forgotten once its slots have passed, that reports then get `ok`
  again, and that until then they get `ok` or `bye full`. That the broker's memory stays level, and that a
  long queue at every gateway costs little time, was measured by hand.
- That ids go on increasing after a restart, and that the limits are 4,000,000 entries, 32 topics,
  200,000 names and 20,000 or 40,000 slots for `spent=`.

The tests in src/scenes/ play clients against the whole broker on a simulated network, src/state.tests
judges random days by the spec's words, and the scripts in test/ run the built broker on large farms and
at its limits. Nothing checks that a gateway tells the truth, obeys its orders or sends at the rate that
it was charged at.

`stet prove` checks the proofs, and `stet test --scripts` runs all of the tests. NOTES.md has the smaller
rules, and AGENTS.md says where things are in the code.
