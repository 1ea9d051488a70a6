# Notes

## Open questions
- **May robots that are out of reach be forgotten early when the memory is full?** Taken as no, since rule
  5 has them listed. But they don't pass with the slots, so rule 10 needs the memory that README.md asks
  for. At `STET_MEMORY=256M`, 55,000 reports of one new robot with 32 long topics fill it until a restart.

## Rules that always hold
1. Every interested robot within reach of a gateway that has enough airtime and isn't backlogged is
   covered, whatever is queued elsewhere. Both are judged by the message's own kind, routine or urgent.
   A backlog is the only exception to SPEC.md's first rule.
2. No chosen gateway could be dropped without losing a robot.
3. A gateway is never given a slot that's held by one it interferes with, by that one's latest report
   or the one that the slot was booked under, and no gateway is given a slot twice. A frame fits in
   its slot, at its gateway's rate.
4. Each gateway is charged at its own bit rate, and none is told to exceed its airtime allowance in any
   window, even if it reconnects.
5. The publisher is told the truth: each interested robot is listed once, as covered only if a
   gateway that reaches it was ordered to transmit, and otherwise with the true reason.
6. A chosen gateway gets one order, with the slot that the publisher was told, and no other gets any.
7. A routine message never takes a reserved slot or reserved airtime.
8. If slots are reserved, an urgent message waits only for other urgent slots and the next reserved
   one, however long the routine queue is.
9. No message overtakes an earlier one, except that an urgent one may overtake routine ones.
10. The broker recovers by itself from a faulty gateway, once that gateway's slots have passed.
11. A gateway that closed a second or more before a message is planned isn't chosen. README.md gives
    the limit on its unanswered input.
12. An order that wasn't yet written goes to the gateway's next connection, once and in order. If its
    slot begins before it can be written, it's dropped and logged.

## Other rules
- An allowance is a rolling duty cycle: so many milliseconds on the air in any window, an hour by
  default. Each gateway reports its own.
- A gateway's rate is the `bit_rate=` of its latest report, or `--bit-rate` if that gave none. It applies
  to messages planned after the report, and earlier charges stay as they are.
- A report's `ok` comes after its gateway's orders from before the report, and before those from after
  it, so that the gateway can tell which rate each was charged at.
- A gateway whose frame wouldn't fit in a slot at its own rate is passed over, whatever its allowance,
  and robots that only it reaches are in `no_airtime`.
- Only `--bit-rate` decides whether a message is refused as too long, however fast the gateways are.
- A second `bit_rate=` is a bad field whatever its value, unless the first is already a bad number.
- Two gateways interfere if they reach the same robot, or if either names the other.
- Every client needs a token.
- A robot is interested if any connected gateway says so, and then any gateway that reaches it may
  cover it.
- "Covered" means ordered. If a gateway fails or stalls after it was chosen, or the broker's machine
  stalls, the message isn't planned again, and the publisher isn't told. A gateway that has hung goes
  on being chosen for a minute.
- Orders are final. Gateways that begin to interfere later keep a slot that they already share, and a
  lowered allowance recalls nothing.
- The broker saves nothing, and trusts `spent=`. A restart forgets the robots that were out of reach.
- A payload with a mark that changes the direction of text, such as U+200F, is a bad line.
- Topics match exactly, with no wildcards. A message isn't kept for robots that it didn't cover.
- Of two gateways that would add as many robots, the one with more airtime left before the message is
  chosen, and then the one that first reported earlier. A faster one isn't preferred.
- A message's first slot begins more than a slot length after its gateways are chosen, and late enough
  for its orders to go out: 100 ms, plus 1 ms for each gateway and for each 1,000 robots.
- A gateway's *earlier slots* are its own, and each whose holder interferes with it by either of rule
  3's reports, even if the gateway joined later. An old report holds nobody back beyond its own slots.
- Chosen gateways take turns, and each gets the first open slot that it may use. For a routine message
  that's unreserved, and after all of its earlier slots. For an urgent one it's after the urgent ones,
  and either reserved or after the routine ones too.
- A slot is urgent if an urgent message was given it, reserved or not.
- A gateway is backlogged if the first slot that it could use for the message, were it chosen alone, is
  10,000 or more past the first open one. A long queue of either kind mustn't slow planning much.
- A gateway has enough airtime for a routine message only if `--reserve-ms` would be left afterwards.
  An urgent one may use the whole allowance. Both kinds are charged to the same account.
- A `spent=` slot counts as urgent, and as booked under the report that carried it. A `spent=` that's
  ignored books nothing.
- `spent=` takes back any slot that the broker could have given out. Its limit goes by the options of
  the broker that's running, even if the slot was given out under others.
- The names in a replaced report are kept until its slots have passed. The limit on them is
  tested before a report is taken, so a gateway can pass it by the one report that this replaces.
- A report that finds the memory full first waits for the names of passed slots to be forgotten.
- Airtime counts from when it's booked until a window after its slot ends, even if it's never used.
- An offline gateway's slots are still kept clear, and its last report counts as its latest.
- If a gateway signs in again while its old connection is open and partway through an order, the old one
  gets the rest of that order, and the new one doesn't get it.
- A gateway that has closed only its sending side is still written the orders that it was given before.
- A name in `interferes=` that no gateway has is accepted, and has no effect.
- A robot that's out of reach keeps the topics from the last gateway to drop it. Up to 100,000 such
  robots are remembered, and the one that's been lost longest is forgotten first.
- A refused report ends its connection, so that the stale one before it covers nobody.
- Message ids increase, with gaps. A reply lists robots by name, and gateways by slot.
- Messages of both kinds and reports are handled one at a time, in the order that they arrive, and a
  client with several to send goes to the back of the line after each. Pings and sign-ins don't wait.
