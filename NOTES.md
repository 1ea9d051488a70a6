# Notes

## Rules that always hold
1. Every interested robot within reach of a gateway that has enough airtime and isn't backlogged is
   covered, whatever is queued elsewhere. Both are judged by the message's own kind, routine or urgent.
   A backlog is the only exception to SPEC.md's first rule.
2. No chosen gateway could be dropped without losing a robot.
3. A gateway is never given a slot that's held by one it interferes with, by that one's latest report
   or the one that the slot was booked under, and no gateway is given a slot twice. A frame fits in
   its slot, at its gateway's rate.
4. Each gateway is charged at its own bit rate, and none is told to exceed its airtime allowance in any
   window, even if it reconnects.
5. The publisher is told the truth: each interested robot is listed once, as covered only if a
   gateway that reaches it was ordered to transmit, and otherwise with the true reason.
6. A chosen gateway gets one order, with the slot that the publisher was told, and no other gets any.
7. A routine message never takes a reserved slot or reserved airtime.
8. If slots are reserved, an urgent message waits only for other urgent slots and the next reserved
   one, however long the routine queue is.
9. No message overtakes an earlier one, except that an urgent one may overtake routine ones.
10. The broker recovers by itself from a faulty gateway, once that gateway's slots have passed. This
    needs the memory that README.md asks for, since robots that are out of reach aren't forgotten early.
11. A gateway that closed a second or more before a message is planned isn't chosen. README.md gives
    the limit on its unanswered input.
12. An order that wasn't yet written goes to the gateway's next connection, once and in order. If its
    slot begins before it can be written, it's dropped and logged.

## Other rules
These are the ones that neither SPEC.md nor README.md gives.

### Choosing gateways
- Of two gateways that would add as many robots, the one with more airtime left before the message is
  chosen, and then the one that first reported earlier.
- Orders are final, so a lowered allowance recalls nothing. Their airtime counts from when it's booked
  until a window after the slot ends, even if it's never used.

### Slots
- A message's first slot begins more than a slot length after its gateways are chosen, and late enough
  for its orders to go out: 100 ms, plus 1 ms for each gateway and for each 1,000 robots.
- A gateway's *earlier slots* are its own, and each whose holder interferes with it, by the holder's
  latest report or the one that the slot was booked under. That's so even if the holder is offline, or
  the gateway joined later. An old report holds nobody back beyond its own slots.
- Chosen gateways take turns, and each gets the first open slot that it may use. For a routine message
  that's unreserved, and after all of its earlier slots. For an urgent one it's after those that urgent
  messages were given, reserved or not, and either reserved or after the routine ones too.
- `spent=` takes back any slot that the broker could have given out. Its limit goes by the options of
  the broker that's running, even if the slot was given out under others.

### Reports
- A name in `interferes=` that no gateway has is accepted, and has no effect.
- A second `bit_rate=` is a bad field whatever its value, unless the first is already a bad number.
- The limit on the names in a gateway's replaced reports is tested before a report is taken, so the
  gateway can pass it by the one report that this replaces.
- A report that finds the memory full first waits for the names of passed slots to be forgotten.
- A robot that's out of reach keeps the topics from the last gateway to drop it. When there are too
  many to remember, the one that's been lost longest is forgotten first.

### Connections
- Messages of both kinds and reports are handled one at a time, in the order that they arrive, and a
  client with several to send goes to the back of the line after each. Pings and sign-ins don't wait.
- A gateway that has closed only its sending side is still written the orders that it was given before.
- Message ids increase, with gaps. A reply lists robots by name, and gateways by slot.
