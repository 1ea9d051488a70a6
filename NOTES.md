# Notes

## Open questions
- **What is an airtime allowance?** Taken as a duty cycle: so many milliseconds on the air in any
  window, an hour by default. Each gateway reports its own.
- **Which gateways interfere?** Two that reach the same robot, since they would collide at it, and
  two of which either names the other.
- **What if a report changes after slots were given out?** Orders are final. A message is planned
  by the reports in force when it's published, so two gateways that begin to interfere later keep
  any slot that they already share, and a lowered allowance recalls nothing.
- **What if gateways disagree about a robot's subscriptions?** It's interested if any connected
  gateway says so, and then any gateway that reaches it may cover it.
- **Who may connect?** The spec doesn't say. Messages move machines, so every client needs a token.

## Rules that always hold
1. Every interested robot within reach of a gateway with enough airtime is covered.
2. No chosen gateway could be dropped without losing a robot.
3. Gateways that interfere are never given the same slot, even for different messages, and no
   gateway is given a slot twice.
4. No gateway is told to exceed its airtime allowance in any window, even if it reconnects.
5. The publisher is told the truth: each interested robot is listed once, and as covered only if a
   gateway that reaches it was ordered to transmit.
