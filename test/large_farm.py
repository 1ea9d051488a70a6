#!/usr/bin/env python3
"""Runs the built broker over real sockets, and checks its plans for large farms."""
import itertools
import time

from farm import STOW_MS, allow_many_sockets, broker, grid, join, longest_reports, publish, report

# A report's rate, and what "stow now" then costs. At 100 bit/s it doesn't fit in a slot.
USUAL_RATE = [("", STOW_MS)]
OWN_RATES = [(" bit_rate=1200", 57), (" bit_rate=1000000000", 11), (" bit_rate=100", 570)]


def check_farm(title, reach, messages, rates=USUAL_RATE):
    """Each gateway can afford two messages, so later ones have to go other ways."""
    reports, sends_left = {}, {}
    for name, (field, cost_ms) in zip(reach, itertools.cycle(rates)):
        reports[name] = report(2 * cost_ms, reach[name]) + field
        sends_left[name] = 2 if cost_ms <= 500 else 0

    with broker(reach) as control:
        started = time.monotonic()
        gateways = join(reports)
        print(f"{title}: all reports took {time.monotonic() - started:.2f} s")

        everyone = set().union(*reach.values())
        last_slot_heard = {}
        for _ in range(messages):
            started = time.monotonic()
            reply = publish(control)
            print(f"  {len(reply.via)} gateways chosen in {time.monotonic() - started:.2f} s")
            times_heard = {}
            for name in sorted(reply.via, key=reply.via.get):
                slot = reply.via[name]
                assert gateways[name].read() == reply.order_for(name, "stow now")
                for robot in reach[name]:
                    assert last_slot_heard.get(robot, 0) < slot
                    last_slot_heard[robot] = slot
                    times_heard[robot] = times_heard.get(robot, 0) + 1

            coverable = set().union(*(reach[name] for name in reach if sends_left[name]))
            assert reply.covered == sorted(coverable) == sorted(times_heard)
            assert reply.no_airtime == sorted(everyone - coverable)
            for name in reply.via:
                assert any(times_heard[robot] == 1 for robot in reach[name])
                assert sends_left[name] > 0
                sends_left[name] -= 1


if __name__ == "__main__":
    allow_many_sockets()
    check_farm("1,024 gateways in a grid", grid(32), messages=6)
    check_farm("the same at mixed rates", grid(32), messages=6, rates=USUAL_RATE + OWN_RATES)
    check_farm("100 of the longest reports", longest_reports(100), messages=3)
