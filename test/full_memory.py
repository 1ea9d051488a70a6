#!/usr/bin/env python3
"""Runs the built broker in little memory, with faulty gateways that list ever more robots."""
import time

from farm import Client, broker, parse_reply

SLOT_MS = 50
OK, FULL = ["ok"], ["bye", "full"]


def order(control, gateway, line):
    """Sends a message that just this gateway can cover, and returns when its slot ends."""
    message, _ = parse_reply(control.ask(line))
    word, slot, ordered, *_ = gateway.read()
    assert (word, ordered) == ("transmit", message)
    return (int(slot) + 1) * SLOT_MS / 1000


def check_north_recovers(control, slots_end):
    """North is only ever turned away by `bye full`, and not once the slots have passed."""
    while True:
        has_to_recover = time.time() >= slots_end + 5
        north = Client("gateway", "north")
        answer = north.ask("report 36000 r1:stow")
        assert answer == OK or (answer == FULL and not has_to_recover), answer
        if answer == OK:
            order(control, north, "urgent stow x")
        if has_to_recover:
            return
        time.sleep(1)


def check_one_faulty_gateway():
    with broker(["north", "east"], f"--slot-ms={SLOT_MS}", memory="256M") as control:
        east = Client("gateway", "east")
        assert east.ask("report 36000 q:wash") == OK
        for _ in range(200):
            slots_end = order(control, east, "publish wash x")

        for step in range(200):
            robots = " ".join(f"{step}.{i}:" for i in range(20_000))
            answer = east.ask(f"report 36000 q:wash {robots}")
            if answer == FULL:
                break
            assert answer == OK, answer
            slots_end = order(control, east, "publish wash x")

        east.close()
        check_north_recovers(control, slots_end)


if __name__ == "__main__":
    check_one_faulty_gateway()
