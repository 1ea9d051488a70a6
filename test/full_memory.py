#!/usr/bin/env python3
"""Runs the built broker in little memory, with faulty gateways that list ever more robots."""
import random
import sys
import time

from farm import Client, broker, publish

SEEDS = [0, 3, 4]
SLOT_MS = 50
OK, FULL = ["ok"], ["bye", "full"]


def order(control, gateway, line):
    """Sends a message that just this gateway can cover, and returns when its slot ends."""
    reply = publish(control, line)
    word, slot, ordered, *_ = gateway.read()
    assert (word, ordered) == ("transmit", reply.id)
    return (int(slot) + 1) * SLOT_MS / 1000


def check_north_recovers(control, slots_end):
    """North is only ever turned away by `bye full`, and not once the slots have passed."""
    while True:
        has_to_recover = time.time() >= slots_end + 5
        north = Client("gateway", "north")
        answer = north.ask("report 36000 r1:stow")
        assert answer == OK or (answer == FULL and not has_to_recover), answer
        if answer == OK:
            order(control, north, "urgent stow x")
        if has_to_recover:
            return
        time.sleep(1)


def check_one_faulty_gateway():
    with broker(["north", "east"], f"--slot-ms={SLOT_MS}", memory="256M") as control:
        east = Client("gateway", "east")
        assert east.ask("report 36000 q:wash") == OK
        for _ in range(200):
            slots_end = order(control, east, "publish wash x")

        for step in range(200):
            robots = " ".join(f"{step}.{i}:" for i in range(20_000))
            answer = east.ask(f"report 36000 q:wash {robots}")
            if answer == FULL:
                break
            assert answer == OK, answer
            slots_end = order(control, east, "publish wash x")

        # Eleven reports were taken, and the first ten of them hold 200,000 names.
        assert step == 11
        assert Client("gateway", "north").ask("report 36000 r1:stow") == OK
        east.close()
        check_north_recovers(control, slots_end)


def check_any_flood(seed):
    """However the memory is filled, each report is answered, a gateway that leaves is gone, and
    all are let back in. Meanwhile south holds on to a replaced report of its own."""
    rng = random.Random(seed)
    memory = rng.choice(["96M", "128M", "192M", "256M"])
    names = [f"g{i}" for i in range(rng.choice([1, 3, 8]))]
    commands = rng.choice([["publish"], ["urgent"], ["publish", "urgent"]])
    template = rng.choice(["{}:", "{}:stow.now", "{:_>64}:", "interferes={}"])
    per_report = min(rng.choice([2000, 20_000]), 250_000 // len(template.format("1234567 ")))
    print(f"seed {seed}: {memory}, {len(names)} gateways, {commands}, {per_report} of {template}")

    with broker(names + ["north", "south"], f"--slot-ms={SLOT_MS}", memory=memory) as control:
        south = Client("gateway", "south")
        far_off = int(time.time() * 1000) // SLOT_MS + 9000
        robots = " ".join(f"s{i}:" for i in range(10_000))
        assert south.ask(f"report 36000 {robots} spent=0@{far_off}") == OK
        assert south.ask(f"report 36000 {robots} another:") == OK

        faulty = {name: Client("gateway", name) for name in names}
        queue_end = int(time.time() * 1000) // SLOT_MS + 120
        for name, gateway in faulty.items():
            assert gateway.ask(f"report 36000 q.{name}:{name} spent=0@{queue_end}") == OK

        slots_end, listed = queue_end * SLOT_MS / 1000, 0
        while faulty and time.time() < queue_end * SLOT_MS / 1000:
            name, gateway = rng.choice(list(faulty.items()))
            fields = " ".join(template.format(listed + i) for i in range(per_report))
            listed += per_report
            answer = gateway.ask(f"report 36000 q.{name}:{name} {fields}")
            assert answer in [OK, FULL], answer
            if answer == FULL:
                faulty.pop(name).close()
                continue
            for command in commands:
                slots_end = max(slots_end, order(control, gateway, f"{command} {name} x"))

        for gateway in faulty.values():
            gateway.close()
        time.sleep(1)
        for name in names:
            assert publish(control, f"urgent {name} x").via == {}
        check_north_recovers(control, slots_end)
        for name in names:
            assert Client("gateway", name).ask(f"report 36000 q.{name}:{name}") == OK


if __name__ == "__main__":
    # To try other floods, give their seeds as arguments.
    check_one_faulty_gateway()
    for seed in sys.argv[1:] or SEEDS:
        check_any_flood(int(seed))
