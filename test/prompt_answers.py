#!/usr/bin/env python3
"""Runs the built broker on the grid, and times its answers while every gateway reports at once."""
import random
import select
import time

from farm import Client, allow_many_sockets, broker, grid, join, parse_reply
from farm import publish, reports_of, round_of

REACH = grid(32)


def reworded(rng, robots):
    """Any report that says what the gateway's first did."""
    fields = [f"{robot}:{rng.choice(['stow', 'stow,stow'])}" for robot in robots]
    extras = ["interferes=", "bit_rate=9600", f"spent={rng.randrange(1000)}@{rng.randrange(1000)}"]
    fields += rng.sample(extras, rng.randrange(4))
    rng.shuffle(fields)
    return "report 36000 " + " ".join(fields)


def check_stow_is_prompt(control, gateways, reports):
    with round_of(gateways, reports):
        time.sleep(0.5)
        started = time.monotonic()
        words = control.ask("urgent stow now")
        seconds = time.monotonic() - started
        print(f"behind an unchanged round, `urgent` took {seconds:.2f} s")
        assert seconds < 2
        assert len(parse_reply(words).covered) == 109_497


def seconds_to_pong(client):
    started = time.monotonic()
    assert client.ask("ping")[0] == "pong"
    return time.monotonic() - started


def check_pongs_are_prompt(idle, gateways, reports):
    """Pings come at any time from the round's start to its end."""
    rng = random.Random(2)
    last_ok = select.poll()
    last_ok.register(list(gateways.values())[-1].socket, select.POLLIN)
    with round_of(gateways, reports):
        slowest, is_over = 0, False
        while not is_over:
            slowest = max(slowest, *(seconds_to_pong(client) for client in idle))
            is_over = bool(last_ok.poll(rng.randrange(200)))
        print(f"during a round, the slowest `pong` took {slowest:.2f} s")
        assert slowest < 0.5


if __name__ == "__main__":
    allow_many_sockets()
    unchanged = reports_of(REACH)
    with broker([*REACH, "north"], "--urgent-every=4") as control:
        gateways = join(unchanged)
        check_stow_is_prompt(control, gateways, unchanged)

        # However it's worded, with slots of both kinds queued, and on a new connection too.
        rng = random.Random(1)
        for command in ["publish", "urgent"] * 3:
            publish(control, f"{command} stow now")
        for name in rng.sample(list(REACH), len(REACH) // 2):
            gateways[name].close()
            gateways[name] = Client("gateway", name)
        reports = {name: reworded(rng, robots) for name, robots in REACH.items()}
        check_stow_is_prompt(control, gateways, reports)

        idle = [control, Client("gateway", "north")]
        changed = reports_of({name: robots[:-1] for name, robots in REACH.items()})
        for reports in [unchanged, changed, unchanged, changed]:
            check_pongs_are_prompt(idle, gateways, reports)
