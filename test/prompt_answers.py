#!/usr/bin/env python3
"""Runs the built broker on the grid, and times its answers while every gateway reports at once."""
import time

from farm import allow_many_sockets, broker, grid, join, parse_reply, report, round_of

REACH = grid(32)


def check_stow_is_prompt(control, gateways, reports):
    with round_of(gateways, reports):
        time.sleep(0.5)
        started = time.monotonic()
        words = control.ask("urgent stow now")
        seconds = time.monotonic() - started
        print(f"behind an unchanged round, `urgent` took {seconds:.2f} s")
        assert seconds < 2
        assert len(parse_reply(words)[1]["covered"]) == 109_497


if __name__ == "__main__":
    allow_many_sockets()
    unchanged = {name: report(36000, robots) for name, robots in REACH.items()}
    with broker(REACH, "--urgent-every=4") as control:
        gateways = join(REACH)
        check_stow_is_prompt(control, gateways, unchanged)
