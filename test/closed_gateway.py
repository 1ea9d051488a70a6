#!/usr/bin/env python3
"""Runs the built broker while it's busy, and closes the gateway that it would choose."""
import signal
import socket
import time

from farm import Client, allow_many_sockets, broker, broker_process, grid, join, parse_reply
from farm import publish, reports_of, round_of

NORTH_REPORT = "report 36000 x1:wash"
STEP = 0.2  # A few of these fit well within a round of changed reports.


def join_both():
    return join({"north": NORTH_REPORT, "south": "report 30000 x1:wash"}).values()


def check_south_is_ordered(words, south):
    reply = parse_reply(words)
    assert list(reply.via) == ["south"] and reply.covered == ["x1"], words
    assert south.read() == reply.order_for("south", "wash x")


def check_close_behind_reports(control, north, south):
    for _ in range(2):
        time.sleep(STEP)
        north.send(NORTH_REPORT)
    time.sleep(STEP)
    north.close()
    time.sleep(1)
    check_south_is_ordered(control.ask("urgent wash x"), south)


def check_close_behind_the_message(control, north, south):
    time.sleep(STEP)
    control.send("urgent wash x")
    time.sleep(STEP)
    north.close()
    closed_at = time.time()
    words = control.read()

    # An id is the microsecond at which its message was planned.
    if int(words[1]) / 1e6 >= closed_at + 1:
        check_south_is_ordered(words, south)


def check_closes_during_rounds():
    reach = grid(32)
    with broker([*reach, "north", "south"]) as control:
        gateways = join(reports_of(reach))
        for check in [check_close_behind_reports, check_close_behind_the_message]:
            north, south = join_both()
            reach = {name: robots[:-1] for name, robots in reach.items()}
            with round_of(gateways, reports_of(reach)):
                check(control, north, south)


def check_close_during_a_stall(unanswered_bytes):
    """The broker is kept from its sockets, as by a very large message. It then finds a message,
    a crowd of pings and north's close, in that order."""
    crowd = [f"g{i}" for i in range(2000)]
    with broker_process([*crowd, "north", "south"]) as process:
        control = Client("publisher", "control")
        pingers = join({name: "report 36000" for name in crowd[:500]})
        pingers |= {name: Client("gateway", name) for name in crowd[500:]}
        north, south = join_both()
        process.send_signal(signal.SIGSTOP)
        time.sleep(0.1)
        control.send("urgent wash x")
        for pinger in pingers.values():
            pinger.send("ping")
        reports = ["report 36000 x1:wash x2:stow".ljust(1023)] * (unanswered_bytes // 1024)
        for line in reports:
            north.send(line)
        north.socket.shutdown(socket.SHUT_WR)
        time.sleep(1)
        process.send_signal(signal.SIGCONT)
        check_south_is_ordered(control.read(), south)

        # It closed only its sending side, so it hears that its reports were still taken.
        assert list(iter(north.read, [])) == [["ok"]] * len(reports)
        missed = publish(control, "publish stow x").out_of_reach
        assert missed == (["x2"] if reports else [])


if __name__ == "__main__":
    allow_many_sockets()
    check_closes_during_rounds()
    for unanswered_bytes in [0, 60 << 10]:
        check_close_during_a_stall(unanswered_bytes)
