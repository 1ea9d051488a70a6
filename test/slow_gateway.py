#!/usr/bin/env python3
"""Runs the built broker with a gateway that falls far behind with its orders."""
import re
import tempfile
import time

from farm import PORT, Client, broker, parse_reply

REPORT = "report 3600000 r1:stow"
PAYLOAD = "x" * 500


def queue_orders(control):
    """Returns north, which has read nothing, and the words of each order that it's owed."""
    north = Client("gateway", "north", receive_buffer=4096)
    assert north.ask(REPORT) == ["ok"]
    orders = []
    for _ in range(5000):
        message, reply = parse_reply(control.ask(f"publish stow {PAYLOAD}"))
        assert reply["covered"] == ["r1"]
        orders.append(["transmit", reply["via"][0].split("@")[1], message, "stow", PAYLOAD])
    return north, orders


def read_orders(north, orders):
    """Reads them all from the socket itself, so that no more are left in Python's buffer."""
    expected = "".join(" ".join(words) + "\n" for words in orders).encode()
    arrived = b""
    while len(arrived) < len(expected):
        arrived += north.socket.recv(len(expected) - len(arrived)) or b"closed"
    assert arrived == expected


def orders_in_transit(north, order):
    """How many such orders are in the two sockets' buffers, by the kernel's count."""
    broker_end, north_end = f":{PORT:04X}", f":{north.socket.getsockname()[1]:04X}"
    size = 0
    with open("/proc/net/tcp") as table:
        for _, local, remote, _, queues, *_ in map(str.split, table):
            if local.endswith(broker_end) and remote.endswith(north_end):
                size += int(queues.split(":")[0], 16)
            if local.endswith(north_end) and remote.endswith(broker_end):
                size += int(queues.split(":")[1], 16)
    return size // (len(" ".join(order)) + 1)


def check_reconnection():
    with broker(["north"]) as control:
        north, orders = queue_orders(control)
        read_orders(north, orders[:600])
        time.sleep(1)
        written = 600 + orders_in_transit(north, orders[0])
        north.close()

        north = Client("gateway", "north")
        north.send(REPORT)
        arrived = list(iter(north.read, ["ok"]))
        print(f"{written} orders were written to the old connection, and {len(arrived)} to the new")
        assert arrived == orders[written:]


def check_pause():
    with tempfile.TemporaryFile("w+") as log:
        with broker(["north"], "--slot-ms=20", "--bit-rate=1000000", log=log) as control:
            north, orders = queue_orders(control)
            read_orders(north, orders[:400])
            time.sleep(1)

            # One more has been begun, and has to be finished.
            written = 400 + orders_in_transit(north, orders[0]) + 1
            time.sleep(20)
            resumed_slot = time.time() * 1000 / 20
            north.send("ping")
            arrived = []
            while (words := north.read())[0] != "pong":
                arrived.append(words)

        log.seek(0)
        missed = sum(map(int, re.findall(r"gateway north missed (\d+) of its slots", log.read())))

    late = [words for words in arrived if int(words[1]) < resumed_slot]
    print(f"after a pause, {len(late)} orders were late, and {missed} were dropped")
    assert 400 + len(late) <= written and missed > 0
    assert 400 + len(arrived) + missed == len(orders)
    to_come = [words for words in orders if int(words[1]) >= resumed_slot + 50]
    assert arrived[-len(to_come) :] == to_come


if __name__ == "__main__":
    check_reconnection()
    check_pause()
