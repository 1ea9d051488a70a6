#!/usr/bin/env python3
"""Runs the built broker with a gateway that falls far behind with its orders."""
import itertools
import random
import re
import tempfile
import time

from farm import PORT, Client, broker, publish

REPORT = "report 3600000 r1:stow"
PAYLOAD = "x" * 500


def queue_orders(control, payloads):
    """Returns the words of each order that north is then owed."""
    orders = []
    for payload in payloads:
        reply = publish(control, f"publish stow {payload}")
        assert reply.covered == ["r1"]
        orders.append(reply.order_for("north", f"stow {payload}"))
    return orders


def join_north():
    north = Client("gateway", "north", receive_buffer=4096)
    assert north.ask(REPORT) == ["ok"]
    return north


def read_orders(north, orders):
    """Reads them all from the socket itself, so that no more are left in Python's buffer."""
    expected = "".join(" ".join(words) + "\n" for words in orders).encode()
    arrived = b""
    while len(arrived) < len(expected):
        arrived += north.socket.recv(len(expected) - len(arrived)) or b"closed"
    assert arrived == expected


def orders_in_transit(north, unread):
    """How many of these are whole in the two sockets' buffers, by the kernel's count."""
    broker_end, north_end = f":{PORT:04X}", f":{north.socket.getsockname()[1]:04X}"
    size = 0
    with open("/proc/net/tcp") as table:
        for _, local, remote, _, queues, *_ in map(str.split, table):
            if local.endswith(broker_end) and remote.endswith(north_end):
                size += int(queues.split(":")[0], 16)
            if local.endswith(north_end) and remote.endswith(broker_end):
                size += int(queues.split(":")[1], 16)
    return sum(end <= size for end in itertools.accumulate(len(" ".join(w)) + 1 for w in unread))


def check_reconnection():
    with broker(["north"]) as control:
        north = join_north()
        orders = queue_orders(control, [PAYLOAD] * 5000)
        read_orders(north, orders[:600])
        time.sleep(1)
        written = 600 + orders_in_transit(north, orders[600:])
        north.close()

        north = Client("gateway", "north")
        north.send(REPORT)
        arrived = list(iter(north.read, ["ok"]))
        print(f"{written} orders were written to the old connection, and {len(arrived)} to the new")
        assert arrived == orders[written:]


def check_pause():
    with tempfile.TemporaryFile("w+") as log:
        with broker(["north"], "--slot-ms=20", "--bit-rate=1000000", log=log) as control:
            north = join_north()
            orders = queue_orders(control, [PAYLOAD] * 5000)
            read_orders(north, orders[:400])
            time.sleep(1)

            # One more has been begun, and has to be finished.
            written = 400 + orders_in_transit(north, orders[400:]) + 1
            time.sleep(20)
            resumed_slot = time.time() * 1000 / 20
            north.send("ping")
            arrived = []
            while (words := north.read())[0] != "pong":
                arrived.append(words)

        log.seek(0)
        missed = sum(map(int, re.findall(r"gateway north missed (\d+) of its slots", log.read())))

    late = [words for words in arrived if int(words[1]) < resumed_slot]
    print(f"after a pause, {len(late)} orders were late, and {missed} were dropped")
    assert 400 + len(late) <= written and missed > 0
    assert 400 + len(arrived) + missed == len(orders)
    to_come = [words for words in orders if int(words[1]) >= resumed_slot + 50]
    assert arrived[-len(to_come) :] == to_come


def check_any_history(seed):
    """However much north reads, and however its connections end, each order is written just once,
    and in order."""
    rng = random.Random(seed)
    with broker(["north"], "--slot-ms=60000", "--bit-rate=1000000") as control:
        north = join_north()
        unread = queue_orders(control, ["x" * rng.randint(1, 4000) for _ in range(3000)])
        for _ in range(12):
            count = rng.choice([0, 1, rng.randrange(100)])
            read_orders(north, unread[:count])
            time.sleep(0.5)
            del unread[:count]

            old = north
            if rng.random() < 0.5:
                del unread[: orders_in_transit(old, unread)]
                old.close()
                north = Client("gateway", "north", receive_buffer=4096)
            else:
                # The old connection gets what was written to it, and the end of any line begun.
                written = orders_in_transit(old, unread)
                north = Client("gateway", "north", receive_buffer=4096)
                rest = list(iter(old.read, ["bye", "replaced"]))
                assert rest in [unread[:written], unread[: written + 1]]
                del unread[: len(rest)]

        read_orders(north, unread)
        assert north.ask("ping")[0] == "pong"


if __name__ == "__main__":
    check_reconnection()
    check_pause()
    check_any_history(seed=1)
