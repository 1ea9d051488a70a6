#!/usr/bin/env python3
"""Runs the built broker with a long queue of each kind, which mustn't make it much slower."""
import statistics
import time

from farm import Client, broker, join, publish, report


def seconds_per_message(queued_by):
    """The usual time for each kind of message to 200 neighbors of a gateway with this queue."""
    names = [f"g{i}" for i in range(200)]
    with broker(names + ["north"], "--slot-ms=60000", "--urgent-every=100") as control:
        north = Client("gateway", "north")
        assert north.ask(f"report 3600000 r:wash interferes={','.join(names)}") == ["ok"]
        for _ in range(9000 if queued_by else 0):
            assert publish(control, f"{queued_by} wash now").covered == ["r"]
            north.read()

        _connected = join({name: report(3_600_000, [f"r.{name}"]) for name in names})
        medians = []
        for command in ["urgent", "publish"]:
            seconds = []
            for _ in range(30):
                started = time.monotonic()
                assert len(publish(control, f"{command} stow now").via) == 200
                seconds.append(time.monotonic() - started)
            medians.append(statistics.median(seconds))
        return medians


if __name__ == "__main__":
    unqueued = seconds_per_message(None)
    for queued_by in ["publish", "urgent"]:
        for quiet, busy in zip(unqueued, seconds_per_message(queued_by)):
            print(f"behind `{queued_by}`, {quiet * 1000:.1f} ms became {busy * 1000:.1f} ms")
            assert busy < 3 * quiet + 0.005
