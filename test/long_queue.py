#!/usr/bin/env python3
"""Runs the built broker with a gateway that keeps reporting while its queue is long."""
import statistics
import time

from farm import Client, broker, publish, report

QUEUED = 5000


def sliding_report(step):
    """Each one drops a robot and gains another."""
    return report(3_600_000, [f"r{step + i}" for i in range(200)])


def seconds_per_step(reports_while_queueing):
    """The usual time for a step, which is a report and a message, once the queue is there."""
    with broker(["north", "south"], "--slot-ms=60000") as control:
        north = Client("gateway", "north")
        slots, seconds = [], []
        for step in range(QUEUED + 200):
            started = time.monotonic()
            if step == 0 or step >= QUEUED or reports_while_queueing:
                assert north.ask(sliding_report(step)) == ["ok"]
            else:
                assert north.ask("ping")[0] == "pong"
            publish(control)
            slots.append(int(north.read()[1]))
            seconds.append(time.monotonic() - started)

        # South waits for the last slot that was booked for its robot, and for no later one.
        if reports_while_queueing:
            south = Client("gateway", "south")
            assert south.ask("report 1000 r1000:wash") == ["ok"]
            assert publish(control, "publish wash now").via == {"south": slots[1000] + 1}
        return statistics.median(seconds[QUEUED:])


if __name__ == "__main__":
    quiet, busy = seconds_per_step(False), seconds_per_step(True)
    print(f"a step takes {quiet * 1000:.1f} ms, or {busy * 1000:.1f} ms after {QUEUED} reports")
    assert busy < 3 * quiet + 0.005
