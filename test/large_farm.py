#!/usr/bin/env python3
"""Runs the built broker over real sockets, and checks its plans for large farms."""
import contextlib
import os
import random
import resource
import socket
import subprocess
import time

PORT = int(os.environ["PORT"])
COMMAND = [os.environ["PROGRAM"], "--listen", f"127.0.0.1:{PORT}"]
STOW_MS = 16  # "stow now" at the default bit rate and preamble


def token(name):
    return f"{name}-0123456789abcdef"


def tokens_for(gateways):
    return {
        "GATEWAY_TOKENS": ",".join(f"{name}:{token(name)}" for name in gateways),
        "PUBLISHER_TOKENS": f"control:{token('control')}",
    }


class Client:
    def __init__(self, role, name):
        self.socket = socket.create_connection(("127.0.0.1", PORT), timeout=60)
        self.lines = self.socket.makefile()
        assert self.ask(f"{role} {token(name)}")[0] == "welcome"

    def read(self):
        return self.lines.readline().split()

    def send(self, line):
        self.socket.sendall(line.encode() + b"\n")

    def ask(self, line):
        self.send(line)
        return self.read()


@contextlib.contextmanager
def broker(gateways):
    with subprocess.Popen(COMMAND, env=tokens_for(gateways), stdout=subprocess.PIPE) as server:
        try:
            assert server.stdout.readline().startswith(b"listening")
            yield Client("publisher", "control")
            server.terminate()
            assert server.wait(10) == 0
        finally:
            server.kill()


def report(allowance, robots):
    return f"report {allowance} " + " ".join(f"{robot}:stow" for robot in robots)


def publish(control):
    return parse_reply(control.ask("publish stow now"))


def parse_reply(words):
    assert words[0] == "published", words
    fields = (word.split("=") for word in words[2:])
    return words[1], {key: value.split(",") if value else [] for key, value in fields}


def check_farm(title, reach, messages):
    """Each gateway can afford two messages, so later ones have to go other ways."""
    with broker(reach) as control:
        started = time.monotonic()
        gateways = {name: Client("gateway", name) for name in reach}
        for name, robots in reach.items():
            assert gateways[name].ask(report(2 * STOW_MS, robots)) == ["ok"]
        print(f"{title}: all reports took {time.monotonic() - started:.2f} s")

        everyone = set().union(*reach.values())
        sends_left = dict.fromkeys(reach, 2)
        last_slot_heard = {}
        for _ in range(messages):
            started = time.monotonic()
            message, reply = publish(control)
            print(f"  {len(reply['via'])} gateways chosen in {time.monotonic() - started:.2f} s")
            slots = {name: int(slot) for name, slot in (via.split("@") for via in reply["via"])}
            times_heard = {}
            for name in sorted(slots, key=slots.get):
                slot = slots[name]
                assert gateways[name].read() == ["transmit", str(slot), message, "stow", "now"]
                for robot in reach[name]:
                    assert last_slot_heard.get(robot, 0) < slot
                    last_slot_heard[robot] = slot
                    times_heard[robot] = times_heard.get(robot, 0) + 1

            coverable = set().union(*(reach[name] for name in reach if sends_left[name]))
            assert reply["covered"] == sorted(coverable) == sorted(times_heard)
            assert reply["no_airtime"] == sorted(everyone - coverable)
            for name in slots:
                assert any(times_heard[robot] == 1 for robot in reach[name])
                assert sends_left[name] > 0
                sends_left[name] -= 1


def check_rush(reach):
    """No order misses its slot while every gateway reports and eight publishers send at once."""
    with broker(reach):
        gateways = {name: Client("gateway", name) for name in reach}
        reports = {name: report(1000, robots) for name, robots in reach.items()}
        desks = [Client("publisher", "control") for _ in range(8)]
        for name in reach:
            assert gateways[name].ask(reports[name]) == ["ok"]

        for desk in desks:
            desk.send("publish stow now")
        for name in reach:
            gateways[name].send(reports[name])

        expected = {name: [["ok"]] for name in reach}
        for desk in desks:
            message, reply = parse_reply(desk.read())
            for name, slot in (via.split("@") for via in reply["via"]):
                expected[name].append(["transmit", slot, message, "stow", "now"])
        for name, lines in expected.items():
            assert sorted(gateways[name].read() for _ in lines) == sorted(lines)


def check_flood():
    with broker(["north"]) as control:
        north = Client("gateway", "north")
        assert north.ask("report 3600000 r1:stow") == ["ok"]
        for _ in range(10_000):
            publish(control)
        assert any(control.ask("publish stow now") == ["refused", "backlog_full"] for _ in range(500))
        slots = [int(north.read()[1]) for _ in range(10_000)]
        assert slots == sorted(set(slots))


def check_bad_settings():
    for gateways, flags in [(["a=b"], []), (["a"], ["--slot-ms=0"]), (["a"], ["--slot-ms=10"])]:
        assert subprocess.run(COMMAND + flags, env=tokens_for(gateways), timeout=10).returncode == 2


def grid(side):
    """A gateway every ten robots each way, with a reach of eleven."""
    disc = [(x, y) for x in range(-11, 12) for y in range(-11, 12) if x * x + y * y <= 121]
    return {
        f"g{i}.{j}": [f"r{10 * i + x}.{10 * j + y}" for x, y in disc]
        for i in range(side)
        for j in range(side)
    }


def longest_reports(count):
    rng = random.Random(1)
    robots = [f"{number:05}" for number in range(100_000)]
    return {f"g{i}": rng.sample(robots, (256 * 1024 - 9) // 11) for i in range(count)}


if __name__ == "__main__":
    _, most_files = resource.getrlimit(resource.RLIMIT_NOFILE)
    resource.setrlimit(resource.RLIMIT_NOFILE, (4096, most_files))
    check_farm("1,024 gateways in a grid", grid(32), messages=6)
    check_farm("100 of the longest reports", longest_reports(100), messages=3)
    check_rush(grid(32))
    check_flood()
    check_bad_settings()
