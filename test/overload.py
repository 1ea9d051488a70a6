#!/usr/bin/env python3
"""Runs the built broker over real sockets, and pushes it to its limits."""
from farm import Client, allow_many_sockets, broker, grid, join, parse_reply, publish, report
from farm import reports_of


def check_rush(reach):
    """No order misses its slot while every gateway reports and eight publishers send at once."""
    with broker(reach):
        reports = reports_of(reach, allowance=1000)
        gateways = join(reports)
        desks = [Client("publisher", "control") for _ in range(8)]
        for desk in desks:
            desk.send("publish stow now")
        for name in reach:
            gateways[name].send(reports[name])

        expected = {name: [["ok"]] for name in reach}
        for desk in desks:
            reply = parse_reply(desk.read())
            for name in reply.via:
                expected[name].append(reply.order_for(name, "stow now"))
        for name, lines in expected.items():
            assert sorted(gateways[name].read() for _ in lines) == sorted(lines)


def check_flood():
    """A flood fills one gateway's backlog, and the other gateway goes on covering its robot."""
    with broker(["north", "south"]) as control:
        north = Client("gateway", "north")
        assert north.ask("report 3600000 r1:stow") == ["ok"]
        for _ in range(10_000):
            assert publish(control).covered == ["r1"]

        south = Client("gateway", "south")
        assert south.ask("report 3600000 r2:stow") == ["ok"]
        replies = [publish(control) for _ in range(500)]
        assert all("r2" in reply.covered for reply in replies)
        assert any(reply.backlogged == ["r1"] for reply in replies)
        slots = [int(north.read()[1]) for _ in range(10_000)]
        assert slots == sorted(set(slots))


def check_batch():
    """One publisher's batch doesn't keep another waiting for its reply, or from sending more."""
    with broker(["north"]) as control:
        north, desk = Client("gateway", "north"), Client("publisher", "control")
        assert north.ask("report 3600000 r1:stow") == ["ok"]
        desk.send("\n".join(["publish stow later"] * 1000))
        north.read()

        control.send("\n".join(["publish stow now"] * 20))
        control_ids = [int(parse_reply(control.read()).id) for _ in range(20)]
        batch_ids = [int(parse_reply(desk.read()).id) for _ in range(1000)]
        for first, second in zip(control_ids, control_ids[1:]):
            passed = sum(first < message < second for message in batch_ids)
            assert passed <= 2, f"{passed} of the batch's messages went first"


def check_largest_farm():
    """The reports may list 4,000,000 robots in all, and not one more."""
    robots = [f"{number:05}" for number in range(20_000)]
    names = [f"g{i}" for i in range(200)]
    with broker(names + ["extra"], "--urgent-every=100") as control:
        _connected = join({name: report(1000, robots) for name in names})
        assert Client("gateway", "extra").ask(report(1000, ["r1"])) == ["bye", "farm_too_large"]

        for command in ["publish", "urgent"]:
            reply = publish(control, f"{command} stow now")
            assert len(reply.via) == 1 and reply.covered == robots
            assert reply.out_of_reach == []


if __name__ == "__main__":
    allow_many_sockets()
    check_rush(grid(32))
    check_flood()
    check_batch()
    check_largest_farm()
