#!/usr/bin/env python3
"""Runs the built broker where it has the least time to write a message's orders."""
from farm import Client, allow_many_sockets, broker, grid, longest_reports, parse_reply, reports_of


def check_orders_arrive(reach, slot_ms, reports_meanwhile):
    """Every gateway that a reply names gets its order."""
    with broker(reach, f"--slot-ms={slot_ms}") as control:
        # This isn't `join`, which on the largest farm could leave a client idle for too long.
        reports, gateways = reports_of(reach, allowance=1000), {}
        for name in reach:
            gateways[name] = Client("gateway", name)
            assert gateways[name].ask(reports[name]) == ["ok"]
            if len(gateways) % 500 == 0:
                for client in [control, *gateways.values()]:
                    assert client.ask("ping")[0] == "pong"

        for is_busy in [False, reports_meanwhile]:
            control.send("publish stow now")
            for name in reach if is_busy else []:
                gateways[name].send(reports[name])

            reply = parse_reply(control.read())
            ordered = {}
            for name, gateway in gateways.items():
                gateway.send("ping")
                for words in iter(gateway.read, []):
                    if words[0] == "pong":
                        break
                    if words[0] == "transmit" and words[2] == reply.id:
                        ordered[name] = int(words[1])

            assert reply.via
            assert ordered == reply.via, f"{len(ordered)} of {len(reply.via)} got their orders"


def row(count):
    """Each gateway overlaps the next, and all of them are needed."""
    return {f"g{i}": [f"r{j}" for j in range(10 * i, 10 * i + 15)] for i in range(count)}


if __name__ == "__main__":
    allow_many_sockets()
    check_orders_arrive(grid(32), slot_ms=20, reports_meanwhile=True)
    check_orders_arrive(longest_reports(60), slot_ms=20, reports_meanwhile=True)
    check_orders_arrive(row(3500), slot_ms=500, reports_meanwhile=False)
