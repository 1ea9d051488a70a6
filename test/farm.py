"""What the scripts share: the built broker, its clients, and large farms."""
import contextlib
import dataclasses
import os
import random
import resource
import socket
import subprocess

PORT = int(os.environ["PORT"])
COMMAND = [os.environ["PROGRAM"], "--listen", f"127.0.0.1:{PORT}"]
STOW_MS = 16  # "stow now" at the default bit rate and preamble


def token(name):
    return f"{name}-0123456789abcdef"


def tokens_for(gateways):
    return {
        "GATEWAY_TOKENS": ",".join(f"{name}:{token(name)}" for name in gateways),
        "PUBLISHER_TOKENS": f"control:{token('control')}",
    }


class Client:
    def __init__(self, role, name, receive_buffer=None):
        self.socket = socket.socket()
        if receive_buffer:
            self.socket.setsockopt(socket.SOL_SOCKET, socket.SO_RCVBUF, receive_buffer)
        self.socket.settimeout(60)
        self.socket.connect(("127.0.0.1", PORT))
        self.lines = self.socket.makefile()
        self.send(f"{role} {token(name)}")

        # This reads a byte at a time, and so leaves any orders in the socket.
        with self.socket.makefile("rb", buffering=0) as unbuffered:
            assert unbuffered.readline().startswith(b"welcome ")

    def read(self):
        return self.lines.readline().split()

    def send(self, line):
        self.socket.sendall(line.encode() + b"\n")

    def ask(self, line):
        self.send(line)
        return self.read()

    def close(self):
        self.lines.close()
        self.socket.close()


@contextlib.contextmanager
def broker_process(gateways, *flags, memory=None, log=None):
    """Runs a broker that knows these gateways. Afterwards, it has to shut down cleanly."""
    command = COMMAND + list(flags)
    env = tokens_for(gateways) | ({"STET_MEMORY": memory} if memory else {})
    with subprocess.Popen(command, env=env, stdout=subprocess.PIPE, stderr=log) as process:
        try:
            assert process.stdout.readline().startswith(b"listening")
            yield process
            process.terminate()
            assert process.wait(10) == 0
        finally:
            process.kill()


@contextlib.contextmanager
def broker(*args, **options):
    """The same, but it gives a publisher that has signed in."""
    with broker_process(*args, **options):
        control = Client("publisher", "control")
        yield control


def report(allowance, robots):
    return f"report {allowance} " + " ".join(f"{robot}:stow" for robot in robots)


def reports_of(reach, allowance=36000):
    """Each gateway's report, from the robots that it reaches."""
    return {name: report(allowance, robots) for name, robots in reach.items()}


@dataclasses.dataclass
class Reply:
    id: str
    via: dict[str, int]  # each chosen gateway's slot
    covered: list[str]
    no_airtime: list[str]
    out_of_reach: list[str]
    backlogged: list[str]

    def order_for(self, gateway, message):
        """The words of this gateway's order, if the topic and payload were `message`."""
        return ["transmit", str(self.via[gateway]), self.id, *message.split()]


def parse_reply(words):
    assert words[0] == "published", words
    fields = (word.split("=") for word in words[2:])
    lists = {key: value.split(",") if value else [] for key, value in fields}
    chosen = [each.split("@") for each in lists.pop("via")]
    via = {gateway: int(slot) for gateway, slot in chosen}
    assert len(via) == len(chosen), words
    return Reply(words[1], via, **lists)


def publish(control, line="publish stow now"):
    return parse_reply(control.ask(line))


def grid(side):
    """A gateway every ten robots each way, with a reach of eleven."""
    disc = [(x, y) for x in range(-11, 12) for y in range(-11, 12) if x * x + y * y <= 121]
    return {
        f"g{i}.{j}": [f"r{10 * i + x}.{10 * j + y}" for x, y in disc]
        for i in range(side)
        for j in range(side)
    }


def join(reports):
    """Signs each gateway in, and sends its report. They stay connected while the result is kept."""
    gateways = {name: Client("gateway", name) for name in reports}
    for name, gateway in gateways.items():
        assert gateway.ask(reports[name]) == ["ok"]
    return gateways


@contextlib.contextmanager
def round_of(gateways, reports):
    """All the gateways report at once. Afterwards, each has to get its `ok`."""
    for name, gateway in gateways.items():
        gateway.send(reports[name])
    yield
    for gateway in gateways.values():
        assert next(words for words in iter(gateway.read, []) if words[0] != "transmit") == ["ok"]


def longest_reports(count):
    rng = random.Random(1)
    robots = [f"{number:05}" for number in range(100_000)]
    return {f"g{i}": rng.sample(robots, (256 * 1024 - 9) // 11) for i in range(count)}


def allow_many_sockets():
    _, most_files = resource.getrlimit(resource.RLIMIT_NOFILE)
    resource.setrlimit(resource.RLIMIT_NOFILE, (4096, most_files))
