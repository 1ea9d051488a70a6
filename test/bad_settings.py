#!/usr/bin/env python3
"""Starts the built broker with settings that it has to refuse."""
import subprocess

from farm import COMMAND, tokens_for


def check_bad_settings():
    for gateways, flags in [(["a=b"], []), (["a"], ["--slot-ms=0"]), (["a"], ["--slot-ms=10"])]:
        assert subprocess.run(COMMAND + flags, env=tokens_for(gateways), timeout=10).returncode == 2

    bad_values = {"--urgent-every": ["1", "101"], "--reserve-ms": ["-1", "86400001"]}
    for option, value in [(option, value) for option in bad_values for value in bad_values[option]]:
        command = COMMAND + [option, value]
        ended = subprocess.run(command, env=tokens_for(["a"]), timeout=10, capture_output=True)
        assert ended.returncode == 2 and option in ended.stderr.decode().splitlines()[0]


if __name__ == "__main__":
    check_bad_settings()
