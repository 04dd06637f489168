#!/usr/bin/env python3
"""Checks the exit codes that need a real machine: for a full device, and for an address in use."""
import json
import os
import subprocess
import time

PROGRAM, ENV = os.environ["PROGRAM"], {"RELAY_KEY": bytes(range(16)).hex()}
HUB, GPS, BITS = (f"127.0.0.1:{int(os.environ['PORT']) + i}" for i in range(3))
CONTROL = [PROGRAM, "control", "--relay", f"hub={HUB}"]
RELAYS = [
    f"--name hub --listen {HUB} --wait-to-restore 10s --neighbor gps={GPS} --neighbor bits={BITS}",
    f"--name gps --listen {GPS} --clock prc --neighbor hub={HUB}",
    f"--name bits --listen {BITS} --clock ssu-a --neighbor hub={HUB}",
]


def status():
    return json.loads(subprocess.check_output(CONTROL + ["status"], env=ENV))


def wait_for_source(source):
    deadline = time.monotonic() + 10
    while (seen := status())["source"] != source or any(i["state"] != "working" for i in seen["inputs"]):
        assert time.monotonic() < deadline, f"the hub hasn't settled on {source}"
        time.sleep(0.1)


def check_address_in_use():
    command = [PROGRAM, "--name", "other", "--listen", HUB, "--neighbor", f"gps={GPS}"]
    other = subprocess.run(command, env=ENV, capture_output=True, text=True, timeout=10)
    assert other.returncode == 1 and "already in use" in other.stderr
    assert status()["source"] == "gps"


def check_full_device():
    with open("/dev/full", "w") as full:
        lockout = subprocess.run(CONTROL + ["lockout", "gps"], env=ENV, stdout=full)
    assert lockout.returncode == 101 and status()["inputs"][0]["locked_out"]

    # Bits was on the hub's clock, so it offers its own only after a hold-off.
    wait_for_source("bits")


def main():
    relays = [subprocess.Popen([PROGRAM, *options.split()], env=ENV) for options in RELAYS]
    try:
        wait_for_source("gps")
        check_address_in_use()
        check_full_device()
    finally:
        for relay in relays:
            relay.kill()
            relay.wait()


main()
