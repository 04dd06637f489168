#!/usr/bin/env python3
"""Has large meshes of built relays lose their reference, on loopback, and times how they settle.

It takes a few minutes and wants four idle cores, so the gate doesn't run it. After `stet build`:

    slow/meshes.py tmp/main [MESH...]
"""
import json
import os
import random
import subprocess
import sys
import tempfile
import time

ENV = {"RELAY_KEY": bytes(range(16)).hex()}
FIRST_PORT = 21000
STAYING_TIME = 8  # long enough for a silence to fail an input


def ring(count, steps):
    return {frozenset((i, (i + step) % count)) for i in range(count) for step in steps}


def grid(side):
    across = {frozenset((i, i + 1)) for i in range(side * side) if (i + 1) % side}
    return across | {frozenset((i, i + side)) for i in range(side * side - side)}


def ring_with_drawn_links(count, more):
    links = ring(count, [1])
    while len(links) < count + more:
        links.add(frozenset(random.sample(range(count), 2)))
    return links


# The number of relays, their links, their options, and the seconds that they have to settle in.
MESHES = {
    "full": (100, ring(100, range(1, 51)), [], 60),
    "grid": (196, grid(14), ["--hold-off", "0s"], 30),
    "chords": (196, ring(196, [1, 7, 49]), ["--hold-off", "10ms"], 30),
    "drawn": (196, ring_with_drawn_links(196, 386), ["--hold-off", "100ms"], 30),
}


class Relay:
    def __init__(self, command, log_path):
        with open(log_path, "w") as log:
            self.process = subprocess.Popen(command, env=ENV, stdout=subprocess.DEVNULL, stderr=log)
        self.log, self.unread = open(log_path), ""
        self.quality, self.lines, self.failures, self.changes = None, 0, 0, 0

    def read_log(self):
        *lines, self.unread = (self.unread + self.log.read()).split("\n")
        self.lines += len(lines)
        self.failures += sum('"input failed"' in line for line in lines)
        selections = [line for line in lines if '"selected' in line]
        self.changes += sum(f'"quality":"{self.quality}"' not in line for line in selections)
        if selections:
            self.quality = json.loads(selections[-1])["quality"]


def wait_for(quality, relays, limit):
    """Returns the seconds until every relay has been on that quality, if they all stay on it."""
    start = since = time.monotonic()
    changes = None
    while time.monotonic() < since + STAYING_TIME:
        time.sleep(0.25)
        for relay in relays:
            relay.read_log()
        behind = sum(relay.quality != quality for relay in relays)
        before, changes = changes, sum(relay.changes for relay in relays)
        if behind or changes != before:
            since = time.monotonic()
        assert since - start <= limit, f"{behind} relays aren't on {quality} after {limit} seconds"
    return since - start


def run(program, mesh, folder):
    count, links, options, limit = MESHES[mesh]
    names = [f"r{i}" for i in range(count)] + ["gps", "bits"]
    links = links | {frozenset((0, count)), frozenset((count // 2, count + 1))}
    own_options = {"gps": ["--clock", "prc"], "bits": ["--clock", "ssu-a"]}

    def address(i):
        return f"127.0.0.1:{FIRST_PORT + i}"

    relays = []
    try:
        for i, name in enumerate(names):
            listed = [j for j in range(len(names)) if frozenset((i, j)) in links]
            command = [program, "--name", name, "--listen", address(i), *own_options.get(name, options)]
            command += [f"--neighbor={names[j]}={address(j)}" for j in listed]
            relays.append(Relay(command, os.path.join(folder, name)))
        wait_for("prc", relays[:count], 30)
        lockout = [program, "control", "--relay", f"r0={address(0)}", "lockout", "gps"]
        subprocess.run(lockout, env=ENV, stdout=subprocess.DEVNULL, check=True)
        seconds = wait_for("ssu-a", relays[:count], limit)
        failures, lines = sum(r.failures for r in relays), sum(r.lines for r in relays)
        assert failures == 0, f"{failures} sound inputs failed"
        print(f"{mesh}: settled in {seconds:.1f} seconds, and logged {lines} lines")
    finally:
        for relay in relays:
            relay.process.kill()
            relay.process.wait()
            relay.log.close()


def main(program, *meshes):
    has_failed = False
    for mesh in meshes or MESHES:
        with tempfile.TemporaryDirectory() as folder:
            try:
                run(program, mesh, folder)
            except AssertionError as problem:
                print(f"{mesh}: {problem}")
                has_failed = True
    return has_failed


sys.exit(main(*sys.argv[1:]))
