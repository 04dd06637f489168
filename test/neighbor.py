#!/usr/bin/env python3
"""Plays a neighbor of two built relays, on real sockets: gps - hub - edge.

It's written from docs/PROTOCOL.md and shares no code with the relay. It also sends the largest
message, the largest datagram, a flood of forgeries and one of greetings. Then it plays an operator,
and runs `control` against relays with 200 neighbors, and with the most that it allows.
"""
import json
import os
import socket
import struct
import subprocess
import time

KEY = bytes(range(16))
HUB, GPS, EDGE, LARGE = (int(os.environ["PORT"]) + i for i in range(4))
PRC, SSU_A, DO_NOT_USE = 2, 4, 15
MASK = 2**64 - 1
FIELDS = struct.Struct(">16sQ16s16s16s")
NOTHING = bytes(16)
GREETINGS = 5000
LOCKOUT, HOLD_OFF, MOST_NEIGHBORS = 2, 6, 1452


def siphash(key, data):
    k0, k1 = struct.unpack("<QQ", key)
    constants = struct.unpack(">4Q", b"somepseudorandomlygeneratedbytes")
    v = [constant ^ k for constant, k in zip(constants, (k0, k1, k0, k1))]

    def rotate(x, bits):
        return (x << bits | x >> 64 - bits) & MASK

    def rounds(count):
        for a, b, bits, turn in [(0, 1, 13, 32), (2, 3, 16, 0), (0, 3, 21, 0), (2, 1, 17, 32)] * count:
            v[a] = (v[a] + v[b]) & MASK
            v[b] = rotate(v[b], bits) ^ v[a]
            v[a] = rotate(v[a], turn)

    padded = data + bytes(7 - len(data) % 8) + bytes([len(data) % 256])
    for (word,) in struct.iter_unpack("<Q", padded):
        v[3] ^= word
        rounds(2)
        v[0] ^= word
    v[2] ^= 0xFF
    rounds(4)
    return struct.pack("<Q", v[0] ^ v[1] ^ v[2] ^ v[3])


def names(*texts):
    return b"".join(bytes([len(text)]) + text.encode() for text in texts)


def message(key, run, sequence, acknowledged, quality, trail):
    """Its challenge is its run, as a first challenge may be."""
    fields = FIELDS.pack(run, sequence, run, acknowledged, NOTHING) + bytes([quality, len(trail)])
    body = b"QLR2" + names("edge", "hub") + fields + names(*trail)
    return body + siphash(key, body)


def wait_for(edge, quality, trail, echo=None):
    """Returns the challenge in the hub's next message that has this quality, trail and echo."""
    head = b"QLR2" + names("hub", "edge")
    tail = bytes([quality, len(trail)]) + names(*trail)
    deadline = time.monotonic() + 10
    while time.monotonic() < deadline:
        datagram = edge.recv(65536)
        body, tag = datagram[:-8], datagram[-8:]
        assert tag == siphash(KEY, body) and body.startswith(head)
        _, _, challenge, acknowledged, answered = FIELDS.unpack_from(body, len(head))
        if body[len(head) + FIELDS.size :] == tail and echo in (None, acknowledged, answered):
            return challenge
    raise AssertionError(f"the hub never sent quality {quality}")


def start(name, port, *options):
    command = [os.environ["PROGRAM"], "--name", name, "--listen", f"127.0.0.1:{port}", *options]
    with open(f"{name}.log", "w") as log:
        return subprocess.Popen(command, env={"RELAY_KEY": KEY.hex()}, stderr=log)


def play(edge):
    wait_for(edge, SSU_A, ["gps"])

    forged = message(bytes(16), NOTHING, MASK, NOTHING, PRC, [])
    for i in range(100_000):
        edge.sendto(bytes(65_507) if i % 100 == 0 else forged, ("127.0.0.1", HUB))
    time.sleep(1)
    wait_for(edge, SSU_A, ["gps"])

    # Each is from another run, and has to be answered.
    for _ in range(GREETINGS):
        run = os.urandom(16)
        edge.sendto(message(KEY, run, MASK, NOTHING, PRC, []), ("127.0.0.1", HUB))
        challenge = wait_for(edge, SSU_A, ["gps"], run)

    longest = [f"{i:032}" for i in range(254)]
    edge.sendto(message(KEY, run, 1, challenge, PRC, longest), ("127.0.0.1", HUB))
    assert wait_for(edge, DO_NOT_USE, ["edge"] + longest, run) != challenge


def expect_status(command, hold_off_ms):
    """Sends the command twice. Edge has to be locked out afterward."""
    operator = socket.socket(socket.AF_INET, socket.SOCK_DGRAM)
    operator.settimeout(10)
    command_id = os.urandom(16)

    def ask(challenge, size):
        body = b"QLC2" + names("hub") + command_id + challenge + command
        body = body.ljust(size - 8, b"\0")
        operator.sendto(body + siphash(KEY, body), ("127.0.0.1", HUB))
        answer = operator.recv(65536)
        assert answer.startswith(b"QLA2" + command_id) and answer[-8:] == siphash(KEY, answer[:-8])
        assert len(answer) <= len(body) + 8
        return answer[20:-8]

    kind, challenge, size = struct.unpack(">B16sH", ask(NOTHING, 0))
    assert (kind, size) == (1, 146 + 45 * 3)
    inputs = [("gps", 1, SSU_A, 1, 0), ("edge", 1, PRC, 1, 1), ("far", 0, 0, 0, 0)]
    status = names("hub", "gps") + bytes([SSU_A, 1, 0]) + struct.pack(">QQ", hold_off_ms, 300_000)
    status += b"".join(names(name) + bytes(fields) + bytes(8) for name, *fields in inputs)
    assert ask(challenge, size) == ask(challenge, size) == bytes([3]) + status


def check_large_relay(count, operators):
    """Every name is as long as it can be."""
    name, listed = "r" * 32, [f"{i:032}" for i in range(count)]
    neighbors = (f"--neighbor={each}=127.0.0.1:{EDGE}" for each in listed)
    relay = start(name, LARGE, *neighbors)
    command = [os.environ["PROGRAM"], "control", "--relay", f"{name}=127.0.0.1:{LARGE}"]
    lockout = command + ["lockout", listed[-1]]
    try:
        env = {"RELAY_KEY": KEY.hex()}
        runs = [subprocess.Popen(lockout, env=env, stdout=subprocess.PIPE) for _ in range(operators)]
        for run in runs:
            inputs = json.loads(run.communicate()[0])["inputs"]
            assert run.returncode == 0 and [each["neighbor"] for each in inputs] == listed
            assert [each["neighbor"] for each in inputs if each["locked_out"]] == listed[-1:]
        for timer in ["hold-off", "wait-to-restore"]:
            status = json.loads(subprocess.check_output(command + [timer, "24h"], env=env))
        assert status["hold_off_ms"] == status["wait_to_restore_ms"] == 86_400_000
        assert status["inputs"] == inputs
    finally:
        relay.kill()
        relay.wait()


def check_log():
    with open("hub.log") as log:
        lines = [json.loads(line) for line in log]

    def logged(text):
        return [line for line in lines if line["msg"] == text]

    selections = [(line["source"], line["hops"]) for line in logged("selected")]
    assert selections == [("gps", 1), ("edge", 255), ("gps", 1)]
    commands = [(line["command"], line.get("neighbor"), line.get("ms")) for line in logged("command")]
    assert commands == [("lockout", "edge", None), ("hold-off", None, 1500)]
    assert {line["reason"] for line in logged("rejected")} == {"bad-tag"}
    assert logged("rejected more") and len(lines) < 200
    greetings = [line for line in logged("greeted") + logged("greeted more") if line["neighbor"] == "edge"]
    assert sum(line.get("count", 1) for line in greetings) == GREETINGS
    assert [line["neighbor"] for line in logged("can't send")] == ["far"]


def main():
    edge = socket.socket(socket.AF_INET, socket.SOCK_DGRAM)
    edge.bind(("127.0.0.1", EDGE))
    edge.settimeout(10)

    # An IPv4 socket can't send to the last of these.
    neighbors = [f"gps=127.0.0.1:{GPS}", f"edge=127.0.0.1:{EDGE}", f"far=[::1]:{EDGE}"]
    relays = [
        start("hub", HUB, *(f"--neighbor={neighbor}" for neighbor in neighbors)),
        start("gps", GPS, "--clock", "ssu-a", "--neighbor", f"hub=127.0.0.1:{HUB}"),
    ]
    try:
        play(edge)
        expect_status(bytes([LOCKOUT]) + names("edge"), 500)
        wait_for(edge, SSU_A, ["gps"])
        expect_status(struct.pack(">BI", HOLD_OFF, 1500), 1500)
        for relay in relays:
            relay.terminate()
        assert [relay.wait(10) for relay in relays] == [0, 0]
    finally:
        for relay in relays:
            relay.kill()
    check_log()
    check_large_relay(200, operators=10)
    check_large_relay(MOST_NEIGHBORS, operators=2)


main()
