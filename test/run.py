#!/usr/bin/env python3
"""Runs the built server on real sockets, with months of commands and the largest report.

The test runner sets PROGRAM and PORT.
"""
import json
import os
import pathlib
import socket
import subprocess
import tarfile
import time

PORT = int(os.environ["PORT"])
TASKS = int(os.environ.get("TASKS", 10_000))  # Each is five reports.
BATCH = 100  # This many reports fit in the socket's buffer.
REPORTS = ("127.0.0.1", PORT + 1)


def start(*flags, zone="UTC"):
    server = subprocess.Popen(
        [os.environ["PROGRAM"], "--reports", "%s:%d" % REPORTS, "--port", str(PORT), *flags],
        stdout=subprocess.PIPE,
        env={**os.environ, "TZ": zone},
        umask=0,  # The server has to keep its files private by itself.
    )
    assert server.stdout.readline().startswith(b"ready"), "the server didn't start"
    return server


def ask(question):
    with socket.create_connection(("127.0.0.1", PORT), timeout=120) as connection:
        connection.sendall(question.encode() + b"\n")
        lines = []
        for line in connection.makefile():
            if line == "\n":
                return [line for line in lines if not line.endswith(":")]  # Drop the heading.
            lines.append(line.rstrip("\n"))
    raise AssertionError(f"the answer to {question} was cut short")


def deliver(sender, reports):
    """Sends (time, report) pairs until each is acknowledged, as a real sender should."""
    waiting = {report["seq"]: (at, report) for at, report in reports}
    for _ in range(20):
        for at, report in waiting.values():
            age_ms = round((time.time() - at) * 1000)
            sender.send(json.dumps({**report, "age_ms": age_ms}).encode())
        try:
            while waiting:
                word, number = sender.recv(99).split()
                if word == b"ok":
                    waiting.pop(int(number), None)
            return
        except socket.timeout:
            pass
    raise AssertionError("some reports were never acknowledged")


def history():
    """In each task, the device ignores the first order and obeys the second."""
    first = time.time() - 6 * 86_400
    for task in range(TASKS):
        began = first + task * 2
        goal = {"target": f"lamp {task % 100}", "state": ["on", "off"][task // 100 % 2]}
        heard = {"from": "mic", "kind": "heard", "phrase": "switch the lamp", **goal}
        sent = {"from": "hub", "kind": "sent", **goal}
        state = {"from": goal["target"], "boot": task // 1000, "kind": "state", **goal}
        state["signal"] = -50 - task // 100 % 2 * 30  # Half of each lamp's readings are weak.
        steps = [(0, heard), (1, sent), (25, heard), (26, sent), (28, state)]
        for step, (delay, report) in enumerate(steps):
            yield began + delay, {**report, "seq": task * 5 + step}


def corrected_history():
    """In each task, he's misheard, a fan ignores that order, and a lamp obeys his correction."""
    first = time.time() - 6 * 86_400
    for task in range(TASKS):
        fan, lamp = ({"target": f"{name} {task % 100}", "state": "on"} for name in ["fan", "lamp"])
        steps = [
            {"from": "mic", "kind": "heard", "phrase": "fan on", **fan},
            {"from": "hub", "kind": "sent", **fan},
            {"from": "mic", "kind": "heard", "phrase": "no, lamp on", "correction": True, **lamp},
            {"from": "hub", "kind": "sent", **lamp},
            {"from": lamp["target"], "kind": "state", **lamp},
        ]
        for step, report in enumerate(steps):
            yield first + task * 2.5 + step * 0.6, {**report, "seq": task * 5 + step}


def undone_history():
    """Each time, he corrects a mistake and switches a fan off, which then obeys the mistake."""
    first = time.time() - 6 * 86_400
    for task in range(TASKS):
        fan, lamp = ({"target": f"{name} {task % 100}", "state": "on"} for name in ["fan", "lamp"])
        off = {**fan, "state": "off"}
        steps = [
            {"from": "mic", "kind": "heard", "phrase": "fan on", **fan},
            {"from": "mic", "kind": "heard", "phrase": "no, lamp on", "correction": True, **lamp},
            {"from": "mic", "kind": "heard", "phrase": "fan off", **off},
            {"from": fan["target"], "kind": "state", "signal": -70, **off},
            {"from": fan["target"], "kind": "state", "signal": -70, **fan},
        ]
        for step, report in enumerate(steps):
            yield first + task * 2.5 + step * 0.6, {**report, "seq": task * 5 + step}


def deliver_all(history):
    with socket.socket(socket.AF_INET, socket.SOCK_DGRAM) as sender:
        sender.connect(REPORTS)
        sender.settimeout(5)
        reports = list(history)
        for at in range(0, len(reports), BATCH):
            deliver(sender, reports[at : at + BATCH])


def check_undoings():
    deliver_all(undone_history())
    summary = ask("summary year")
    doubt = f"({TASKS - 1:,} ambiguous)"  # All but the first closely follow another fan's command.
    assert summary == [
        f"{2 * TASKS:,} tasks, with {3 * TASKS:,} attempts.",
        f"Not done: {2 * TASKS:,} tasks {doubt}.",
        f"Failed at the recognizer: {TASKS:,} attempts {doubt}.",
        f"Failed at the hub: {TASKS:,} attempts.",
    ], summary


def check_corrections():
    deliver_all(corrected_history())
    summary = ask("summary year")
    doubt = f"({TASKS - 1:,} ambiguous)"  # All but the first closely follow another lamp's command.
    assert summary == [
        f"{TASKS:,} tasks, with {2 * TASKS:,} attempts.",
        f"Done after more tries: {TASKS:,} tasks {doubt}.",
        f"Failed at the recognizer: {TASKS:,} attempts {doubt}.",
    ], summary
    sizes = {"failures": 200, "phrases": 100, "devices": 300, "times": 100, "diary": 3 * TASKS}
    for topic, size in sizes.items():
        assert len(ask(f"{topic} year")) == size, topic


def check_settings():
    """Checks --data, the machine's time zone, and that others can't get at the diary."""
    with socket.socket(socket.AF_INET, socket.SOCK_DGRAM) as sender:
        sender.connect(REPORTS)
        sender.settimeout(5)
        midnight = time.time() // 86_400 * 86_400 - 86_400  # yesterday's, in UTC
        heard = {"from": "mic", "seq": 0, "kind": "heard", "phrase": "hm"}
        deliver(sender, [(midnight - 1800, heard)])
    day = time.strftime("%Y-%m-%d", time.gmtime(midnight))
    entry = ask(f"diary {day}")[0]
    assert entry.startswith(f"{day} 08:"), entry

    folder = pathlib.Path("elsewhere")
    assert any(folder.iterdir()) and not os.path.exists("data")
    for path in [folder, *folder.rglob("*")]:
        assert path.stat().st_mode & 0o077 == 0, f"others can read {path}"
    with socket.socket() as outsider:
        outsider.settimeout(5)
        assert outsider.connect_ex(("127.0.0.2", PORT)) != 0, "it listens on other addresses"


def check_old_diary():
    """Checks a diary that was saved before reports had boots, once it has a new one too."""
    with socket.socket(socket.AF_INET, socket.SOCK_DGRAM) as sender:
        sender.connect(REPORTS)
        sender.settimeout(5)
        lamp = {"from": "lamp", "seq": 2, "kind": "state", "target": "lamp", "state": "on"}
        deliver(sender, [(time.time(), {**lamp, "boot": 1})])
    entries = ask("diary 2027-01-06")
    assert entries == [
        "2027-01-06 12:00:00, lamp on: done in 6.0 seconds, 2 attempts.",
        """  1. "lamb on": the recognizer didn't understand."""
        " Ambiguous: only timing puts it in this task.",
        '  2. "lamp on", taken as lamp on: confirmed.',
    ], entries


def check_diary_before_corrections():
    """Checks a diary that was saved before corrections, and that it still knows its copies."""
    with socket.socket(socket.AF_INET, socket.SOCK_DGRAM) as sender:
        sender.connect(REPORTS)
        sender.settimeout(5)
        heard = {"from": "mic", "boot": 1, "seq": 2, "kind": "heard", "phrase": "lamp on"}
        deliver(sender, [(time.time(), {**heard, "target": "lamp", "state": "on"})])
    entries = ask("diary 36500 days")
    assert entries == [
        "2027-01-06 12:00:00, fan on: done in 1.0 seconds, 1 attempt.",
        '  1. "fan on", taken as fan on: confirmed.',
        "2027-01-06 12:00:04, lamp on: not done, 1 attempt.",
        '  1. "lamp on", taken as lamp on: the hub sent no order.',
    ], entries


def check_diary_before_signals():
    """Checks a diary that was saved before signals, and that a resend with one is still a copy."""
    with socket.socket(socket.AF_INET, socket.SOCK_DGRAM) as sender:
        sender.connect(REPORTS)
        sender.settimeout(5)
        goal = {"target": "lamp", "state": "on"}
        sent = {"from": "hub", "seq": 2, "kind": "sent", **goal}
        copy = {"from": "lamp", "boot": 1, "seq": 1, "kind": "state", "signal": -90, **goal}
        now = time.time()
        deliver(sender, [(now - 60, sent), (now - 59, copy)])
    entries = ask("diary 2027-01-06")
    assert entries == [
        "2027-01-06 12:00:00, lamp on: done in 5.0 seconds, 2 attempts.",
        '  1. "fan on", taken as fan on: the recognizer misheard.',
        '  2. "no, lamp on", taken as lamp on: confirmed.',
    ], entries
    devices = ask("devices 36500 days")
    assert devices == [
        "lamp: obeyed 1 order of 2, typically in 0.9 seconds.",
        "  1 time, the device didn't respond.",
    ], devices


server = start("--data", "elsewhere", zone="JST-9")
try:
    check_settings()
    server.kill()
    server.wait()

    old_diaries = {
        "boots": check_old_diary,
        "corrections": check_diary_before_corrections,
        "signals": check_diary_before_signals,
    }
    for name, check in old_diaries.items():
        path = pathlib.Path(__file__).with_name(f"diary-before-{name}.tar.gz")
        with tarfile.open(path) as archive:
            archive.extractall(f"before-{name}")
        server = start("--data", f"before-{name}/data")
        check()
        server.kill()
        server.wait()

    for folder, check in {"corrected": check_corrections, "undone": check_undoings}.items():
        server = start("--data", folder)
        check()
        server.kill()
        server.wait()

    server = start()
    sender = socket.socket(socket.AF_INET, socket.SOCK_DGRAM)
    sender.connect(REPORTS)
    sender.settimeout(5)
    reports = list(history())
    for at in range(0, len(reports), BATCH):
        deliver(sender, reports[at : at + BATCH])
    deliver(sender, reports[:BATCH])  # These copies mustn't count.

    server.kill()
    server.wait()
    server = start()
    summary = ask("summary year")
    assert summary == [
        f"{TASKS:,} tasks, with {2 * TASKS:,} attempts.",
        f"Done after more tries: {TASKS:,} tasks.",
        f"Failed at the device: {TASKS:,} attempts.",
    ], summary
    sizes = {"failures": 400, "phrases": 1, "devices": 300, "times": 200, "diary": 3 * TASKS}
    for topic, size in sizes.items():
        assert len(ask(f"{topic} year")) == size, topic
    weak = f"typically -80 dBm, and at worst -80 dBm, from {TASKS // 100:,} readings. That's weak."
    assert ask("devices year")[2::3] == 100 * [f"  Signal: {weak}"]

    longest = b'{"from":"mic","seq":0,"kind":"heard","phrase":"'.ljust(2046, b"a") + b'"}'
    sender = socket.socket(socket.AF_INET, socket.SOCK_DGRAM)
    sender.settimeout(20)
    sender.sendto(longest, REPORTS)
    assert sender.recv(99) == b"ok 0\n"
    sender.sendto(longest.ljust(9000), REPORTS)
    assert sender.recv(99).startswith(b"bad ")
    if 5 * TASKS + 1 > 1_000_000:
        assert ask("summary year") == ["Sorry, that's too many reports. Ask for fewer days."]
        assert ask("summary today")[0] == "1 task, with 1 attempt."

    server.terminate()
    assert server.wait(20) == 0, "the server didn't stop cleanly"
finally:
    server.kill()
