#!/usr/bin/env python3
"""Runs the built server on real sockets, with months of commands and the largest report.

The test runner sets PROGRAM and PORT.
"""
import contextlib
import json
import os
import pathlib
import socket
import subprocess
import tarfile
import time

PORT = int(os.environ["PORT"])
TASKS = int(os.environ.get("TASKS", 10_000))  # Each is five reports.
BATCH = 100  # This many reports fit in the socket's buffer.
LAMP_ON = {"target": "lamp", "state": "on"}


def command(port, *flags):
    """A server that answers questions on `port`, and takes reports on the next one."""
    addresses = ["--reports", f"127.0.0.1:{port + 1}", "--port", str(port)]
    return [os.environ["PROGRAM"], *addresses, *flags]


@contextlib.contextmanager
def running(*flags, zone="UTC"):
    """Starts the server, and kills it at the end, so that only what's on disk is left."""
    with subprocess.Popen(
        command(PORT, *flags),
        stdout=subprocess.PIPE,
        env={**os.environ, "TZ": zone},
        umask=0,  # The server has to keep its files private by itself.
    ) as server:
        try:
            assert server.stdout.readline().startswith(b"ready"), "the server didn't start"
            yield server
        finally:
            server.kill()


def connect_sender(timeout=5):
    sender = socket.socket(socket.AF_INET, socket.SOCK_DGRAM)
    sender.connect(("127.0.0.1", PORT + 1))
    sender.settimeout(timeout)
    return sender


def ask(question):
    with socket.create_connection(("127.0.0.1", PORT), timeout=120) as connection:
        connection.sendall(question.encode() + b"\n")
        lines = []
        for line in connection.makefile():
            if line == "\n":
                return [line for line in lines if not line.endswith(":")]  # Drop the heading.
            lines.append(line.rstrip("\n"))
    raise AssertionError(f"the answer to {question} was cut short")


def deliver_batch(sender, reports):
    """Sends (time, report) pairs until each is acknowledged, as a real sender should."""
    waiting = {report["seq"]: (at, report) for at, report in reports}
    for _ in range(20):
        for at, report in waiting.values():
            age_ms = round((time.time() - at) * 1000)
            sender.send(json.dumps({**report, "age_ms": age_ms}).encode())
        try:
            while waiting:
                word, number = sender.recv(99).split()
                if word == b"ok":
                    waiting.pop(int(number), None)
            return
        except socket.timeout:
            pass
    raise AssertionError("some reports were never acknowledged")


def deliver(reports):
    reports = list(reports)
    with connect_sender() as sender:
        for at in range(0, len(reports), BATCH):
            deliver_batch(sender, reports[at : at + BATCH])


def retried_history():
    """In each task, the device ignores the first order and obeys the second."""
    first = time.time() - 6 * 86_400
    for task in range(TASKS):
        began = first + task * 2
        goal = {"target": f"lamp {task % 100}", "state": ["on", "off"][task // 100 % 2]}
        heard = {"from": "mic", "kind": "heard", "phrase": "switch the lamp", **goal}
        sent = {"from": "hub", "kind": "sent", **goal}
        state = {"from": goal["target"], "boot": task // 1000, "kind": "state", **goal}
        state["signal"] = -50 - task // 100 % 2 * 30  # Half of each lamp's readings are weak.
        steps = [(0, heard), (1, sent), (25, heard), (26, sent), (28, state)]
        for step, (delay, report) in enumerate(steps):
            yield began + delay, {**report, "seq": task * 5 + step}


def corrected_history():
    """In each task, he's misheard, a fan ignores that order, and a lamp obeys his correction."""
    first = time.time() - 6 * 86_400
    for task in range(TASKS):
        fan, lamp = ({"target": f"{name} {task % 100}", "state": "on"} for name in ["fan", "lamp"])
        steps = [
            {"from": "mic", "kind": "heard", "phrase": "fan on", **fan},
            {"from": "hub", "kind": "sent", **fan},
            {"from": "mic", "kind": "heard", "phrase": "no, lamp on", "correction": True, **lamp},
            {"from": "hub", "kind": "sent", **lamp},
            {"from": lamp["target"], "kind": "state", **lamp},
        ]
        for step, report in enumerate(steps):
            yield first + task * 2.5 + step * 0.6, {**report, "seq": task * 5 + step}


def undone_history():
    """Each time, he corrects a mistake and switches a fan off, which then obeys the mistake."""
    first = time.time() - 6 * 86_400
    for task in range(TASKS):
        fan, lamp = ({"target": f"{name} {task % 100}", "state": "on"} for name in ["fan", "lamp"])
        off = {**fan, "state": "off"}
        steps = [
            {"from": "mic", "kind": "heard", "phrase": "fan on", **fan},
            {"from": "mic", "kind": "heard", "phrase": "no, lamp on", "correction": True, **lamp},
            {"from": "mic", "kind": "heard", "phrase": "fan off", **off},
            {"from": fan["target"], "kind": "state", "signal": -70, **off},
            {"from": fan["target"], "kind": "state", "signal": -70, **fan},
        ]
        for step, report in enumerate(steps):
            yield first + task * 2.5 + step * 0.6, {**report, "seq": task * 5 + step}


def assert_answer(question, expected):
    answer = ask(question)
    assert answer == expected, answer


def assert_line_counts(**counts):
    for topic, count in counts.items():
        assert len(ask(f"{topic} year")) == count, topic


def check_settings():
    """Checks --data, the machine's time zone, and that others can't get at the diary."""
    with running("--data", "elsewhere", zone="JST-9"):
        midnight = time.time() // 86_400 * 86_400 - 86_400  # yesterday's, in UTC
        deliver([(midnight - 1800, {"from": "mic", "seq": 0, "kind": "heard", "phrase": "hm"})])
        day = time.strftime("%Y-%m-%d", time.gmtime(midnight))
        entry = ask(f"diary {day}")[0]
        assert entry.startswith(f"{day} 08:"), entry

        folder = pathlib.Path("elsewhere")
        assert any(folder.iterdir()) and not os.path.exists("data")
        for path in [folder, *folder.rglob("*")]:
            assert path.stat().st_mode & 0o077 == 0, f"others can read {path}"
        with socket.socket() as outsider:
            outsider.settimeout(5)
            assert outsider.connect_ex(("127.0.0.2", PORT)) != 0, "it listens on other addresses"


def check_second_server():
    """Checks that a data folder that's in use is refused, and that its server carries on."""
    with running("--data", "in-use"):
        second = subprocess.run(command(PORT + 2, "--data", "in-use"), timeout=30)
        assert second.returncode == 3, second.returncode
        deliver([(time.time(), {"from": "hub", "seq": 0, "kind": "sent", **LAMP_ON})])


def running_on_diary_before(feature):
    """Runs the server on a diary that was saved before reports had that feature."""
    path = pathlib.Path(__file__).with_name(f"diary-before-{feature}.tar.gz")
    with tarfile.open(path) as archive:
        archive.extractall(f"before-{feature}")
    return running("--data", f"before-{feature}/data")


def check_diary_before_boots():
    """Checks that it still reads the same, once it has a report with a boot too."""
    with running_on_diary_before("boots"):
        deliver([(time.time(), {"from": "lamp", "boot": 1, "seq": 2, "kind": "state", **LAMP_ON})])
        entries = [
            "2027-01-06 12:00:00, lamp on: done in 6.0 seconds, 2 attempts.",
            """  1. "lamb on": the recognizer didn't understand."""
            " Ambiguous: only timing puts it in this task.",
            '  2. "lamp on", taken as lamp on: confirmed.',
        ]
        assert_answer("diary 2027-01-06", entries)


def check_diary_before_corrections():
    """Checks that it still knows its copies."""
    with running_on_diary_before("corrections"):
        copy = {"from": "mic", "boot": 1, "seq": 2, "kind": "heard", "phrase": "lamp on", **LAMP_ON}
        deliver([(time.time(), copy)])
        entries = [
            "2027-01-06 12:00:00, fan on: done in 1.0 seconds, 1 attempt.",
            '  1. "fan on", taken as fan on: confirmed.',
            "2027-01-06 12:00:04, lamp on: not done, 1 attempt.",
            '  1. "lamp on", taken as lamp on: the hub sent no order.',
        ]
        assert_answer("diary 36500 days", entries)


def check_diary_before_signals():
    """Checks that a resend with a signal is still a copy."""
    with running_on_diary_before("signals"):
        sent = {"from": "hub", "seq": 2, "kind": "sent", **LAMP_ON}
        copy = {"from": "lamp", "boot": 1, "seq": 1, "kind": "state", "signal": -90, **LAMP_ON}
        now = time.time()
        deliver([(now - 60, sent), (now - 59, copy)])
        entries = [
            "2027-01-06 12:00:00, lamp on: done in 5.0 seconds, 2 attempts.",
            '  1. "fan on", taken as fan on: the recognizer misheard.',
            '  2. "no, lamp on", taken as lamp on: confirmed.',
        ]
        assert_answer("diary 2027-01-06", entries)
        devices = [
            "lamp: obeyed 1 order of 2, typically in 0.9 seconds.",
            "  1 time, the device didn't respond.",
        ]
        assert_answer("devices 36500 days", devices)


def check_corrections():
    with running("--data", "corrected"):
        deliver(corrected_history())
        doubt = f"({TASKS - 1:,} ambiguous)"  # All but the first closely follow another command.
        summary = [
            f"{TASKS:,} tasks, with {2 * TASKS:,} attempts.",
            f"Done after more tries: {TASKS:,} tasks {doubt}.",
            f"Failed at the recognizer: {TASKS:,} attempts {doubt}.",
        ]
        assert_answer("summary year", summary)
        assert_line_counts(failures=200, phrases=100, devices=300, times=100, diary=3 * TASKS)


def check_undoings():
    with running("--data", "undone"):
        deliver(undone_history())
        doubt = f"({TASKS - 1:,} ambiguous)"  # All but the first closely follow another command.
        summary = [
            f"{2 * TASKS:,} tasks, with {3 * TASKS:,} attempts.",
            f"Not done: {2 * TASKS:,} tasks {doubt}.",
            f"Failed at the recognizer: {TASKS:,} attempts {doubt}.",
            f"Failed at the hub: {TASKS:,} attempts.",
        ]
        assert_answer("summary year", summary)


def check_retries():
    """Checks that they survive a kill, in the default data folder, and that copies don't count."""
    with running():
        reports = list(retried_history())
        deliver(reports)
        deliver(reports[:BATCH])

    with running() as server:
        summary = [
            f"{TASKS:,} tasks, with {2 * TASKS:,} attempts.",
            f"Done after more tries: {TASKS:,} tasks.",
            f"Failed at the device: {TASKS:,} attempts.",
        ]
        assert_answer("summary year", summary)
        assert_line_counts(failures=400, phrases=1, devices=300, times=200, diary=3 * TASKS)
        weak = f"typically -80 dBm, and at worst -80 dBm, from {TASKS // 100:,} readings."
        assert ask("devices year")[2::3] == 100 * [f"  Signal: {weak} That's weak."]

        assert_limits()
        server.terminate()
        assert server.wait(20) == 0, "the server didn't stop cleanly"


def assert_limits():
    """Adds the longest report to a full history. After a million, that's one too many to read."""
    longest = b'{"from":"mic","seq":0,"kind":"heard","phrase":"'.ljust(2046, b"a") + b'"}'
    with connect_sender(timeout=20) as sender:
        sender.send(longest)
        assert sender.recv(99) == b"ok 0\n"
        sender.send(longest.ljust(9000))
        assert sender.recv(99).startswith(b"bad ")
    if 5 * TASKS + 1 > 1_000_000:
        assert_answer("summary year", ["Sorry, that's too many reports. Ask for fewer days."])
        assert ask("summary today")[0] == "1 task, with 1 attempt."


check_settings()
check_second_server()
check_diary_before_boots()
check_diary_before_corrections()
check_diary_before_signals()
check_corrections()
check_undoings()
check_retries()
