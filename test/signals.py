#!/usr/bin/env python3
"""Kills, stops and races the built program, and compares its report with an undisturbed run's."""
import contextlib
import fcntl
import glob
import json
import os
import signal
import subprocess
import time

PROGRAM = os.environ["PROGRAM"]
YEARS = 3_000_000
TAIL = ["--tail", "2%", "--top", "1000"]
LOOK = ["report", "--tail", "5", "--top", "3", "--by-line"]

severity = {"type": "pareto", "minimum": 1000, "alpha": 1.5}
lines = [{"name": "Hail", "claims_per_year": 40, "severity": severity}]
with open("model.json", "w") as file:
    json.dump({"name": "Test", "currency": "CHF", "lines": lines}, file)


def run(folder, batch_years=15_000):
    return ["run", folder, "--model", "model.json", "--years", str(YEARS),
            "--batch-years", str(batch_years), "--keep", "5"]


def start(arguments):
    # With two cores, even a large machine can't finish before the signal comes. A runner that
    # starts this script in the background may have it ignore SIGINT.
    return subprocess.Popen(
        [PROGRAM, *arguments], stdout=subprocess.PIPE, stderr=subprocess.PIPE, text=True,
        env={**os.environ, "STET_CORES": "2"},
        preexec_fn=lambda: signal.signal(signal.SIGINT, signal.SIG_DFL))


def finish(arguments, **options):
    return subprocess.run([PROGRAM, *arguments], capture_output=True, text=True, check=True, **options)


def batch_sizes():
    return {name: os.path.getsize(name) for name in glob.glob("rough/*.batch")}


def folder_state():
    names = ["rough"] + [f"rough/{name}" for name in os.listdir("rough")]
    return {name: (os.stat(name).st_ino, os.stat(name).st_ctime_ns) for name in names}


def start_and_wait_for_a_commit(arguments):
    before = batch_sizes()
    process = start(arguments)
    while batch_sizes() == before:
        assert process.poll() is None, process.communicate()
        time.sleep(0.001)
    return process


def interrupt(arguments, number):
    process = start_and_wait_for_a_commit(arguments)
    process.send_signal(number)
    output, message = process.communicate()
    assert (process.returncode, output) == (-number, ""), (process.returncode, output, message)
    if number != signal.SIGKILL:
        assert "stopped between batches" in message, message
        assert not glob.glob("rough/.*"), "half a file was left behind"


# This run has other batches, and one core.
finish(run("calm", batch_years=700_001), env={**os.environ, "STET_CORES": "1"})
expected = finish(["report", "calm", *TAIL]).stdout
signals = [signal.SIGKILL] * 5 + [signal.SIGTERM, signal.SIGINT, signal.SIGHUP]

for number in signals:
    interrupt(run("rough"), number)

# While a writer has the folder, another gives up, but the status, a year and the figures so far can
# still be read.
writer = start_and_wait_for_a_commit(run("rough"))
try:
    writer.send_signal(signal.SIGSTOP)
    assert start(run("rough")).wait() == 75
    assert "years committed" in finish(["status", "rough"]).stdout
    assert finish(["year", "rough", "7"]).stdout == finish(["year", "calm", "7"]).stdout
    before = folder_state()
    look = finish([*LOOK, "rough", "--so-far"], timeout=60).stdout
    assert folder_state() == before
    so_far = 15_000 * len(batch_sizes())
finally:
    writer.kill()
    writer.communicate()

# The early look is the report of a run that has just those years.
finish([*run("short")[:4], "--years", str(so_far)])
short = finish([*LOOK, "short"]).stdout
assert look == short.replace(f"{so_far:,} years,", f"{so_far:,} of {YEARS:,} years so far,") != short

committed = len(batch_sizes())
assert finish(run("rough")).stderr == f"simulated {200 - committed} of 200 batches\n"

before = batch_sizes()
for number in signals:
    interrupt(["report", "rough", *TAIL], number)

replayed = sum(size != before[name] for name, size in batch_sizes().items())
report = finish(["report", "rough", *TAIL])
assert report.stderr == f"replayed {200 - replayed} of 200 batches\n", report.stderr
assert report.stdout == expected
by_line = [finish(["report", folder, *TAIL, "--by-line"]).stdout for folder in ["rough", "calm"]]
assert by_line[0] == by_line[1] and by_line[0].startswith(expected)
assert len(os.listdir("rough")) == 201, "a killed process's file wasn't removed"

# A link such as `latest` may be pointed at another run while the first is still being written.
os.mkdir("moved")
os.symlink("moved", "latest")
writer = start([*run("latest"), "--seed", "2"])
try:
    while not glob.glob("moved/*.batch"):
        assert writer.poll() is None, writer.communicate()
        time.sleep(0.001)
    writer.send_signal(signal.SIGSTOP)
    os.remove("latest")
    os.symlink("rough", "latest")
    writer.send_signal(signal.SIGCONT)
    assert writer.wait() == 0
finally:
    writer.kill()
    writer.communicate()

assert "3,000,000 of 3,000,000 years" in finish(["status", "moved"]).stdout
assert finish(["report", "rough", *TAIL]).stdout == expected

# So may it while a command waits for the lock, and the folder may be renamed too.
LEFTOVER = ".0000000000001.batch.0123456789abcdef.saving~"
for folder in ["rough", "moved"]:
    open(f"{folder}/{LEFTOVER}", "w").close()


def has_open(process, folder):
    for handle in glob.glob(f"/proc/{process.pid}/fd/*"):
        with contextlib.suppress(FileNotFoundError):
            if os.path.samefile(handle, folder):
                return True
    return False


held = os.open("rough", os.O_RDONLY)
fcntl.flock(held, fcntl.LOCK_EX)
waiting = start(["report", "latest", *TAIL])
while not has_open(waiting, "rough"):
    assert waiting.poll() is None, waiting.communicate()
    time.sleep(0.001)
time.sleep(0.5)
os.remove("latest")
os.symlink("moved", "latest")
os.rename("rough", "renamed")
os.close(held)
assert waiting.communicate()[0] == expected
assert [os.path.exists(f"{folder}/{LEFTOVER}") for folder in ["renamed", "moved"]] == [False, True]
