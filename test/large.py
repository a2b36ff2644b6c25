#!/usr/bin/env python3
"""Checks the built program's reports on runs of a real size."""
import json
import os
import subprocess
import time
from fractions import Fraction

PROGRAM = os.environ["PROGRAM"]


def write_model(claims_per_year, **terms):
    severity = {"type": "pareto", "minimum": 1_000_000, "alpha": 1.2}
    line = {"name": "Flood", "claims_per_year": claims_per_year, "severity": severity, **terms}
    with open("model.json", "w") as file:
        json.dump({"name": "Test", "currency": "CHF", "lines": [line]}, file)


def command(text):
    return subprocess.run([PROGRAM, *text.split()], capture_output=True, text=True, check=True)


def report(arguments):
    """Returns the mean, the rows of tails, the ranked rows, and the line about replays."""
    outcome = command(f"report {arguments}")
    heading, *tables = outcome.stdout.replace(",", "").split("\n\n")
    tails, ranked = (
        [[int(word) for word in row.split()[1:]] for row in table.splitlines()[1:]] for table in tables)
    return int(heading.split()[-1]), tails, ranked, outcome.stderr


def average(losses):
    return int(Fraction(sum(losses), len(losses)) + Fraction(1, 2))


def check_against_a_sort(name):
    """Compares a run that keeps little, and grows, with Python's sort of one that keeps all."""
    command(f"run {name}-all --model model.json --years 1000000 --keep 100000")
    every_year = sorted(report(f"{name}-all --top 1000000")[2])
    assert [year for year, _ in every_year] == list(range(1, 1_000_001))

    for years in [333_333, 1_000_000]:
        command(f"run {name} --model model.json --years {years} --batch-years 7001 --keep 20")
        worst = sorted(every_year[:years], key=lambda row: -row[1])
        losses = [loss for _, loss in worst]
        for percent in ["0.01", "0.3", "5"]:
            size = -(-Fraction(percent) * years // 100)
            mean, tails, ranked, _ = report(f"{name} --tail {percent}% --top {size}")
            assert mean == average(losses)
            assert tails == [[size, losses[size - 1], average(losses[:size]), sum(losses[:size])]]
            assert ranked == worst[:size]


# Most years have no loss, and many of the rest tie at the limit.
write_model(0.02, limit=5_000_000)
check_against_a_sort("rare")

write_model(1.5)
check_against_a_sort("frequent")

# Two ways to split up 50 million years, of which only one needs replays, give the same figures.
command("run lean --model model.json --years 50000000 --keep 1000")
command("run ample --model model.json --years 50000000 --batch-years 10000000 --keep 150000")
lean, ample = report("lean --top 1000"), report("ample --top 1000")
assert lean[:3] == ample[:3]
assert ample[3] == "replayed 0 of 5 batches\n"

# So does an early look, which needs only what was kept.
assert report("ample --so-far --top 1000")[:3] == ample[:3]

# If that's too little, it says how far it can go.
command("run wide --model model.json --years 3000000 --batch-years 1000000")
refused = subprocess.run([PROGRAM, "report", "wide", "--so-far"], capture_output=True, text=True)
assert (refused.returncode, refused.stdout) == (1, ""), refused
most = refused.stderr.split("at most ")[1]
assert report(f"wide --so-far {most}")[:3] == report(f"wide {most}")[:3]

# The 1% tail has about 1000 years from each batch, so about half of them kept too few.
assert 200 < int(lean[3].split()[1]) < 300, lean[3]

# With the defaults, the 1% tail ends among the 1.5% of years that tie at the limit. The replays
# add those to the 120,000 years that were kept, and leave out the 9.85 million with no loss.
write_model(0.015, limit=1_000_000)
command("run tied --model model.json --years 10000000")
look = report("tied --so-far")
assert report("tied")[:3] == look[:3] and look[1][0][:2] == [100_000, 1_000_000]
status = command("status tied").stdout
assert int(status.replace(",", "").split()[-2]) < 150_000, status


def last_table(text):
    """Returns the rows of a command's last table, as words."""
    return [row.split() for row in command(text).stdout.replace(",", "").split("\n\n")[-1].splitlines()[1:]]


# A tail of the whole run is drawn again, while the means come from the batches, so there's no capital.
flood = {"name": "Flood", "claims_per_year": 0.3, "severity": {"type": "pareto", "minimum": 10**6, "alpha": 1.2}}
fire = {"name": "Fire", "claims_per_year": 4, "severity": {"type": "lognormal", "median": 10**5, "sigma": 1}}
with open("model.json", "w") as file:
    json.dump({"name": "Test", "currency": "CHF", "lines": [flood, fire] * 10}, file)

command("run lines --model model.json --years 1000000 --batch-years 7001 --keep 20")
by_line = last_table("report lines --tail 100% --tail 20 --by-line")
assert [row[-1] for row in by_line[:21]] == ["0"] * 21

_, tails, ranked, _ = report("lines --tail 100% --tail 20 --top 20")
assert [[int(by_line[at][-3]), int(by_line[at][-4])] for at in [20, 41]] == [tail[2:] for tail in tails]

# A tail's sum for each line is what the claims of its years paid.
paid = [0, 0]
for year, loss in ranked:
    claims = last_table(f"year lines {year} --top 1000")
    assert sum(int(row[3]) for row in claims) == loss
    for _, name, _, amount in claims:
        paid[name == "Fire"] += int(amount)
assert paid == [sum(int(row[2]) for row in by_line[first:41:2]) for first in [21, 22]]

# Holding 50 million claims would take over a gigabyte.
write_model(50_000_000, limit=5_000_000)
command("run crowded --model model.json --years 1")
process = subprocess.Popen([PROGRAM, "year", "crowded", "1"], stdout=subprocess.PIPE, text=True)
peak_kb = 0
while process.poll() is None:
    with open(f"/proc/{process.pid}/status") as file:
        peak_kb = max([peak_kb] + [int(row.split()[1]) for row in file if row.startswith("VmHWM")])
    time.sleep(0.01)
assert process.returncode == 0 and process.stdout.read().count("5,000,000\n") == 10
assert 0 < peak_kb < 100_000, peak_kb
