#!/usr/bin/env python3
"""Runs the built program, $PROGRAM, on large, tangled and linked forms, and checks what it exports."""
import fcntl
import itertools
import json
import os
import pty
import random
import select
import struct
import subprocess
import termios
import time


class Run:
    """The program on a terminal of its own, started on these answers."""

    def __init__(self, sizes, forbidden, must_run=(), allowance=None, runs=1, slow=True, off=()):
        dimensions = [
            {"name": f"d{at}",
             "values": [{"name": f"v{n}", "extra_minutes": n % 3 if slow else 0} for n in range(size)]}
            for at, size in enumerate(sizes)
        ]
        for at, n in off:
            dimensions[at]["values"][n]["off"] = True
        with open("matrix.json", "w") as file:
            json.dump({"dimensions": dimensions, "forbidden": forbidden, "must_run": must_run,
                       "base_minutes": 10, "allowance_minutes": allowance, "runs": runs}, file)
        if os.path.exists("jobs.json"):
            os.remove("jobs.json")
        self.keyboard, terminal = pty.openpty()
        fcntl.ioctl(terminal, termios.TIOCSWINSZ, struct.pack("4H", 24, 80, 0, 0))
        self.program = subprocess.Popen([os.environ["PROGRAM"]], stdin=terminal, stdout=terminal)
        os.close(terminal)
        self.output = b""

    def __enter__(self):
        return self

    def __exit__(self, *_):
        self.program.kill()
        self.program.wait()
        os.close(self.keyboard)

    def press_until(self, keys, is_done):
        deadline = time.monotonic() + 120
        while not is_done():
            assert time.monotonic() < deadline, self.output[-2000:]
            os.write(self.keyboard, keys)
            time.sleep(0.05)
            try:
                while select.select([self.keyboard], [], [], 0)[0]:
                    self.output += os.read(self.keyboard, 65536)
            except OSError:
                self.program.wait()  # On Linux, this is how a read says that the program has gone.

    def export(self):
        self.press_until(b"", lambda: b"Dimensions" in self.output)
        self.press_until(b"5e\r", lambda: os.path.exists("jobs.json"))
        with open("jobs.json") as file:
            return json.load(file)

    def quit(self):
        self.press_until(b"q", lambda: self.program.poll() is not None)
        assert self.program.returncode == 0


def pairs_of(values):
    return {frozenset(pair) for pair in itertools.combinations(values.items(), 2)}


def export_of(*answers):
    with Run(*answers) as run:
        exported = run.export()
        run.quit()
        return exported


def large_form():
    sizes = [10] * 20
    every_pair = [
        {f"d{a}": f"v{x}", f"d{b}": f"v{y}"}
        for a, b in itertools.combinations(range(20), 2) for x in range(10) for y in range(10)
    ]
    # v0 is never forbidden, so every other pair can be completed with it, and is usable.
    chosen = random.Random(1).sample([pair for pair in every_pair if "v0" not in pair.values()], 550)
    forbidden, must_run = chosen[:500], chosen[500:]
    usable = {frozenset(pair.items()) for pair in every_pair} - {frozenset(pair.items()) for pair in forbidden}

    full = export_of(sizes, forbidden, must_run)
    assert full["coverage"] == "full" and len(full["jobs"]) < 260, len(full["jobs"])
    assert export_of(sizes, forbidden[::-1], must_run[::-1]) == full
    partial = export_of(sizes, forbidden, must_run, 3000)
    assert partial["coverage"] == "partial" and 2950 < partial["minutes"] <= 3000

    # Sharing out fifty must-runs exactly would take far too long, so that search has to stop.
    over = export_of(sizes, forbidden, must_run, 100)
    assert over["coverage"] == "partial" and 100 < over["minutes"] <= 168, over["minutes"]
    holders = [[job for job in over["jobs"] if pair.items() <= job["values"].items()] for pair in must_run]
    assert all([job] in holders for job in over["jobs"])

    for exported in full, partial, over:
        jobs = [job["values"] for job in exported["jobs"]]
        tested = set().union(*map(pairs_of, jobs))
        assert all(len(job) == 20 for job in jobs) and tested <= usable
        assert {frozenset(pair.items()) for pair in exported["untested_pairs"]} == usable - tested
        assert all(frozenset(pair.items()) in tested for pair in must_run)
        assert exported["minutes"] == sum(10 + sum(int(v[1:]) % 3 for v in job.values()) for job in jobs)
        missing = [{f"d{at}": f"v{n}"} for at in range(20) for n in range(10)
                   if all(job[f"d{at}"] != f"v{n}" for job in jobs)]
        assert exported["untested_values"] == missing and exported["impossible_values"] == []
        assert exported["search_cut_short"] == (exported is over)
    assert full["untested_pairs"] == [] and over["untested_values"] != []


def check_no_change_tests_more(run, tested, must_run, minutes_left):
    """Tries each other value in each job that has a must-run. Value vN adds N % 3 minutes."""
    for at, job in enumerate(run):
        if not any(picks.items() <= job.items() for picks in must_run):
            continue
        others = run[:at] + run[at + 1:]
        elsewhere = tested.union(*map(pairs_of, others))
        count = len(pairs_of(job) - elsewhere)
        for dimension, n in itertools.product(job, range(10)):
            changed = {**job, dimension: f"v{n}"}
            fits = n % 3 - int(job[dimension][1:]) % 3 <= minutes_left
            if fits and all(any(picks.items() <= one.items() for one in others + [changed]) for picks in must_run):
                assert len(pairs_of(changed) - elsewhere) <= count


def large_rotation(slow, must_run):
    """Twenty dimensions of ten values, with an allowance of 100 and at most 31 runs."""
    start = time.monotonic()
    exported = export_of([10] * 20, [], must_run, 100, 31, slow)
    assert time.monotonic() - start < 10
    count = len(exported["run_minutes"])
    assert (exported["coverage"], count) == (("partial", 31) if slow else ("full", 21))
    assert not exported["search_cut_short"] and exported["minutes"] == sum(exported["run_minutes"])

    files = {name: os.stat(name).st_mtime_ns for name in os.listdir()}
    tested = set()
    for number, minutes in enumerate(exported["run_minutes"], 1):
        jobs = [job for job in exported["jobs"] if job["run"] == number]
        assert sum(job["minutes"] for job in jobs) == minutes <= 100
        assert all(any(picks.items() <= job["values"].items() for job in jobs) for picks in must_run)
        if number > 1:
            check_no_change_tests_more([job["values"] for job in jobs], tested, must_run, 100 - minutes)
        for job in jobs:
            assert job["must_run"] or not pairs_of(job["values"]) <= tested
            tested |= pairs_of(job["values"])
        if number in (1, 2, count):
            printed = subprocess.run([os.environ["PROGRAM"], "--build", str(number + count * 10**10)],
                                     stdin=subprocess.DEVNULL, capture_output=True, check=True)
            assert json.loads(printed.stdout) == {"run": number, "runs": count, "minutes": minutes, "jobs": jobs,
                                                  "allowance_minutes": 100, "invalid_must_runs": []}
            assert printed.stderr.startswith(f"{count} runs, ".encode())
    assert len(tested) + len(exported["untested_pairs"]) == 19000
    assert files == {name: os.stat(name).st_mtime_ns for name in os.listdir()}


def large_outage():
    """Twenty dimensions of ten values, with one of each switched off."""
    off = [(at, at % 10) for at in range(20)]
    names = [{f"d{at}": f"v{n}"} for at, n in off]
    for allowance in None, 100:
        exported = export_of([10] * 20, [], [{"d0": "v0"}, {"d0": "v1"}], allowance, 31, True, off)
        assert exported["off_values"] == names and exported["invalid_must_runs"] == [{"d0": "v0"}]
        assert exported["coverage"] == ("partial" if allowance else "full")
        printed = subprocess.run([os.environ["PROGRAM"], "--build", "2"],
                                 stdin=subprocess.DEVNULL, capture_output=True, check=True)
        assert printed.stderr.count(b"(off)") == 20
        jobs = [job["values"] for job in exported["jobs"] + json.loads(printed.stdout)["jobs"]]
        for values in jobs + exported["untested_pairs"] + exported["untested_values"]:
            assert not any(name.items() <= values.items() for name in names)
        assert len(set().union(*map(pairs_of, jobs))) + len(exported["untested_pairs"]) == 190 * 81


def tangled_form():
    """Sixteen dimensions have to differ and have fifteen values, which would take years to refute."""
    forbidden = [
        {f"d{a}": f"v{n}", f"d{b}": f"v{n}"}
        for a, b in itertools.combinations(range(16), 2) for n in range(15)
    ]
    with Run([15] * 16, forbidden) as run:
        run.press_until(b"", lambda: b"Working out" in run.output)
        run.quit()

    # Deleting some dimensions abandons that search for one that succeeds.
    with Run([15] * 16, forbidden) as run:
        run.press_until(b"", lambda: b"Working out" in run.output)
        os.write(run.keyboard, b"d" * 12)
        assert run.export()["coverage"] == "full"
        run.quit()


def linked_answers():
    """The real runtime judges links by the program's limits, which a fake disk doesn't."""
    os.mkdir("kept")
    os.remove("matrix.json")
    os.symlink("kept/real.json", "matrix.json")
    with Run([3, 2], []) as run:
        run.press_until(b"", lambda: b"Full coverage" in run.output)
        os.remove("kept/real.json")
        os.symlink("kept/real.json", "jobs.json")
        run.press_until(b"e\r", lambda: b"that file holds the answers" in run.output)
        assert os.listdir("kept") == []

        # A pipe in the answers' place isn't waited for.
        os.mkfifo("kept/real.json")
        os.remove("jobs.json")
        run.press_until(b"\r", lambda: b"start the form again" in run.output)

        # Answers that are missing with their whole folder don't stop an export.
        os.remove("kept/real.json")
        os.rmdir("kept")
        assert len(run.export()["jobs"]) == 6
    os.remove("matrix.json")


large_form()
large_rotation(slow=False, must_run=[])
large_rotation(slow=True, must_run=[{"d0": "v2"}, {"d0": "v1", "d5": "v5"}])
large_outage()
tangled_form()
linked_answers()
