#!/usr/bin/env python3
"""Stops jobs while they write, and checks that nothing is left, even under a hidden name."""
import os
import resource
import signal
import subprocess
import time
from itertools import product
from pathlib import Path

EXAM = Path(__file__).parent / "../example/exam.json"
SIGNALS = [signal.SIGINT, signal.SIGTERM, signal.SIGHUP]
ABOVE = Path("above")

# Each of these takes seconds to write its folder, and is stopped as soon as that appears.
LONG_JOBS = {"sheets": ["--students", "students.txt"], "samples": ["--samples", "10000"]}


def start(options, prepare):
    return subprocess.Popen([os.environ["PROGRAM"], EXAM, *options, "--out", ABOVE / "job"], preexec_fn=prepare)


def allow_signals():
    """The tests may have been started with some ignored, as by nohup."""
    for kind in SIGNALS:
        signal.signal(kind, signal.SIG_DFL)


def limit_file_size():
    resource.setrlimit(resource.RLIMIT_FSIZE, (1000, 1000))


def wait_for_folder(name, job):
    while not any(name in folders for _, folders, _ in os.walk(ABOVE)):
        assert job.poll() is None, "the job ended first"
        time.sleep(0.001)


def check_stopped(job, code):
    outcome = (job.wait(), os.listdir(ABOVE))
    assert outcome == (code, []), (job.args, outcome)


def main():
    ABOVE.mkdir()
    Path("students.txt").write_text("\n".join(f"{number:07}" for number in range(20_000)))
    for kind, (folder, options) in product(SIGNALS, LONG_JOBS.items()):
        job = start(options, allow_signals)
        wait_for_folder(folder, job)
        job.send_signal(kind)
        check_stopped(job, -kind)

    check_stopped(start([], limit_file_size), 3)


main()
