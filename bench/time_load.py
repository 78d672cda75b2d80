#!/usr/bin/env python3
"""Times a print team's commands on make_load.py's files: time_load.py FOLDER PROGRAM [RUNS]

It prints a digest of each output, so that two builds can be seen to agree.
"""
import hashlib
import os
import statistics
import subprocess
import sys
import time

COMMANDS = {
    "compare wide": "compare wide.json mailing.txt --top 2000",
    "compare short": "compare short.json mailing.txt",
    "manifest": "manifest short.json mailing.txt --layout chosen",
    "pages": "pages short.json mailing.txt A-10001234 --layout chosen",
    "mix": "mix mixed.json mailing.txt",
    "manifest mix": "manifest mixed.json mailing.txt --mix",
    "pages mix": "pages mixed.json mailing.txt A-10001234 --mix",
}


def run(program, command):
    """Returns the milliseconds and the peak megabytes, which are never less than this script's."""
    if os.path.exists("output"):
        os.remove("output")
    with open("output", "wb") as output:
        start = time.perf_counter()
        child = subprocess.Popen([program, *command.split()], stdout=output)
        _, status, usage = os.wait4(child.pid, 0)
        assert status == 0, command
        return 1000 * (time.perf_counter() - start), usage.ru_maxrss / 1024


def main(folder, program, runs=9):
    program = os.path.abspath(program)
    os.chdir(folder)
    for name, command in COMMANDS.items():
        times, peaks = zip(*(run(program, command) for _ in range(int(runs))))
        with open("output", "rb") as output:
            digest = hashlib.file_digest(output, "sha256").hexdigest()[:12]
        print(f"{name:14}{statistics.median(times):6.0f} ms{max(peaks):6.0f} MB  {digest}")


main(*sys.argv[1:])
