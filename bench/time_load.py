#!/usr/bin/env python3
"""Times a print team's commands on make_load.py's files: time_load.py FOLDER PROGRAM [RUNS]

It prints a digest of each output, so that two builds can be seen to agree.
"""
import hashlib
import os
import statistics
import sys

import timer

COMMANDS = {
    "compare wide": "compare wide.json mailing.txt --top 2000",
    "compare short": "compare short.json mailing.txt",
    "manifest": "manifest short.json mailing.txt --layout chosen",
    "pages": "pages short.json mailing.txt A-10001234 --layout chosen",
    "mix": "mix mixed.json mailing.txt",
    "manifest mix": "manifest mixed.json mailing.txt --mix",
    "pages mix": "pages mixed.json mailing.txt A-10001234 --mix",
}


def main(folder, program, runs=9):
    program = os.path.abspath(program)
    os.chdir(folder)
    for name, command in COMMANDS.items():
        usages = [timer.measure([program, *command.split()]) for _ in range(int(runs))]
        milliseconds = 1000 * statistics.median(usage.seconds for usage in usages)
        megabytes = max(usage.megabytes for usage in usages)
        with open("output", "rb") as output:
            digest = hashlib.file_digest(output, "sha256").hexdigest()[:12]
        print(f"{name:14}{milliseconds:6.0f} ms{megabytes:6.0f} MB  {digest}")


main(*sys.argv[1:])
