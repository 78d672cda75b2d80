#!/usr/bin/env python3
"""Checks that the built program, $PROGRAM, prints just what README.md's examples show."""
import os
import pathlib
import re
import subprocess
import textwrap

PROJECT = pathlib.Path(__file__).resolve().parent.parent
EXAMPLE = re.compile(r"^    \$ tmp/postplan (.*)\n((?:    [^$].*\n|\n)*)", re.MULTILINE)

examples = EXAMPLE.findall((PROJECT / "README.md").read_text(encoding="utf-8"))
assert {command.split()[0] for command, _ in examples} == {"compare", "manifest", "pages", "mix"}
for command, shown in examples:
    arguments = [os.environ["PROGRAM"], *command.split()]
    printed = subprocess.check_output(arguments, cwd=PROJECT, text=True)
    assert printed == textwrap.dedent(shown).rstrip() + "\n", (command, printed)
