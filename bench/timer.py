"""Measures one run of the program, for time_load.py and the checks in slow/."""
import collections
import os
import pathlib
import subprocess
import time

# The megabytes are the peak, and are never less than the calling script's.
Usage = collections.namedtuple("Usage", "seconds processor_seconds megabytes")


def measure(arguments, exit_codes=(0,)):
    """Leaves what the program prints in the files `output` and `errors`."""
    pathlib.Path("output").unlink(missing_ok=True)
    with open("output", "wb") as output, open("errors", "wb") as errors:
        start = time.perf_counter()
        child = subprocess.Popen(arguments, stdout=output, stderr=errors)
        _, status, usage = os.wait4(child.pid, 0)
        seconds = time.perf_counter() - start
    exit_code = os.waitstatus_to_exitcode(status)
    assert exit_code in exit_codes, (arguments, exit_code, pathlib.Path("errors").read_text())
    return Usage(seconds, usage.ru_utime + usage.ru_stime, usage.ru_maxrss / 1024)
