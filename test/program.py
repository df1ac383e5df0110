# What the scripts here share: running the built program, $PROGRAM, on a corpus named saga.
import os
import re
import resource
import subprocess
from dataclasses import dataclass

PROGRAM = os.environ["PROGRAM"]


@dataclass
class Run:
    stdout: str
    stderr: str
    seconds: float  # of CPU time, so that other work on the machine doesn't count

    def searches(self):
        return self._explained("searches in all")

    def pages_read(self):
        return self._explained("index pages read")

    def _explained(self, what):
        return int(re.search(rf"([\d,]+) {what}", self.stderr)[1].replace(",", ""))


def _cpu_seconds():
    usage = resource.getrusage(resource.RUSAGE_CHILDREN)
    return usage.ru_utime + usage.ru_stime


def run(*arguments, input="", timeout=None):
    before = _cpu_seconds()
    result = subprocess.run(
        [PROGRAM, *arguments],
        input=input, capture_output=True, encoding="utf-8", check=True, timeout=timeout,
    )
    return Run(result.stdout, result.stderr, _cpu_seconds() - before)


def query(text, *options):
    return run("query", "saga", text, *options)


def add(layer, rows, *options):
    """Each row is a start and an end, and may go on with labels."""
    listed = "".join("\t".join(map(str, row)) + "\n" for row in rows)
    return run("add", "saga", layer, "-", *options, input=listed)
