#!/usr/bin/env python3
"""Runs each command in README.md, and compares what it prints with the report that's shown under it."""
import os
import re
import subprocess
from pathlib import Path

TOP = Path(__file__).parent / ".."
readme = (TOP / "README.md").read_text()

examples = re.findall(r"^    tmp/main (.*)\n\n```text\n([^`]*)```", readme, re.MULTILINE)
assert 0 < len(examples) == readme.count("```text"), "a report has no command above it"

for arguments, shown in examples:
    command = [os.environ["PROGRAM"], *arguments.split()]
    run = subprocess.run(command, cwd=TOP, capture_output=True, text=True, timeout=60)

    # A search's report is only shown as far as its departures.
    printed = run.stdout.split("\nWeakest point:")[0] if "--departures" in command else run.stdout
    assert (printed, run.stderr) == (shown, ""), run
