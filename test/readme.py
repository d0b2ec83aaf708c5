#!/usr/bin/env python3
"""Checks that README.md shows its example as it is, and what $PROGRAM prints for it."""
import json
import pathlib

from program import run

top = pathlib.Path(__file__).resolve().parent.parent
readme = (top / "README.md").read_text()
example = (top / "examples/small.json").read_text()
printed, _ = run([json.loads(example)])

assert f"```json\n{example}```" in readme
assert f"```text\n{printed}```" in readme, printed
