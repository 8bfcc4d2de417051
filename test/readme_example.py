#!/usr/bin/env python3
"""Runs README.md's example on the built server, and expects it to print what its comments say."""
import pathlib
import re
import subprocess

from shop import Shop

readme = (pathlib.Path(__file__).parent.parent / "README.md").read_text()
example = "".join(re.findall(r"^```sh\n(.*?)^```", readme, re.DOTALL | re.MULTILINE))
promised = re.findall(r"\S    # (.*)", example)

with Shop("data"):
    printed = subprocess.run(["sh", "-ec", example], stdout=subprocess.PIPE, text=True, check=True).stdout
    assert promised and printed.splitlines() == promised, printed
