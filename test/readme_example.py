#!/usr/bin/env python3
"""Runs README.md's example on the built server. It has to print each reply that's shown there, in
order, and no other refusal."""
import os
import re
import shutil
import subprocess
import sys
from pathlib import Path

from harness import COORDINATOR, serving

if not (shutil.which("curl") and shutil.which("jq")):
    Path(os.environ["SKIP_FILE"]).write_text("the example needs curl and jq")
    sys.exit()

readme = (Path(__file__).resolve().parent.parent / "README.md").read_text()
example = readme.split("\n## An example\n")[1].split("\n## ")[0]


def blocks(language):
    return "".join(re.findall(rf"```{language}\n(.*?)```", example, re.DOTALL))


def refusals(lines):
    return [line for line in lines if '"error"' in line]


with serving():
    settings = {**os.environ, "COORDINATOR_TOKEN": COORDINATOR}
    printed = subprocess.check_output(["bash", "-ec", blocks("sh")], env=settings, text=True).splitlines()

shown = blocks("json").splitlines()
assert shown and [line for line in printed if line in shown] == shown, printed
assert refusals(printed) == refusals(shown), printed
