#!/usr/bin/env python3
"""Runs each command in README.md with the built program, $PROGRAM, and looks for what's shown."""
import re
import subprocess
from pathlib import Path

top = Path(__file__).resolve().parent.parent
readme = (top / "README.md").read_text(encoding="utf-8")

examples = re.findall(r"```sh\n(.*?)```.*?```text\n(.*?)```", readme, re.DOTALL)
assert len(examples) == readme.count("```text") > 0
for command, shown in examples:
    ran = subprocess.run(command.replace("tmp/main", '"$PROGRAM"'), shell=True, cwd=top,
                         stdout=subprocess.PIPE, text=True)
    assert ran.returncode in (0, 1) and shown in ran.stdout, f"{command}printed\n{ran.stdout}"

assert f"```csv\n{(top / 'example/excluded.csv').read_text()}```" in readme
