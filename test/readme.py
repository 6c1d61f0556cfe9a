#!/usr/bin/env python3
"""Runs README.md's example against the built server, and looks for the answers that it shows."""
import re
import subprocess
from pathlib import Path

readme = (Path(__file__).resolve().parent.parent / "README.md").read_text()
commands = "".join(re.findall(r"```sh\n(.*?)```", readme, re.S))
shown = "".join(re.findall(r"```text\n(.*?)```", readme, re.S)).splitlines()

# The program is already built. The trap stops it at the end.
script = commands.replace("stet build\n", "").replace("tmp/main &", '"$PROGRAM" > server.log 2>&1 &')
script = "trap 'kill $!; wait' EXIT\n" + script
run = subprocess.run(["timeout", "60", "bash", "-ec", script], stdout=subprocess.PIPE, text=True)

assert run.returncode == 0 and '"error"' not in run.stdout, run.stdout
assert shown and re.findall(r'"explanation":"(.*?)"', run.stdout) == shown, run.stdout
assert '"teachers_in_district":2' in run.stdout, run.stdout
