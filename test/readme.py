#!/usr/bin/env python3
"""Runs README.md's example against the built server, and expects the output that it shows.

The test runner sets PROGRAM and PORT.
"""
import os
import re
import subprocess
from pathlib import Path

README = (Path(__file__).parent.parent / "README.md").read_text()
ADDRESS = f"127.0.0.1:{os.environ['PORT']}"


def blocks(language):
    return "".join(re.findall(f"^```{language}\n(.*?)^```$", README, re.MULTILINE | re.DOTALL))


command = [os.environ["PROGRAM"], "--players", ADDRESS, "--designers", ADDRESS]
server = subprocess.Popen(command, stdout=subprocess.PIPE)
try:
    server.stdout.readline()  # This is the ready line.
    script = blocks("bash").replace("7700", os.environ["PORT"])
    output = subprocess.check_output(["bash", "-e", "-c", script], text=True, timeout=60)
    assert "spot 1 fixed" in output and output == blocks("text"), output
finally:
    server.kill()
