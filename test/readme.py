#!/usr/bin/env python3
"""Checks that README.md's example prints just what README.md shows."""
import pathlib
import re
import subprocess

from harness import PORT, run_checks, server

README = pathlib.Path(__file__).resolve().parent.parent / "README.md"


@server()
def check_example():
    text = README.read_text(encoding="utf-8")
    [example] = re.findall(r"```bash\n(.*?)```", text, re.DOTALL)
    [shown] = re.findall(r"```text\n(.*?)```", text, re.DOTALL)
    command = ["bash", "-c", example.replace("/7000", f"/{PORT}")]
    printed = subprocess.check_output(command, text=True, timeout=60)
    assert printed == shown, printed


run_checks(globals())
