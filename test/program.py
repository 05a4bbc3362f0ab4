# Runs the built program for the scripts that look at its pages in Chromium.
import os
import subprocess
from pathlib import Path


# Returns what the program says on standard error.
def run(options):
    command = [os.environ["PROGRAM"], *options.split()]
    result = subprocess.run(command, capture_output=True, encoding="utf-8")
    assert result.returncode == 0, result.stderr
    return result.stderr


def make_single(options):
    return run(f"{options} --out sheet.svg --key key.svg")


def make_set(lines):
    Path("class.txt").write_text("\n".join(lines), encoding="utf-8")
    return run("--class class.txt --seed 1 --out sheets.html --key keys.html")
