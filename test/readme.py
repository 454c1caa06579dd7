#!/usr/bin/env python3
"""Runs the example in README.md on the built server, and compares what it prints with the page."""
import os
import re
import subprocess
from pathlib import Path

README = (Path(__file__).resolve().parent.parent / "README.md").read_text()


def block(language):
    """Returns the page's block of that kind, with this run's port."""
    text = re.search(f"```{language}\n(.*?)```", README, re.DOTALL)[1]
    return re.sub(r"\b9000\b", os.environ["PORT"], text)


def counted_from_first_turn(output):
    first_turn = int(re.search(r"LIVE (\d+)", output)[1])
    return re.sub(r"(?<= )\d+(?=\s)", lambda turn: f"#{int(turn[0]) - first_turn}", output)


def main():
    os.mkdir("tmp")
    os.symlink(os.environ["PROGRAM"], "tmp/main")
    # `timeout` also stops the server if the example gets stuck.
    printed = subprocess.check_output(["timeout", "40", "bash", "-c", block("bash")], text=True)
    assert counted_from_first_turn(printed) == counted_from_first_turn(block("text")), printed


main()
