"""Runs the built program for the other scripts."""
import os
import subprocess

FILES = ["plan.png", "--legend", "legend.csv", "--confusable", "table.csv", "--out", "out"]


def run(*options, exit_code=None):
    """Converts the inputs in the working folder, and saves in out/. It checks the exit code if
    it's given one."""
    ran = subprocess.run([os.environ["PROGRAM"], *FILES, *options], capture_output=True, text=True)
    assert exit_code in [None, ran.returncode], ran
    return ran
