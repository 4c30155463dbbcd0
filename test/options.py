#!/usr/bin/env python3
"""The built program names an option that's wrong, and lists its options."""
import os
import subprocess


def run(*arguments):
    command = [os.environ["PROGRAM"], *arguments]
    return subprocess.run(command, capture_output=True, text=True, timeout=30)


for arguments in (["--seed", "abc"], ["--seed", "-1"], ["--nope"]):
    refused = run(*arguments)
    assert refused.returncode == 2 and arguments[0] in refused.stderr, refused

helped = run("--help")
assert helped.returncode == 0 and "--seed N" in helped.stdout, helped
