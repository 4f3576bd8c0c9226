#!/usr/bin/env python3
"""Checks that every index, sum and type's limit in the page's code is proved without any claim.

A release asks for that, and `stet prove` doesn't. This also refuses a count such as `n += 1` that
isn't proved, which a release allows.
"""
import json
import pathlib
import subprocess

# This panics on purpose. It's in share/, but only the server calls it.
ON_PURPOSE = ("Collection.progress", "Requires")

project = pathlib.Path(__file__).resolve().parent.parent
check = subprocess.run(["stet", "check", "-v", "--json", "site"], cwd=project, capture_output=True, text=True)
assert check.returncode == 0, check.stderr
guards = json.loads(check.stdout)["guards"]
assert guards, "the page's guards weren't listed"

unproved = [
    f"{guard['at']['file']}:{guard['at']['line']}: {guard['kind']} in {guard['function']}"
    for guard in guards
    if not guard["proved"] and (guard["function"], guard["kind"]) != ON_PURPOSE
]
assert not unproved, unproved
