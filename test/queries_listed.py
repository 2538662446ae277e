#!/usr/bin/env python3
"""Fails if a query is left out of src/privacy.stet, whose proofs would pass without it."""
import pathlib
import re

SOURCE = pathlib.Path(__file__).parent.parent / "src"

# These read the accounts, and take no State that a proof could vary. README.md says so.
LEFT_OUT = {"people.list", "scouts.list"}

queries = {
    f"{file.stem}.{name}"
    for file in SOURCE.glob("**/*.stet")
    for name in re.findall(r"^export query (\w+)", file.read_text("utf-8"), re.MULTILINE)
}
proved = set(re.findall(r"=> :\w+\((\w+\.\w+)\(", (SOURCE / "privacy.stet").read_text("utf-8")))

unlisted = queries - proved
assert unlisted == LEFT_OUT, f"Check these against `Query` in src/privacy.stet: {unlisted ^ LEFT_OUT}"
