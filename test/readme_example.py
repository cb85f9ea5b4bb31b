#!/usr/bin/env python3
"""Types README.md's example into the built server, and expects the replies that it shows."""
import pathlib
import re
import tempfile

from built_server import Client, Server

readme = (pathlib.Path(__file__).parent.parent / "README.md").read_text(encoding="utf-8")
section = readme.split("\n## From sources to a finished thesis\n")[1].split("\n## ")[0]
dialogue = "".join(re.findall(r"^    (.*\n)", section, re.MULTILINE))
turns = re.findall(r"((?:> .*\n)+)((?:[^>].*\n)+)", dialogue)
assert turns and "".join(typed + shown for typed, shown in turns) == dialogue

with tempfile.TemporaryDirectory() as folder, Server(folder):
    client = Client()
    for typed, shown in turns:
        request = "\n".join(line.removeprefix("> ") for line in typed.splitlines())
        client.expect(request, *shown.splitlines())
