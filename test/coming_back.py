#!/usr/bin/env python3
"""Saves, edits, opens and forgets a thesis on the built server, which is killed along the way."""
import os
import subprocess
import tempfile

from built_server import Client, Server, command

OPTIONS = ["OPTION kelp | Smith, John | 2019 | Kelp forests", "OPTION tides | Smith, John | 2019 | Tides"]


def send_sources(client):
    client.expect("SOURCE kelp | Smith, John | 2019 | Kelp forests", "OK 0 open")
    client.expect("SOURCE tides | Smith, John | 2019 | Tides", "OK 0 open")


def run(server):
    folder = server.folder
    first = Client()
    send_sources(first)
    text = "The cold water feeds the beds, and kelp grows fast [@smith] in the long days of early summer."
    first.send(f"CHAPTER 1\n{text}\n.")
    saved, status = first.send("SAVE")
    code = saved.removeprefix("SAVED ")
    assert code.isalnum() and status == "OK 1 open"
    first.expect("ANSWER 1.1 kelp", "OK 0 open")

    # Other users of the machine can read nothing, and a listing doesn't give the code away.
    [file] = os.scandir(folder)
    assert code not in file.name and file.stat().st_mode & 0o077 == os.stat(folder).st_mode & 0o077 == 0

    server.kill_and_restart()
    first = Client()
    first.expect(f"OPEN {code}", "THESIS apa | 2 | 1", "OK 0 open")
    finished, entry = text.replace("[@smith]", "(Smith, 2019)"), "Smith, J. (2019). Kelp forests."
    first.expect("FINISH", "CHAPTER 1 1", finished, "BIBLIOGRAPHY 1", entry, "OK 0 open")

    revised = "REVISED kelp | Smith, 2019 | Smith, 2019a | 1"
    first.expect("CHAPTER 2\nTides turn [@smith tides].\n.", revised, "AFFECTED tides | 1", "OK 0 open")

    edited = (
        "CHAPTER 1\nStorms matter [@smith]. The icy water feeds the beds and kelp\n"
        "grows fast [@Smith | p. 4] in the long days of late summer.\n."
    )
    first.expect(edited, "ASK 1.1 | line 1 | smith | 2 sources fit", *OPTIONS, "OK 1 open")
    first.send("ANSWER 1.1 tides")
    lines = first.send("FINISH")
    assert "(Smith, 2019b)" in lines[1] and "(Smith, 2019a, p. 4)" in lines[2]

    revised = "REVISED tides | Smith, 2019b | Smith, 2019 | 2"
    questions = ["ASK 1.2 | line 2 | Smith | 2 sources fit", *OPTIONS, "OK 1 open"]
    first.expect(edited.replace("fast", "slowly"), revised, "LOST 1.2 | Smith | kelp", *questions)

    Client().expect(f"OPEN {code}", "THESIS apa | 2 | 1 2", *questions)
    first.expect("STYLE harvard", "BYE opened elsewhere")
    assert first.stream.read() == b""
    third = Client()
    third.expect(f"OPEN {code}", "THESIS apa | 2 | 1 2", *questions)

    third.expect("FORGET", "OK 1 open")
    third.expect("QUESTIONS", *questions)
    third.expect_refusal("FORGET", "missing")
    Client().expect_refusal(f"OPEN {code}", "missing")
    server.kill_and_restart()
    Client().expect_refusal(f"OPEN {code}", "missing")

    unsaved = Client()
    send_sources(unsaved)
    text = "Two studies agree [@smith; smith] on the depth of the beds."
    unsaved.send(f"CHAPTER 1\n{text}\n.")
    unsaved.send("ANSWER 1.1 kelp")
    unsaved.send("ANSWER 1.2 tides")
    unsaved.expect(f"CHAPTER 1\n{text}\n.", "OK 0 open")
    lost = ["LOST 1.1 | smith | kelp", "LOST 1.2 | smith | tides"]
    asked = [line for n in (1, 2) for line in [f"ASK 1.{n} | line 1 | smith | 2 sources fit", *OPTIONS]]
    unsaved.expect(f"CHAPTER 1\n{text}\nMore follows.\n.", *lost, *asked, "OK 2 open")
    unsaved.expect_refusal(f"OPEN {code}", "exists")
    assert os.listdir(folder) == []

    # A second server names the folder, so it stopped there and not at the port.
    second = subprocess.run(command(folder), capture_output=True, timeout=60)
    assert second.returncode == 1 and b"theses" in second.stderr, second


with tempfile.TemporaryDirectory() as parent, Server(os.path.join(parent, "new", "theses")) as server:
    run(server)
