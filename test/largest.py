#!/usr/bin/env python3
"""Sends the built server the largest thesis that it allows, and some requests that are too large."""
import hashlib
import os
import tempfile
import time

from built_server import Client, Server

SOURCES, CHAPTERS, CITATIONS = 3_000, 100, 20_000


def chapter(number, text):
    return f"CHAPTER {number}\n{text}\n."


def come_back(client):
    """Saves the thesis, and returns a new connection that has opened it."""
    code = client.expect_status("SAVE", "OK")[0].split()[1]
    questions, back = client.send("QUESTIONS"), Client()
    start = time.monotonic()
    assert back.expect_status(f"OPEN {code}", "OK")[1:] == questions
    assert time.monotonic() - start < 10
    return back


def saved_bytes():
    return sum(entry.stat().st_size for entry in os.scandir(folder))


def largest_thesis():
    """Every work is by a Smith in 2019, so each new one may revise all the others."""
    client = Client()
    for n in range(SOURCES):
        authors = f"Smith, Name{n % 50}; Lee; Other{n % 7}; Wu; Diaz"
        client.expect_status(f"SOURCE k{n} | {authors} | 2019 | Topic{n} | {'p' * 275}", "OK")
    client.expect_status("SOURCE extra | Lee | 2001 | Extra", "ERR limit")

    each, prose = CITATIONS // CHAPTERS, "word " * 163
    for number in range(CHAPTERS):
        works = [(number * 30 + i * 7) % SOURCES for i in range(each)]
        text = "\n".join(f"{n} {prose}[@smith topic{n}]" for n in works)
        client.expect_status(chapter(number, text), "OK 0 open")
    client.expect_status(chapter(0, "[@k0]" * (each + 1)), "ERR limit at most 20000 citations")
    client.expect_status(chapter(0, "x" * (1 << 20)), "ERR limit at most 16777216 bytes in a thesis")

    lines = client.expect_status("FINISH", "OK 0 open")
    cited = [line.split(f" {prose}") for line in lines if prose in line]
    assert len(cited) == CITATIONS
    assert len({tuple(pair) for pair in cited}) == len({form for _, form in cited}) == SOURCES
    assert lines[-SOURCES - 2] == f"BIBLIOGRAPHY {SOURCES}"
    assert len(set(lines[-SOURCES - 1 : -1])) == SOURCES

    client = come_back(client)
    assert client.send("FINISH") == lines
    before = saved_bytes()
    client.expect_status("ANSWER 1.1 k0", "OK 0 open")
    assert 0 < saved_bytes() - before < 100


def many_new_sources_at_once():
    client = Client()
    for n in range(SOURCES):
        client.expect_status(f"SOURCE k{n} | Smith | 2019 | Topic {n:04}", "OK")
    client.expect_status(chapter(1, "".join(f"[@k{n}]" for n in range(1, SOURCES, 2))), "OK 0 open")
    lines = client.expect_status(chapter(2, "".join(f"[@k{n}]" for n in range(0, SOURCES, 2))), "OK 0")
    assert sum(line.startswith("AFFECTED") for line in lines) == SOURCES // 2


def most_lookalikes_in_sentences():
    """Every work reads "Lee and Park" in a sentence, and one marker has all the citations."""
    client = Client()
    for n in range(SOURCES):
        authors = ["Lee; Park", "Lee and Park"][n % 2]
        client.expect_status(f"SOURCE k{n} | {authors} | 2019 | Topic {n:04}", "OK")
    keys = ";".join(f"k{n % SOURCES}" for n in range(CITATIONS))
    client.expect_status(chapter(1, f"[@{keys}]"), "OK 0 open")
    client.expect_status(chapter(1, f"[@+{keys}]"), "OK 0 open")
    lines = client.expect_status("FINISH", "OK 0 open")
    cited = lines[1].replace(", and ", ", ").split(", ")
    assert len(cited) == CITATIONS and len(set(cited)) == SOURCES
    assert all(form.startswith("Lee and Park (2019") for form in cited)
    assert come_back(client).send("FINISH") == lines


def many_questions_about_many_words():
    client = Client()
    for n in range(130):
        title = " ".join(f"{n * 1_300 + i:05x}" for i in range(1_300))
        client.expect_status(f"SOURCE k{n} | Smith | 2019 | {title}", "OK")
    marker = "[@" + " ".join(f"zz{i:03}" for i in range(40)) + "]"
    client.expect_status(chapter(1, marker * (CITATIONS - 3_000)), "OK 17000 open")
    client.expect_status(chapter(2, "[@smith]" * 3_000), "OK 20000 open")


def most_rivals():
    """Every work fits every citation, though only one has its small word."""
    client = Client()
    for n in range(SOURCES):
        author = ["U.S. EPA", "US E.P.A.", "US EPA"][n % 3]
        client.expect_status(f"SOURCE k{n} | {author} | 2019 | {'' if n else 'The '}L'air {n}", "OK")
    lines = client.expect_status(chapter(1, "[@the U.S. EPA air]" * CITATIONS), f"OK {CITATIONS} open")
    assert lines[0].endswith(f"| {SOURCES} sources fit")
    come_back(client)


def largest_damage():
    """The last two changes are as large as can be, and have lost their headers' sizes."""
    client = Client()
    for number in range(3):
        client.expect_status(chapter(number, "x" * ((4 << 20) - 1)), "OK")
    code = client.expect_status("SAVE", "OK")[0].split()[1]
    path = os.path.join(folder, hashlib.sha256(code.encode()).hexdigest())
    starts = []
    for letter in "yz":
        starts.append(os.path.getsize(path))
        client.expect_status(chapter(3, letter * ((4 << 20) - 1)), "OK")

    with open(path, "r+b") as file:
        for start in starts:
            file.seek(start + 4)
            file.write(bytes(8))
    Client().expect_status(f"OPEN {code}", "ERR storage")


def longest_dotted_citations():
    """Each of a citation's 40 words is part of one dotted run, which mustn't be kept 40 times."""
    client = Client()
    marker = "[@" + ".".join(["abcdefghijk"] * 40) + "]"
    for number in range(4):
        client.expect_status(chapter(number, marker * (CITATIONS // 4)), "OK")
    come_back(client).expect_status("STYLE harvard", f"OK {CITATIONS} open")


def longest_author_lists():
    client = Client()
    for n in range(130):
        client.expect_status(f"SOURCE k{n} | {'a;' * 4_000}b{n} | 2019 | T{n}", "OK")
    client.expect_status(chapter(1, "".join(f"[@k{n % 130}]" for n in range(CITATIONS))), "OK 0 open")
    client.expect_status("FINISH", "ERR limit")
    client = come_back(client)
    client.expect_status("FINISH", "ERR limit")
    client.expect_status(chapter(1, "".join(f"[@+k{n % 130}]" for n in range(CITATIONS))), "OK 0 open")
    client.expect_status("FINISH", "ERR limit")


def largest_chapter():
    client = Client()
    client.expect_status(chapter(1, "\n" * ((4 << 20) - 1)), "OK")
    client.expect_status(chapter(1, "x" * ((4 << 20) - 1)), "OK")
    client.expect_status(chapter(1, "x" * (4 << 20)), "ERR limit")
    client.expect_status(chapter(1, "x" * (9 << 20) + "\nQUIT"), "ERR limit")
    client.expect_status(chapter(1, "[@a]" * ((1 << 20) - 1)), "ERR limit")
    assert len(client.expect_status("FINISH", "OK")[1]) == (4 << 20) - 1


def largest_edits():
    """The first text has the most words, and the second has one long word in every setting."""
    markers = "".join(f"[@lee {n}]" for n in range(CITATIONS))
    for prose in ["a " * 1_980_000, "a" * 3_960_000]:
        client = Client()
        client.expect_status("SOURCE k | Lee | 2001 | Ice", "OK")
        client.expect_status(chapter(1, prose + markers), "OK")
        for position in range(1, CITATIONS, 1_000):
            client.expect_status(f"ANSWER 1.{position} k", "OK")
        last_line = client.send("QUESTIONS")[-1]
        client = come_back(client)
        lines = client.expect_status(chapter(1, f"{prose}![@new]{markers[:-11]}"), last_line)
        assert not any(line.startswith("LOST") for line in lines)
        lines = client.expect_status(chapter(1, f"{prose}{markers} more"), "OK")
        assert sum(line.startswith("LOST") for line in lines) == 20


def months_of_drafts():
    client, before = Client(), saved_bytes()
    client.expect_status("SAVE", "OK")
    for draft in range(20):
        client.expect_status(chapter(1, f"{draft:02}" * (2_000_000)), "OK")
        assert saved_bytes() - before < 8_100_000


def longest_command():
    client = Client()
    client.expect_status(chapter("1".ljust((4 << 20) - len("CHAPTER ")), "QUIT"), "ERR limit")
    client.stream.write(chapter("1".ljust(4 << 20), "QUIT").encode() + b"\n")
    client.stream.flush()
    assert client.stream.read() == b"BYE that line is far too long\n"


with tempfile.TemporaryDirectory() as folder, Server(folder):
    for case in [
        largest_thesis,
        many_new_sources_at_once,
        most_lookalikes_in_sentences,
        many_questions_about_many_words,
        most_rivals,
        largest_damage,
        longest_dotted_citations,
        longest_author_lists,
        largest_chapter,
        largest_edits,
        months_of_drafts,
        longest_command,
    ]:
        start = time.monotonic()
        case()
        print(f"{case.__name__}: {time.monotonic() - start:.1f} s")
