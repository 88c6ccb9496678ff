#!/usr/bin/env python3
"""Checks the built server with the largest models, requests and catalog that its limits allow."""
import tempfile
import time

from harness import (
    FEW_FILES, MAX_MODELS, MAX_PIECES, MAX_SEARCHES, MAX_UPLOAD_BYTES, Client, run_checks, server,
)
from models import ENDLESS, WIDE, group, short_names


@server()
def check_widest_model():
    client = Client()
    client.upload("wide", WIDE)
    client.expect_search("wide s", [[name] for name in short_names(MAX_PIECES - 1)], seconds=60)


def densest():
    """Returns a model's lines, its service, and the copies that all have to break to stop it."""
    names = short_names(MAX_PIECES - 1)
    copies, chain = names[:5000], ["base", *names[5000:]]
    lines = group("base", "any", copies)
    for at in range(1, len(chain)):
        lines.append(f"service {chain[at]} needs all of {' '.join(chain[max(at - 41, 0):at])}")
    assert 0.98 * MAX_UPLOAD_BYTES < sum(len(line) + 1 for line in lines) <= MAX_UPLOAD_BYTES
    return lines, chain[-1], copies


@server()
def check_densest_model():
    """Each of thousands of repairs brings back thousands of pieces, which is the most work."""
    client, (lines, service, copies) = Client(), densest()
    client.upload("endless", ENDLESS)

    # The upload is written whole, while the lines of a search pile up unread.
    search = client.start_search("endless s")
    assert client.line() == f"finished {search} 50"
    client.upload("dense", lines)
    assert client.cancel(search)[1] == "canceled finished 50"

    assert client.ask(f"check dense {service} {' '.join(copies)}") == f"down {' '.join(copies)}"
    found, ending = client.search(f"dense {service} seconds 1")
    assert found == [] and int(ending.removeprefix("timed_out finished ")) < len(copies)


@server()
def check_narrowed_densest_model():
    """A client runs all the searches that it may, and each has its own remains of the model."""
    client, (lines, service, copies) = Client(), densest()
    client.upload("dense", lines)
    question = f"dense {service} broken"
    assert client.ask(f"search {question} {','.join(copies)}") == "error already_down"
    client.expect_search(f"{question} {','.join(copies[3:])}", [copies[:3]])

    searches = [client.start_search(f"{question} {copy}") for copy in copies[:MAX_SEARCHES]]
    time.sleep(1)
    for search in searches:
        assert client.cancel(search)[1].startswith("canceled ")


@server()
def check_longest_lists():
    """A request is filled with names, and a slip is found in the very last one."""
    client = Client()
    client.upload("pair", group("s", "any", ["a", "b"]))
    count = (MAX_UPLOAD_BYTES - 40) // 2
    assert client.ask(f"check pair s {'a ' * count}b") == "down a b"
    assert client.ask(f"check pair s {'a ' * count}c") == "error no_such_piece c"
    assert client.ask(f"search pair s except {'a,' * count}c") == "error no_such_piece c"
    client.expect_search(f"pair s broken {'a,' * count}a", [["b"]])


@server()
def check_longest_comment():
    """It's shown whole, and a mistake is found in the very last character of an upload."""
    client, head = Client(), "component s #"
    line = head + "\u00e9" * ((MAX_UPLOAD_BYTES - len(head) - 1) // 2)
    assert len(line.encode()) + 1 == MAX_UPLOAD_BYTES
    client.upload("long", [line])
    for bad_line, reason in [
        (line[:-1] + "\u0085", "it has a control character"),
        ("component s#".rjust(MAX_UPLOAD_BYTES - 1), "a comment needs a space before its #"),
    ]:
        assert client.ask(f"upload long\n{bad_line}\nend") == f"error bad_model line 1: {reason}"
    assert client.ask("show long") == "ok 1"
    assert client.line() == line
    assert client.ask("check long s s") == "down s"


def check_most_models():
    """A full catalog takes no new name, and is all there after a restart with few files."""
    with tempfile.TemporaryDirectory(dir=".") as data:
        with server(data):
            client, (lines, service, _) = Client(), densest()
            client.upload("dense", lines)
            for number in range(1, MAX_MODELS):
                client.upload(f"model-{number}", ["component s"])
            assert client.ask("upload extra\ncomponent s\nend") == "error too_many_models"
            client.upload("model-1", ["component replaced"])

        with server(data, max_files=FEW_FILES):
            client = Client()
            assert client.ask(f"check dense {service}") == "up"
            assert client.ask("check model-1 replaced") == "up"
            assert client.ask("models") == f"ok {MAX_MODELS}"


run_checks(globals())
