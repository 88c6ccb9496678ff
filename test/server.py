#!/usr/bin/env python3
"""Checks how searches end on the built server, and what it does when it's full."""
import socket
import time

from harness import FEW_FILES, MAX_PIECES, Client, run_checks, server
from models import ENDLESS, WIDE, group, short_names, tiers


@server()
def check_time_limit():
    client = Client()
    client.upload("endless", ENDLESS)
    start = time.monotonic()
    found, ending = client.search("endless s seconds 1")
    assert 1 <= time.monotonic() - start < 5
    assert ending == "timed_out finished 50", ending
    assert {len(members) for members in found} == {51}


@server()
def check_half_close():
    Client().upload("endless", ENDLESS)

    # After the longer pause, the server is waiting to write.
    for pause in [0, 2]:
        client = Client()
        search = client.start_search("endless s")
        assert client.line() == f"finished {search} 50"
        time.sleep(pause)
        client.socket.shutdown(socket.SHUT_WR)
        time.sleep(0.1)
        found, ending = client.read_to_end(search)
        assert ending == "closing finished 50"
        assert all(len(members) == 51 for members in found)


@server()
def check_counts():
    """A count cuts an endless search and the widest one, unless the time runs out first."""
    client = Client()
    client.upload("endless", ENDLESS)
    client.upload("wide", WIDE)
    for model, count, finished in [("endless", 10_000, 50), ("wide", 500, 0)]:
        found, ending = client.search(f"{model} s count {count}")
        assert len(found) == count, len(found)
        assert ending == f"count_limit finished {finished}", ending

    assert client.search("endless s count 1000000000 seconds 1")[1] == "timed_out finished 50"


@server()
def check_counts_of_tiers():
    """A count gives the first of the search's pairs, in the same order."""
    Client().upload("m", tiers(3, "component"))
    request = "m s39 size 2"
    pairs, _ = Client().search(request)
    assert len(pairs) == 363 and all(len(members) == 2 for members in pairs)
    for count in [100, 362]:
        outcome = Client().search(f"{request} count {count}")
        assert outcome == (pairs[:count], "count_limit finished 1"), count

    def all_lines(request):
        client = Client()
        client.start_search(request)
        lines = [client.line()]
        while not lines[-1].startswith("ended"):
            lines.append(client.line())
        return lines

    assert all_lines(f"{request} count 363") == all_lines(request)


@server()
def check_interruptions_after_count():
    """A search has sent its count, and is many seconds from finding that there's another."""
    client, copies = Client(), short_names(MAX_PIECES - 2)
    client.upload("distant", [*group("pool", "any", copies), "component s needs pool"])
    found, ending = client.search("distant s count 1 seconds 1")
    assert found == [["s"]] and ending.startswith("timed_out finished "), ending

    search = client.start_search("distant s count 1")
    assert client.line() == f"found {search} s"
    found, ending = client.cancel(search)
    assert found == [] and ending.startswith("canceled finished "), ending


@server(max_files=FEW_FILES)
def check_full_server():
    """A newcomer is turned away, those who are connected carry on, and a place can be used again."""
    searcher = Client()
    searcher.upload("endless", ENDLESS)
    search = searcher.start_search("endless s")
    others = []
    while (reply := (newcomer := Client()).ask("check endless s")) == "up":
        others.append(newcomer)
    assert reply == "bye full", reply
    assert newcomer.reader.read() == ""
    assert len(others) >= FEW_FILES // 2

    assert all(client.ask("check endless s") == "up" for client in others)
    assert searcher.cancel(search)[1] == "canceled finished 50"

    for client in others:
        client.socket.shutdown(socket.SHUT_WR)
        assert client.reader.read() == ""
    assert Client().ask("check endless s") == "up"


run_checks(globals())
