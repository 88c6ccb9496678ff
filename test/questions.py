#!/usr/bin/env python3
"""Checks that the built server answers quick questions while it's busy."""
import time
from concurrent.futures import ThreadPoolExecutor

from harness import MAX_PATTERNS, MAX_PIECES, MAX_SEARCHES, Client, run_checks, server
from models import ENDLESS, short_names


def slowest_answer_during_searches(_):
    client = Client()
    searches = [client.start_search("endless s seconds 600") for _ in range(MAX_SEARCHES)]
    assert client.ask("search endless s") == "error too_many_searches"

    slowest = 0
    for _ in range(20):
        start = time.monotonic()
        assert client.ask("check endless s AAA") == "up"
        slowest = max(slowest, time.monotonic() - start)

    heard_from = set()
    while len(heard_from) < MAX_SEARCHES:
        heard_from.add(client.line(skipping="finished").split()[1])

    for search in searches:
        assert client.cancel(search)[1] == "canceled finished 50"
    return slowest


@server()
def check_questions_during_many_searches():
    Client().upload("endless", ENDLESS)
    with ThreadPoolExecutor(8) as pool:
        slowest = max(pool.map(slowest_answer_during_searches, range(8)))
    print(f"the slowest answer took {slowest * 1000:.0f} ms")
    assert slowest < 2


@server()
def check_questions_during_matching():
    """The most patterns, with the most stars, are tried on the most names of the longest size."""
    names = [name.rjust(64, "a") for name in short_names(MAX_PIECES)]
    patterns = ["*a" * 29 + f"a*{name[-3:]}*" for name in names[:MAX_PATTERNS]]
    matcher, client = Client(), Client()
    matcher.upload("long-names", [f"component {name}" for name in names])
    client.upload("small", ["component s"])

    def match():
        target = f"long-names {names[0]}"
        assert matcher.ask(f"check {target} {' '.join(patterns)}") == f"down {names[0]}"
        matcher.expect_search(f"{target} only {','.join(patterns)}", [names[:1]])

    def slowest_answer_as_share_of_matching():
        with ThreadPoolExecutor(1) as pool:
            began, matching, slowest = time.monotonic(), pool.submit(match), 0
            while not matching.done():
                start = time.monotonic()
                assert client.ask("check small s") == "up"
                slowest = max(slowest, time.monotonic() - start)
        matching.result()
        return slowest / (time.monotonic() - began)

    # If either request held up other clients, an answer would take nearly half the time, every time.
    assert min(slowest_answer_as_share_of_matching() for _ in range(5)) < 0.25


run_checks(globals())
