#!/usr/bin/env python3
"""Checks that the built server gets on with small searches beside costly ones."""
import random
import socket
import time

from harness import MAX_SEARCHES, Client, run_checks, server
from models import POOL, POOL_HOSTS, group, short_names

TWO_CORES = {"STET_CORES": "2"}  # Searches then share one thread, on any machine.


@server()
def check_racks_beside_endless_hosts():
    client = Client()
    client.upload("pool", POOL)
    client.start_search("pool web except rack-*")
    lines = []

    def read_until(start):
        while not (line := client.line(skipping="finished")).startswith(start):
            lines.append(line)
        return line

    read_until("found 1 ")
    client.send("search pool web only rack-* seconds 5")
    assert read_until("ended") == "ended 2 complete"
    client.send("cancel 1")
    assert read_until("ended") == "ended 1 canceled finished 150"

    assert sorted(line for line in lines if not line.startswith("found 1 ")) == [
        "canceling 1",
        "found 2 rack-1 rack-2",
        "found 2 rack-1 rack-3",
        "found 2 rack-2 rack-3",
        "started 2",
    ]
    found = [line.split()[2:] for line in lines if line.startswith("found 1 ")]
    assert all(len(members) == len(set(members) & set(POOL_HOSTS)) == 151 for members in found)


def expect_small_searches_beside(lines):
    """For a few seconds, another client runs all the searches that it may of a model."""
    hog, client = Client(), Client()
    hog.upload("heavy", lines)
    client.upload("small", ["component s"])
    for _ in range(MAX_SEARCHES):
        hog.start_search("heavy s")

    start = time.monotonic()
    while time.monotonic() - start < 3:
        client.expect_search("small s", [["s"]], seconds=2)
    hog.socket.shutdown(socket.SHUT_WR)
    hog.reader.read()


@server(settings=TWO_CORES)
def check_search_beside_costly_repairs():
    """Once the first pool is down, each step tries 500 repairs that bring back 1,000 pieces."""
    names = short_names(1000)
    expect_small_searches_beside([
        *group("link-0", "any", names[:500]),
        *[f"service link-{at + 1} needs link-{at}" for at in range(1000)],
        *group("standby", "any", names[500:]),
        "service s needs any of link-1000 standby",
    ])


@server(settings=TWO_CORES)
def check_search_beside_drawn_models():
    """The service has a standby pool, and layers of a drawn shape on top of another pool."""
    for seed in range(6):
        draw = random.Random(seed)
        size, width = draw.randint(300, 600), [1, 4, 1000][seed % 3]
        names = short_names(2 * size)
        lines, below = group("pool", "any", names[:size]), ["pool"]
        for layer in range(draw.randint(1000, 2000) // width):
            above = [f"piece-{layer}-{at}" for at in range(width)]
            for name in above:
                needs = draw.sample(below, draw.randint(1, min(len(below), 4)))
                lines.append(f"service {name} needs all of {' '.join(needs)}")
            below = above

        expect_small_searches_beside([
            *lines,
            *group("standby", "any", names[size:]),
            f"service s needs any of {draw.choice(below)} standby",
        ])


run_checks(globals())
