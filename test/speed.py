#!/usr/bin/env python3
"""Checks that searches on the built server are as quick as README.md says."""
import collections
import itertools
import random

from harness import MAX_PIECES, Client, run_checks, server
from models import POOL, group, short_names, tiers


def pairs_within_threes(prefix, numbers):
    return [
        [f"{prefix}-{a}", f"{prefix}-{b}"]
        for a, b in itertools.combinations(numbers, 2)
        if a // 3 == b // 3
    ]


@server()
def check_three_racks():
    """As many hosts as fit are each on two of the racks, and the service needs them all."""
    client, hosts = Client(), short_names(MAX_PIECES - 4)
    client.upload("racks", [
        *[f"component rack-{rack}" for rack in range(3)],
        *[
            f"component {host} needs any of rack-{at % 3} rack-{(at + 1) % 3}"
            for at, host in enumerate(hosts)
        ],
        f"service s needs all of {' '.join(hosts)}",
    ])
    client.expect_search("racks s only rack-*", pairs_within_threes("rack", range(3)), seconds=2)


@server()
def check_tiers_on_three_racks():
    client, pairs = Client(), pairs_within_threes("rack", range(3))
    client.upload("m", tiers(3, "service"))
    for request in ["m s39", "m s39 only *"]:
        found = client.expect_search(request, pairs)
        client.expect_search(f"{request} count 2", found[:2], ["count_limit finished 1"])

    client.upload("m", tiers(3, "component"))
    for tier in range(40):
        pairs += pairs_within_threes(f"s{tier}", range(3))
        pairs += [[f"s{tier}-{a}", f"rack-{b}"] for a, b in itertools.permutations(range(3), 2)]
    assert len(pairs) == 363
    for request in ["m s39 size 2", "m s39 size 2 only *"]:
        found = client.expect_search(request, pairs, ["size_limit finished 2", "complete"])

    search = str(client.start_search("m s39 seconds 10"))
    assert [client.line(skipping="finished").split()[2:] for _ in pairs] == found
    last = client.line().split()
    assert last == ["ended", search, "complete"] or (last[0] == "finished" and int(last[2]) >= 2)
    client.socket.close()


@server()
def check_tiers_on_many_racks():
    client, pairs = Client(), pairs_within_threes("rack", range(15))
    client.upload("m", tiers(15, "service"))
    client.expect_search("m s39", pairs)

    client.upload("m", tiers(15, "component"))
    client.expect_search("m s39 only rack-*", pairs)
    client.expect_search("m s39 only rack-* count 15", pairs)
    client.expect_search("m s39 except s* broken rack-0", [["rack-1"], ["rack-2"], *pairs[3:]])
    client.expect_search(
        "m s39 broken rack-0,rack-3 only rack-* except rack-1,rack-4",
        [["rack-2"], ["rack-5"], *pairs_within_threes("rack", range(6, 15))],
    )

    for racks in [13, 16, 17]:
        client.upload("m", tiers(racks, "component"))
        client.expect_search("m s39 only rack-*", [
            [f"rack-{rack}", f"rack-{(rack + apart) % racks}"]
            for rack in range(racks)
            for apart in [1, 2]
        ])


@server()
def check_many_outages_with_few_answers():
    """Neither search could end by trying every outage."""
    client = Client()
    client.upload("pool", POOL)
    rack_pairs = [["rack-1", "rack-2"], ["rack-1", "rack-3"], ["rack-2", "rack-3"]]
    client.expect_search("pool web count 3", rack_pairs, ["count_limit finished 51"])

    lines = [f"service s needs all of {' '.join(f'shard-{shard}' for shard in range(20))}"]
    for shard in range(20):
        lines += group(f"shard-{shard}", 2, [f"host-{3 * shard + at}" for at in range(3)])
    client.upload("shards", lines)
    client.expect_search("shards s", pairs_within_threes("host", range(60)))


def drawn_tiers(draw, racks):
    """Returns pieces as (name, required, needs), each after its needs. Many paths lead to a rack."""
    pieces, services, width = [], [], draw.randint(3, 5)
    for tier in range((200 - len(racks)) // (width + 1)):
        copies = [f"copy-{tier}-{at}" for at in range(width)]
        for at, name in enumerate(copies):
            needs = [racks[(width * tier + at) % len(racks)], *services[-4:]]
            pieces.append((name, len(needs), needs))
        services.append(f"tier-{tier}")
        pieces.append((services[-1], width // 2 + 1, copies))
    return pieces


def drawn_mesh(draw, racks):
    """The same with no regular shape, so there are more and larger combinations."""
    pieces, names = [], [f"piece-{at}" for at in range(200 - len(racks))]
    for at, name in enumerate(names):
        recent = names[max(at - 12, 0):at]
        needs = draw.sample(recent, min(len(recent), draw.randint(3, 4)))
        pieces.append((name, 3, needs + draw.sample(racks, 5 - len(needs))))
    return pieces


def minimal_outages(pieces, outages):
    """Tries the outages on the last piece, all at once. Each is one bit of a large number."""
    down = collections.defaultdict(int)
    for bit, outage in enumerate(outages):
        for member in outage:
            down[member] |= 1 << bit
    for name, required, needs in pieces:
        lost = [-1] + [0] * (len(needs) - required + 1)  # where at least so many needs are down
        for need in needs:
            lost[1:] = [enough | fewer & down[need] for fewer, enough in zip(lost, lost[1:])]
        down[name] |= lost[-1]

    stops = {outage for bit, outage in enumerate(outages) if down[pieces[-1][0]] >> bit & 1}
    return [each for each in stops if not any(each - {member} in stops for member in each)]


@server()
def check_drawn_models_with_few_outages():
    """Each search is about as large as one can be that has to take at most ten seconds."""
    client, draw = Client(), random.Random(0)
    largest = [(15, 15), (16, 8), (22, 5), (31, 4), (62, 3), (190, 2)]
    for (component_count, size), shape in itertools.product(largest, [drawn_tiers, drawn_mesh]):
        racks = [f"rack-{rack}" for rack in range(draw.randint(12, 15))]
        pieces = shape(draw, racks)
        components = racks + draw.sample([name for name, *_ in pieces], component_count - len(racks))
        client.upload("m", [f"component {rack}" for rack in racks] + [
            f"{'component' if name in components else 'service'} {name} "
            f"needs {required} of {' '.join(needs)}"
            for name, required, needs in pieces
        ])
        outages = [
            frozenset(members)
            for count in range(size + 1)
            for members in itertools.combinations(components, count)
        ]
        assert len(outages) <= 40_000 and sum(len(needs) for *_, needs in pieces) <= 1_000

        request = f"m {pieces[-1][0]} size {size} {draw.choice(['', 'only *'])}"
        endings = ["complete"] + [f"size_limit finished {size}"] * (size < component_count)
        client.expect_search(request, minimal_outages(pieces, outages), endings)


run_checks(globals())
