#!/usr/bin/env python3
"""Checks the built server for what a simulation can't show: real sockets, time and size."""
import collections
import contextlib
import itertools
import os
import random
import resource
import socket
import string
import subprocess
import sys
import tempfile
import time
from concurrent.futures import ThreadPoolExecutor

PORT = int(os.environ["PORT"])
MAX_PIECES = 10_000
MAX_UPLOAD_BYTES = 1 << 20
MAX_SEARCHES = 8
MAX_MODELS = 1_000
MAX_PATTERNS = 100
FEW_FILES = 128  # The server takes only as many clients as its file descriptors allow.
TWO_CORES = {"STET_CORES": "2"}  # Searches then share one thread, on any machine.


@contextlib.contextmanager
def server(data=None, settings={}, max_files=None):
    """Runs a server, which has to stop cleanly. It has no models, unless it's given a folder."""
    def limit_files():
        if max_files:
            resource.setrlimit(resource.RLIMIT_NOFILE, (max_files, max_files))

    with tempfile.TemporaryDirectory(dir=".") as empty, subprocess.Popen(
        [os.environ["PROGRAM"], "--port", str(PORT), "--data", data or empty],
        stdout=subprocess.PIPE,
        preexec_fn=limit_files,
        env=os.environ | settings,
    ) as process:
        try:
            assert process.stdout.readline().startswith(b"listening")
            yield
            process.terminate()
            assert process.wait(10) == 0
        finally:
            process.kill()


def run_checks(definitions):
    """Runs the checks that the command line names, or else all of a script's `check_` functions."""
    for name in sys.argv[1:] or [name for name in definitions if name.startswith("check_")]:
        start = time.monotonic()
        definitions[name]()
        print(f"{name}: {time.monotonic() - start:.1f} s", flush=True)


class Client:
    def __init__(self):
        self.socket = socket.create_connection(("127.0.0.1", PORT), timeout=120)
        self.reader = self.socket.makefile("r", encoding="utf-8")
        self.search_count = 0

    def send(self, request):
        self.socket.sendall(f"{request}\n".encode())

    def line(self, skipping=()):
        for line in self.reader:
            if not line.startswith(skipping):
                return line.rstrip("\n")
        raise EOFError("the server closed the connection")

    def ask(self, request):
        self.send(request)
        return self.line(skipping=("found", "finished"))

    def upload(self, name, lines):
        reply = self.ask("\n".join([f"upload {name}", *lines, "end"]))
        assert reply == f"saved {len(lines)}", reply

    def start_search(self, request):
        """Returns the search's id."""
        self.search_count += 1
        reply = self.ask(f"search {request}")
        assert reply == f"started {self.search_count}", reply
        return self.search_count

    def read_to_end(self, search):
        """Returns the combinations that arrive until a search ends, and how it ends."""
        found = []
        while (line := self.line(skipping="finished")).startswith("found"):
            found.append(line.split()[2:])
        assert line.startswith(f"ended {search} "), line
        return found, line.removeprefix(f"ended {search} ")

    def search(self, request):
        return self.read_to_end(self.start_search(request))

    def cancel(self, search):
        assert self.ask(f"cancel {search}") == f"canceling {search}"
        return self.read_to_end(search)

    def expect_search(self, request, combinations, endings=("complete",), seconds=10):
        """The search has so long to send just these combinations. Returns them in its order."""
        found, ending = self.search(f"{request} seconds {seconds}")
        assert ending in endings, (request, ending)
        assert sorted(found) == sorted(sorted(members) for members in combinations), request
        assert found == sorted(found, key=len), request
        return found


def short_names(count):
    triples = itertools.product(string.ascii_uppercase, repeat=3)
    return ["".join(letters) for letters in itertools.islice(triples, count)]


def group(name, amount, members):
    return [f"component {member}" for member in members] + [
        f"service {name} needs {amount} of {' '.join(members)}"
    ]


# Any 51 of these hosts stop the service, so a search never runs out of combinations.
ENDLESS = group("s", 50, short_names(100))

# The service needs every one of as many components as fit.
WIDE = group("s", "all", short_names(MAX_PIECES - 1))


@server()
def check_time_limit():
    client = Client()
    client.upload("endless", ENDLESS)
    start = time.monotonic()
    found, ending = client.search("endless s seconds 1")
    assert 1 <= time.monotonic() - start < 5
    assert ending == "timed_out finished 50", ending
    assert {len(members) for members in found} == {51}


@server()
def check_half_close():
    Client().upload("endless", ENDLESS)

    # After the longer pause, the server is waiting to write.
    for pause in [0, 2]:
        client = Client()
        search = client.start_search("endless s")
        assert client.line() == f"finished {search} 50"
        time.sleep(pause)
        client.socket.shutdown(socket.SHUT_WR)
        time.sleep(0.1)
        found, ending = client.read_to_end(search)
        assert ending == "closing finished 50"
        assert all(len(members) == 51 for members in found)


def slowest_answer_during_searches(_):
    client = Client()
    searches = [client.start_search("endless s seconds 600") for _ in range(MAX_SEARCHES)]
    assert client.ask("search endless s") == "error too_many_searches"

    slowest = 0
    for _ in range(20):
        start = time.monotonic()
        assert client.ask("check endless s AAA") == "up"
        slowest = max(slowest, time.monotonic() - start)

    heard_from = set()
    while len(heard_from) < MAX_SEARCHES:
        heard_from.add(client.line(skipping="finished").split()[1])

    for search in searches:
        assert client.cancel(search)[1] == "canceled finished 50"
    return slowest


@server()
def check_questions_during_many_searches():
    Client().upload("endless", ENDLESS)
    with ThreadPoolExecutor(8) as pool:
        slowest = max(pool.map(slowest_answer_during_searches, range(8)))
    print(f"the slowest answer took {slowest * 1000:.0f} ms")
    assert slowest < 2


@server()
def check_widest_model():
    client = Client()
    client.upload("wide", WIDE)
    client.expect_search("wide s", [[name] for name in short_names(MAX_PIECES - 1)], seconds=60)


@server()
def check_counts():
    """A count cuts an endless search and the widest one, unless the time runs out first."""
    client = Client()
    client.upload("endless", ENDLESS)
    client.upload("wide", WIDE)
    for model, count, finished in [("endless", 10_000, 50), ("wide", 500, 0)]:
        found, ending = client.search(f"{model} s count {count}")
        assert len(found) == count, len(found)
        assert ending == f"count_limit finished {finished}", ending

    assert client.search("endless s count 1000000000 seconds 1")[1] == "timed_out finished 50"


@server()
def check_interruptions_after_count():
    """A search has sent its count, and is many seconds from finding that there's another."""
    client, copies = Client(), short_names(MAX_PIECES - 2)
    client.upload("distant", [*group("pool", "any", copies), "component s needs pool"])
    found, ending = client.search("distant s count 1 seconds 1")
    assert found == [["s"]] and ending.startswith("timed_out finished "), ending

    search = client.start_search("distant s count 1")
    assert client.line() == f"found {search} s"
    found, ending = client.cancel(search)
    assert found == [] and ending.startswith("canceled finished "), ending


def densest():
    """Returns a model's lines, its service, and the copies that all have to break to stop it."""
    names = short_names(MAX_PIECES - 1)
    copies, chain = names[:5000], ["base", *names[5000:]]
    lines = group("base", "any", copies)
    for at in range(1, len(chain)):
        lines.append(f"service {chain[at]} needs all of {' '.join(chain[max(at - 41, 0):at])}")
    assert 0.98 * MAX_UPLOAD_BYTES < sum(len(line) + 1 for line in lines) <= MAX_UPLOAD_BYTES
    return lines, chain[-1], copies


@server()
def check_densest_model():
    """Each of thousands of repairs brings back thousands of pieces, which is the most work."""
    client, (lines, service, copies) = Client(), densest()
    client.upload("endless", ENDLESS)

    # The upload is written whole, while the lines of a search pile up unread.
    search = client.start_search("endless s")
    assert client.line() == f"finished {search} 50"
    client.upload("dense", lines)
    assert client.cancel(search)[1] == "canceled finished 50"

    assert client.ask(f"check dense {service} {' '.join(copies)}") == f"down {' '.join(copies)}"
    found, ending = client.search(f"dense {service} seconds 1")
    assert found == [] and int(ending.removeprefix("timed_out finished ")) < len(copies)


@server()
def check_narrowed_densest_model():
    """A client runs all the searches that it may, and each has its own remains of the model."""
    client, (lines, service, copies) = Client(), densest()
    client.upload("dense", lines)
    question = f"dense {service} broken"
    assert client.ask(f"search {question} {','.join(copies)}") == "error already_down"
    client.expect_search(f"{question} {','.join(copies[3:])}", [copies[:3]])

    searches = [client.start_search(f"{question} {copy}") for copy in copies[:MAX_SEARCHES]]
    time.sleep(1)
    for search in searches:
        assert client.cancel(search)[1].startswith("canceled ")


@server()
def check_longest_lists():
    """A request is filled with names, and a slip is found in the very last one."""
    client = Client()
    client.upload("pair", group("s", "any", ["a", "b"]))
    count = (MAX_UPLOAD_BYTES - 40) // 2
    assert client.ask(f"check pair s {'a ' * count}b") == "down a b"
    assert client.ask(f"check pair s {'a ' * count}c") == "error no_such_piece c"
    assert client.ask(f"search pair s except {'a,' * count}c") == "error no_such_piece c"
    client.expect_search(f"pair s broken {'a,' * count}a", [["b"]])


@server()
def check_questions_during_matching():
    """The most patterns, with the most stars, are tried on the most names of the longest size."""
    names = [name.rjust(64, "a") for name in short_names(MAX_PIECES)]
    patterns = ["*a" * 29 + f"a*{name[-3:]}*" for name in names[:MAX_PATTERNS]]
    matcher, client = Client(), Client()
    matcher.upload("long-names", [f"component {name}" for name in names])
    client.upload("small", ["component s"])

    def match():
        target = f"long-names {names[0]}"
        assert matcher.ask(f"check {target} {' '.join(patterns)}") == f"down {names[0]}"
        matcher.expect_search(f"{target} only {','.join(patterns)}", [names[:1]])

    def slowest_answer_as_share_of_matching():
        with ThreadPoolExecutor(1) as pool:
            began, matching, slowest = time.monotonic(), pool.submit(match), 0
            while not matching.done():
                start = time.monotonic()
                assert client.ask("check small s") == "up"
                slowest = max(slowest, time.monotonic() - start)
        matching.result()
        return slowest / (time.monotonic() - began)

    # If either request held up other clients, an answer would take nearly half the time, every time.
    assert min(slowest_answer_as_share_of_matching() for _ in range(5)) < 0.25


@server()
def check_three_racks():
    """As many hosts as fit are each on two of the racks, and the service needs them all."""
    client, hosts = Client(), short_names(MAX_PIECES - 4)
    client.upload("racks", [
        *[f"component rack-{rack}" for rack in range(3)],
        *[
            f"component {host} needs any of rack-{at % 3} rack-{(at + 1) % 3}"
            for at, host in enumerate(hosts)
        ],
        f"service s needs all of {' '.join(hosts)}",
    ])
    client.expect_search("racks s only rack-*", pairs_within_threes("rack", range(3)), seconds=2)


# Each of three racks holds a hundred hosts, and the service needs half of them all.
POOL_HOSTS = [f"host-{number}" for number in range(1, 301)]
POOL = [
    *[f"component rack-{rack}" for rack in [1, 2, 3]],
    *[f"component {host} needs rack-{at // 100 + 1}" for at, host in enumerate(POOL_HOSTS)],
    f"service web needs 150 of {' '.join(POOL_HOSTS)}",
]


@server()
def check_racks_beside_endless_hosts():
    client = Client()
    client.upload("pool", POOL)
    client.start_search("pool web except rack-*")
    lines = []

    def read_until(start):
        while not (line := client.line(skipping="finished")).startswith(start):
            lines.append(line)
        return line

    read_until("found 1 ")
    client.send("search pool web only rack-* seconds 5")
    assert read_until("ended") == "ended 2 complete"
    client.send("cancel 1")
    assert read_until("ended") == "ended 1 canceled finished 150"

    assert sorted(line for line in lines if not line.startswith("found 1 ")) == [
        "canceling 1",
        "found 2 rack-1 rack-2",
        "found 2 rack-1 rack-3",
        "found 2 rack-2 rack-3",
        "started 2",
    ]
    found = [line.split()[2:] for line in lines if line.startswith("found 1 ")]
    assert all(len(members) == len(set(members) & set(POOL_HOSTS)) == 151 for members in found)


def tiers(racks, kind):
    """Each service needs two of its copies, and a copy needs its rack and three services before."""
    lines = [f"component rack-{rack}" for rack in range(racks)]
    for tier in range(40):
        before = [f"s{earlier}" for earlier in range(max(tier - 3, 0), tier)]
        for at in range(3):
            needs = " ".join([f"rack-{(3 * tier + at) % racks}", *before])
            lines.append(f"{kind} s{tier}-{at} needs all of {needs}")
        lines.append(f"service s{tier} needs 2 of s{tier}-0 s{tier}-1 s{tier}-2")
    return lines


def pairs_within_threes(prefix, numbers):
    return [
        [f"{prefix}-{a}", f"{prefix}-{b}"]
        for a, b in itertools.combinations(numbers, 2)
        if a // 3 == b // 3
    ]


@server()
def check_tiers_on_three_racks():
    client, pairs = Client(), pairs_within_threes("rack", range(3))
    client.upload("m", tiers(3, "service"))
    for request in ["m s39", "m s39 only *"]:
        found = client.expect_search(request, pairs)
        client.expect_search(f"{request} count 2", found[:2], ["count_limit finished 1"])

    client.upload("m", tiers(3, "component"))
    for tier in range(40):
        pairs += pairs_within_threes(f"s{tier}", range(3))
        pairs += [[f"s{tier}-{a}", f"rack-{b}"] for a, b in itertools.permutations(range(3), 2)]
    assert len(pairs) == 363
    for request in ["m s39 size 2", "m s39 size 2 only *"]:
        found = client.expect_search(request, pairs, ["size_limit finished 2", "complete"])

    search = str(client.start_search("m s39 seconds 10"))
    assert [client.line(skipping="finished").split()[2:] for _ in pairs] == found
    last = client.line().split()
    assert last == ["ended", search, "complete"] or (last[0] == "finished" and int(last[2]) >= 2)
    client.socket.close()


@server()
def check_counts_of_tiers():
    """A count gives the first of the search's pairs, in the same order."""
    Client().upload("m", tiers(3, "component"))
    request = "m s39 size 2"
    pairs, _ = Client().search(request)
    assert len(pairs) == 363 and all(len(members) == 2 for members in pairs)
    for count in [100, 362]:
        outcome = Client().search(f"{request} count {count}")
        assert outcome == (pairs[:count], "count_limit finished 1"), count

    def all_lines(request):
        client = Client()
        client.start_search(request)
        lines = [client.line()]
        while not lines[-1].startswith("ended"):
            lines.append(client.line())
        return lines

    assert all_lines(f"{request} count 363") == all_lines(request)


@server()
def check_tiers_on_many_racks():
    client, pairs = Client(), pairs_within_threes("rack", range(15))
    client.upload("m", tiers(15, "service"))
    client.expect_search("m s39", pairs)

    client.upload("m", tiers(15, "component"))
    client.expect_search("m s39 only rack-*", pairs)
    client.expect_search("m s39 only rack-* count 15", pairs)
    client.expect_search("m s39 except s* broken rack-0", [["rack-1"], ["rack-2"], *pairs[3:]])
    client.expect_search(
        "m s39 broken rack-0,rack-3 only rack-* except rack-1,rack-4",
        [["rack-2"], ["rack-5"], *pairs_within_threes("rack", range(6, 15))],
    )

    for racks in [13, 16, 17]:
        client.upload("m", tiers(racks, "component"))
        client.expect_search("m s39 only rack-*", [
            [f"rack-{rack}", f"rack-{(rack + apart) % racks}"]
            for rack in range(racks)
            for apart in [1, 2]
        ])


@server()
def check_many_outages_with_few_answers():
    """Neither search could end by trying every outage."""
    client = Client()
    client.upload("pool", POOL)
    rack_pairs = [["rack-1", "rack-2"], ["rack-1", "rack-3"], ["rack-2", "rack-3"]]
    client.expect_search("pool web count 3", rack_pairs, ["count_limit finished 51"])

    lines = [f"service s needs all of {' '.join(f'shard-{shard}' for shard in range(20))}"]
    for shard in range(20):
        lines += group(f"shard-{shard}", 2, [f"host-{3 * shard + at}" for at in range(3)])
    client.upload("shards", lines)
    client.expect_search("shards s", pairs_within_threes("host", range(60)))


def drawn_tiers(draw, racks):
    """Returns pieces as (name, required, needs), each after its needs. Many paths lead to a rack."""
    pieces, services, width = [], [], draw.randint(3, 5)
    for tier in range((200 - len(racks)) // (width + 1)):
        copies = [f"copy-{tier}-{at}" for at in range(width)]
        for at, name in enumerate(copies):
            needs = [racks[(width * tier + at) % len(racks)], *services[-4:]]
            pieces.append((name, len(needs), needs))
        services.append(f"tier-{tier}")
        pieces.append((services[-1], width // 2 + 1, copies))
    return pieces


def drawn_mesh(draw, racks):
    """The same with no regular shape, so there are more and larger combinations."""
    pieces, names = [], [f"piece-{at}" for at in range(200 - len(racks))]
    for at, name in enumerate(names):
        recent = names[max(at - 12, 0):at]
        needs = draw.sample(recent, min(len(recent), draw.randint(3, 4)))
        pieces.append((name, 3, needs + draw.sample(racks, 5 - len(needs))))
    return pieces


def minimal_outages(pieces, outages):
    """Tries the outages on the last piece, all at once. Each is one bit of a large number."""
    down = collections.defaultdict(int)
    for bit, outage in enumerate(outages):
        for member in outage:
            down[member] |= 1 << bit
    for name, required, needs in pieces:
        lost = [-1] + [0] * (len(needs) - required + 1)  # where at least so many needs are down
        for need in needs:
            lost[1:] = [enough | fewer & down[need] for fewer, enough in zip(lost, lost[1:])]
        down[name] |= lost[-1]

    stops = {outage for bit, outage in enumerate(outages) if down[pieces[-1][0]] >> bit & 1}
    return [each for each in stops if not any(each - {member} in stops for member in each)]


@server()
def check_drawn_models_with_few_outages():
    """Each search is about as large as one can be that has to take at most ten seconds."""
    client, draw = Client(), random.Random(0)
    largest = [(15, 15), (16, 8), (22, 5), (31, 4), (62, 3), (190, 2)]
    for (component_count, size), shape in itertools.product(largest, [drawn_tiers, drawn_mesh]):
        racks = [f"rack-{rack}" for rack in range(draw.randint(12, 15))]
        pieces = shape(draw, racks)
        components = racks + draw.sample([name for name, *_ in pieces], component_count - len(racks))
        client.upload("m", [f"component {rack}" for rack in racks] + [
            f"{'component' if name in components else 'service'} {name} "
            f"needs {required} of {' '.join(needs)}"
            for name, required, needs in pieces
        ])
        outages = [
            frozenset(members)
            for count in range(size + 1)
            for members in itertools.combinations(components, count)
        ]
        assert len(outages) <= 40_000 and sum(len(needs) for *_, needs in pieces) <= 1_000

        request = f"m {pieces[-1][0]} size {size} {draw.choice(['', 'only *'])}"
        endings = ["complete"] + [f"size_limit finished {size}"] * (size < component_count)
        client.expect_search(request, minimal_outages(pieces, outages), endings)


@server()
def check_longest_comment():
    """It's shown whole, and a mistake is found in the very last character of an upload."""
    client, head = Client(), "component s #"
    line = head + "\u00e9" * ((MAX_UPLOAD_BYTES - len(head) - 1) // 2)
    assert len(line.encode()) + 1 == MAX_UPLOAD_BYTES
    client.upload("long", [line])
    for bad_line, reason in [
        (line[:-1] + "\u0085", "it has a control character"),
        ("component s#".rjust(MAX_UPLOAD_BYTES - 1), "a comment needs a space before its #"),
    ]:
        assert client.ask(f"upload long\n{bad_line}\nend") == f"error bad_model line 1: {reason}"
    assert client.ask("show long") == "ok 1"
    assert client.line() == line
    assert client.ask("check long s s") == "down s"


def check_most_models():
    """A full catalog takes no new name, and is all there after a restart with few files."""
    with tempfile.TemporaryDirectory(dir=".") as data:
        with server(data):
            client, (lines, service, _) = Client(), densest()
            client.upload("dense", lines)
            for number in range(1, MAX_MODELS):
                client.upload(f"model-{number}", ["component s"])
            assert client.ask("upload extra\ncomponent s\nend") == "error too_many_models"
            client.upload("model-1", ["component replaced"])

        with server(data, max_files=FEW_FILES):
            client = Client()
            assert client.ask(f"check dense {service}") == "up"
            assert client.ask("check model-1 replaced") == "up"
            assert client.ask("models") == f"ok {MAX_MODELS}"


@server(max_files=FEW_FILES)
def check_full_server():
    """A newcomer is turned away, those who are connected carry on, and a place can be used again."""
    searcher = Client()
    searcher.upload("endless", ENDLESS)
    search = searcher.start_search("endless s")
    others = []
    while (reply := (newcomer := Client()).ask("check endless s")) == "up":
        others.append(newcomer)
    assert reply == "bye full", reply
    assert newcomer.reader.read() == ""
    assert len(others) >= FEW_FILES // 2

    assert all(client.ask("check endless s") == "up" for client in others)
    assert searcher.cancel(search)[1] == "canceled finished 50"

    for client in others:
        client.socket.shutdown(socket.SHUT_WR)
        assert client.reader.read() == ""
    assert Client().ask("check endless s") == "up"


def expect_small_searches_beside(lines):
    """For a few seconds, another client runs all the searches that it may of a model."""
    hog, client = Client(), Client()
    hog.upload("heavy", lines)
    client.upload("small", ["component s"])
    for _ in range(MAX_SEARCHES):
        hog.start_search("heavy s")

    start = time.monotonic()
    while time.monotonic() - start < 3:
        client.expect_search("small s", [["s"]], seconds=2)
    hog.socket.shutdown(socket.SHUT_WR)
    hog.reader.read()


@server(settings=TWO_CORES)
def check_search_beside_costly_repairs():
    """Once the first pool is down, each step tries 500 repairs that bring back 1,000 pieces."""
    names = short_names(1000)
    expect_small_searches_beside([
        *group("link-0", "any", names[:500]),
        *[f"service link-{at + 1} needs link-{at}" for at in range(1000)],
        *group("standby", "any", names[500:]),
        "service s needs any of link-1000 standby",
    ])


@server(settings=TWO_CORES)
def check_search_beside_drawn_models():
    """The service has a standby pool, and layers of a drawn shape on top of another pool."""
    for seed in range(6):
        draw = random.Random(seed)
        size, width = draw.randint(300, 600), [1, 4, 1000][seed % 3]
        names = short_names(2 * size)
        lines, below = group("pool", "any", names[:size]), ["pool"]
        for layer in range(draw.randint(1000, 2000) // width):
            above = [f"piece-{layer}-{at}" for at in range(width)]
            for name in above:
                needs = draw.sample(below, draw.randint(1, min(len(below), 4)))
                lines.append(f"service {name} needs all of {' '.join(needs)}")
            below = above

        expect_small_searches_beside([
            *lines,
            *group("standby", "any", names[size:]),
            f"service s needs any of {draw.choice(below)} standby",
        ])


run_checks(globals())
