"""The models that several scripts use. A model is a list of its lines."""
import itertools
import string

from harness import MAX_PIECES


def short_names(count):
    triples = itertools.product(string.ascii_uppercase, repeat=3)
    return ["".join(letters) for letters in itertools.islice(triples, count)]


def group(name, amount, members):
    return [f"component {member}" for member in members] + [
        f"service {name} needs {amount} of {' '.join(members)}"
    ]


# Any 51 of these hosts stop the service, so a search never runs out of combinations.
ENDLESS = group("s", 50, short_names(100))


# The service needs every one of as many components as fit.
WIDE = group("s", "all", short_names(MAX_PIECES - 1))


# Each of three racks holds a hundred hosts, and the service needs half of them all.
POOL_HOSTS = [f"host-{number}" for number in range(1, 301)]
POOL = [
    *[f"component rack-{rack}" for rack in [1, 2, 3]],
    *[f"component {host} needs rack-{at // 100 + 1}" for at, host in enumerate(POOL_HOSTS)],
    f"service web needs 150 of {' '.join(POOL_HOSTS)}",
]


def tiers(racks, kind):
    """Each service needs two of its copies, and a copy needs its rack and three services before."""
    lines = [f"component rack-{rack}" for rack in range(racks)]
    for tier in range(40):
        before = [f"s{earlier}" for earlier in range(max(tier - 3, 0), tier)]
        for at in range(3):
            needs = " ".join([f"rack-{(3 * tier + at) % racks}", *before])
            lines.append(f"{kind} s{tier}-{at} needs all of {needs}")
        lines.append(f"service s{tier} needs 2 of s{tier}-0 s{tier}-1 s{tier}-2")
    return lines
