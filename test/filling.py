"""Fills the running server's catalog or its memory, by publishing libraries as new authors."""
import itertools
import json
import string

from serving import V1, Client

numbers = itertools.count()


def calls(count, name="a"):
    """One function, which calls itself that many times."""
    return {name: [name] * count}


def calls_that_grow(count):
    """These take more memory after a restart."""
    return calls(count, "f" * 16)


def idle_functions():
    """These take the most memory for their weight: short names, in a map that has just doubled."""
    names = map("".join, itertools.product(string.ascii_letters + string.digits + "_-+", repeat=2))
    return {name: [] for name in itertools.islice(names, 4_097)}


def publish_until_refused(libraries):
    """Publishes copies of each library in turn. Returns how many were taken, and each one's refusal."""
    count, refusals = 0, []
    author = Client(f"author{next(numbers)}")
    for functions in libraries:
        while True:
            library = {"name": f"filler{next(numbers)}", **V1, "functions": functions}
            status, reply = author.send("POST", "/libraries", library)
            if status == 201:
                count += 1
            elif (code := json.loads(reply)["error"]) == "over_quota":
                author = Client(f"author{next(numbers)}")
            else:
                refusals.append((status, code))
                break
    return count, refusals


def fill_catalog(libraries):
    _, refusals = publish_until_refused(libraries)
    assert refusals == [(409, "catalog_full")] * len(libraries), refusals


# A library that only just misses gets 503 before the store sees it, so smaller ones follow.
EVER_SMALLER = [calls_that_grow(count) for count in [5_000, 100, 0, 0]]


def fill_memory(libraries=EVER_SMALLER):
    """Returns how many libraries fit. With 1 GiB, the server needs a CATALOG_MIB that they can't reach."""
    count, refusals = publish_until_refused(libraries)
    assert refusals[-1] == (507, "memory"), refusals
    return count
