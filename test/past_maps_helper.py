"""What test/past_maps.py and slow/campus.py share. It isn't a script itself.

Searches a campus's past map by its nodes and addresses in every way, alike and mixed. Each search
has to find what a plain reading of it does, in a second if it has two terms, and in three with 25."""
import collections, itertools, random, time
from ipaddress import ip_address
from harness import every, search

# A node has no port.
End = collections.namedtuple("End", "device status addresses port")

# Each is given a switch's number. They're for both lists, and then for /links alone.
TERMS = [
    lambda n: (f'address.ip = "10.0.0.{n}"', lambda end: f"10.0.0.{n}" in end.addresses),
    lambda n: (f'not address.ip = "10.0.0.{n}"', lambda end: f"10.0.0.{n}" not in end.addresses),
    lambda n: (f'address.ip != "10.0.0.{n}"', lambda end: any(ip != f"10.0.0.{n}" for ip in end.addresses)),
    lambda n: (f'address.any(ip >= "10.0.0.{n}" and ip < "10.0.1.0")',
               lambda end: any(ip_address(f"10.0.0.{n}") <= ip_address(ip) < ip_address("10.0.1.0")
                               for ip in end.addresses)),
    lambda n: (f'(address.ip = "10.0.0.{n}" and device = "switch{n}")', lambda end: end.device == f"switch{n}"),
]
LINK_TERMS = [
    lambda n: (f'node.any(status = "silent" or device = "switch{n}")',
               lambda end: end.status == "silent" or end.device == f"switch{n}"),
    lambda n: (f'address.any(ip = "10.0.0.{n}" and ^port = "Gi0/{n % 30}")',
               lambda end: f"10.0.0.{n}" in end.addresses and end.port == f"Gi0/{n % 30}"),
]


def search_within(seconds, path, text, as_of):
    """Other scripts run beside this one, so the quickest of three tries counts."""
    for _ in range(3):
        start = time.monotonic()
        found = search(path, text, as_of=as_of)["items"]
        took = time.monotonic() - start
        if took < seconds:
            return found
    raise AssertionError(f"{took:.1f} s for {path} {text[:100]}")


def check_searches(as_of):
    nodes = {node["device"]: node for node in every("/nodes", as_of=as_of)}
    ends_of_nodes = [(node, [End(**node, port=None)]) for node in nodes.values()]
    ends_of_links = [(link, [End(**nodes[link[f"{side}_device"]], port=link[f"{side}_port"]) for side in "ab"])
                     for link in every("/links", as_of=as_of)]

    draw = random.Random(1)
    for path, items, terms in [("/nodes", ends_of_nodes, TERMS), ("/links", ends_of_links, TERMS + LINK_TERMS)]:
        kinds = [[term] for term in terms] + [terms]
        joins = [(" or ", any), (" and ", all)]
        for choices, (word, joined), (size, seconds) in itertools.product(kinds, joins, [(2, 1), (25, 3)]):
            texts, tests = zip(*(draw.choice(choices)(n) for n in draw.sample(range(256), size)))
            passing = (item for item, ends in items if any(joined(test(end) for test in tests) for end in ends))
            text = word.join(texts)
            assert search_within(seconds, path, text, as_of) == list(itertools.islice(passing, 1000)), text
