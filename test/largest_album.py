#!/usr/bin/env python3
"""Has a class swap the largest album on the built server, which starts with no data.

Every swap is compared with one that's worked out here, and every album is read back after a crash.
"""
import random

from built_server import STICKERS, Collector, set_up_album, slowest, with_server

COLLECTORS = 30


def swap(album_id, proposer, partner, group):
    spares = {n: sum(max(0, someone.copies[n] - 1) for someone in group) for n in STICKERS}
    rarest_first = sorted(STICKERS, key=spares.get)
    pairs = list(zip(
        (n for n in rarest_first if proposer.copies[n] > 1 and partner.copies[n] == 0),
        (n for n in rarest_first if partner.copies[n] > 1 and proposer.copies[n] == 0),
    ))
    terms = {"gives": sorted(given for given, _ in pairs), "gets": sorted(got for _, got in pairs)}

    [listed] = [p for p in proposer.call("partners/list", album_id=album_id) if p["name"] == partner.name]
    assert listed["size"] == len(pairs) > 0
    between = dict(album_id=album_id, partner_id=listed["id"])
    assert proposer.call("partners/best_swap", **between)["terms"] == terms
    swap_id = proposer.call("swaps/propose", seen=terms, message="", **between)
    partner.call("swaps/accept", album_id=album_id, id=swap_id)

    for given, got in pairs:
        proposer.copies[given] -= 1
        partner.copies[got] -= 1
        proposer.copies[got] = partner.copies[given] = 1


def all_propose_to_the_first(album_id, group):
    standings = group[0].call("board/standings", album_id=album_id)
    between = dict(album_id=album_id, partner_id=next(row["id"] for row in standings if row["is_you"]))
    for proposer in group[2:]:  # The second has already swapped all that they can with the first.
        terms = proposer.call("partners/best_swap", **between)["terms"]
        proposer.call("swaps/propose", seen=terms, message="", **between)


def collect_and_swap():
    group = [
        Collector(f"collector{i}", {n: random.choice([0, 0, 1, 1, 2, 3, 99]) for n in STICKERS})
        for i in range(COLLECTORS)
    ]
    album_id = set_up_album(group)
    for proposer, partner in zip(group, group[1:]):
        swap(album_id, proposer, partner, group)
    all_propose_to_the_first(album_id, group)
    return album_id, group


def read_back(album_id, group):
    for collector in group:
        slots = collector.call("collecting/slots", album_id=album_id)
        assert {slot["sticker"]: slot["copies"] for slot in slots} == collector.copies
    assert len(group[0].call("offers/open", album_id=album_id)) == COLLECTORS - 2
    wanted = {row["sticker"] for row in group[0].call("board/wanted", album_id=album_id)}
    assert wanted == {n for n in STICKERS if any(someone.copies[n] == 0 for someone in group)}


def longest_recounts(album_id, collector):
    each_with_its_count = ", ".join(f"{n} (x99)" for n in STICKERS).ljust(30_000)
    for typed, copies in [(each_with_its_count, 99), ("1-2000x7 1-2000 " * 50, 7), ("1-2000 " * 99, 99)]:
        collector.call("collecting/enter", album_id=album_id, entry="set", list=typed)
        assert {slot["copies"] for slot in collector.call("collecting/slots", album_id=album_id)} == {copies}


random.seed(1)
album_id, group = with_server(collect_and_swap)
with_server(lambda: read_back(album_id, group))
with_server(lambda: longest_recounts(album_id, group[0]))
for export, seconds in slowest.items():
    print(f"{export}: at most {seconds * 1000:.0f} ms")
