#!/usr/bin/env python3
"""Has a class swap the largest album on the built server, which starts with no data.

Every swap is compared with one that's worked out here, and every album is read back after a crash.
Everyone proposes to everyone, and all of those swaps have to go through.
"""
import itertools
import random
from collections import Counter

from built_server import STICKERS, Collector, set_up_album, slowest, with_server

COLLECTORS = 30


def rarest_first(group):
    return sorted(STICKERS, key=lambda n: sum(max(0, someone.copies[n] - 1) for someone in group))


def free_to_pass(giver, taker, order):
    return (
        n for n in order
        if giver.copies[n] - 1 > giver.held_spares[n] and taker.copies[n] == 0 and not taker.held_gaps[n]
    )


def moves_in(proposer, partner, pairs):
    for given, got in pairs:
        yield proposer, partner, given
        yield partner, proposer, got


def propose(album_id, proposer, partner, order):
    """Returns the swap's id and its pairs of stickers, or None if there's nothing to swap."""
    pairs = list(zip(free_to_pass(proposer, partner, order), free_to_pass(partner, proposer, order)))
    terms = {"gives": sorted(given for given, _ in pairs), "gets": sorted(got for _, got in pairs)}

    [listed] = [p for p in proposer.call("partners/list", album_id=album_id) if p["name"] == partner.name]
    assert listed["size"] == len(pairs)
    between = dict(album_id=album_id, partner_id=listed["id"])
    assert proposer.call("partners/best_swap", **between)["terms"] == terms
    if not pairs:
        return None

    for giver, taker, n in moves_in(proposer, partner, pairs):
        giver.held_spares[n] += 1
        taker.held_gaps[n] += 1
    return proposer.call("swaps/propose", seen=terms, message="", **between), pairs


def accept(album_id, proposer, partner, swap_id, pairs):
    partner.call("swaps/accept", album_id=album_id, id=swap_id)
    for giver, taker, n in moves_in(proposer, partner, pairs):
        giver.copies[n] -= 1
        giver.held_spares[n] -= 1
        taker.copies[n] = 1
        taker.held_gaps[n] -= 1


def all_propose_to_all(album_id, group):
    order = rarest_first(group)
    return [
        (proposer, partner, *offer)
        for proposer, partner in itertools.combinations(group, 2)
        if (offer := propose(album_id, proposer, partner, order))
    ]


def collect_and_swap():
    group = [
        Collector(f"collector{i}", {n: random.choice([0, 0, 1, 1, 2, 3, 99]) for n in STICKERS})
        for i in range(COLLECTORS)
    ]
    for collector in group:
        collector.held_spares, collector.held_gaps = Counter(), Counter()
    album_id = set_up_album(group)
    for proposer, partner in zip(group, group[1:]):
        accept(album_id, proposer, partner, *propose(album_id, proposer, partner, rarest_first(group)))
    offers = all_propose_to_all(album_id, group)
    assert len(offers) > COLLECTORS
    return album_id, group, offers


def read_back(album_id, group, offers):
    for collector in group:
        slots = collector.call("collecting/slots", album_id=album_id)
        assert {slot["sticker"]: slot["copies"] for slot in slots} == collector.copies
        own_ids = {swap_id for *two, swap_id, _ in offers if collector in two}
        assert {offer["id"] for offer in collector.call("offers/open", album_id=album_id)} == own_ids
        holds = collector.call("offers/holds", album_id=album_id)
        assert Counter(n for hold in holds for n in hold["terms"]["gives"]) == collector.held_spares
    wanted = {row["sticker"] for row in group[0].call("board/wanted", album_id=album_id)}
    assert wanted == {n for n in STICKERS if any(someone.copies[n] == 0 for someone in group)}


def accept_one_by_one(album_id, group, offers):
    for offer in random.sample(offers, len(offers)):
        accept(album_id, *offer)
    read_back(album_id, group, [])


def longest_recounts(album_id, collector):
    each_with_its_count = ", ".join(f"{n} (x99)" for n in STICKERS).ljust(30_000)
    for typed, copies in [(each_with_its_count, 99), ("1-2000x7 1-2000 " * 50, 7), ("1-2000 " * 99, 99)]:
        collector.call("collecting/enter", album_id=album_id, entry="set", list=typed)
        assert {slot["copies"] for slot in collector.call("collecting/slots", album_id=album_id)} == {copies}


random.seed(1)
album_id, group, offers = with_server(collect_and_swap)
with_server(lambda: read_back(album_id, group, offers))
with_server(lambda: accept_one_by_one(album_id, group, offers))
with_server(lambda: longest_recounts(album_id, group[0]))
for export, seconds in slowest.items():
    print(f"{export}: at most {seconds * 1000:.0f} ms")
