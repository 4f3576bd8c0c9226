#!/usr/bin/env python3
"""Times every query on the built server, with a long history and with a large group.

Each time is compared with that of the same call on a smaller album, so the machine's speed drops out.
At the end, one call accepts the offers of the whole group, which fills the largest album.
"""
import time

from built_server import (
    EVEN_ONES, ODD_ONES, Collector, id_of, proposal, propose_and_withdraw, set_up_album, slowest, with_server,
)


def queries(viewer, album_id):
    """Every query about an album, with its arguments."""
    album = dict(album_id=album_id)
    partner_id = viewer.call("partners/list", **album)[0]["id"]
    return {
        "albums/summary": album,
        "board/standings": album,
        "board/wanted": album,
        "collecting/slots": album,
        "history/page": dict(album, query={"page_size": 10}),
        "offers/holds": album,
        "offers/open": album,
        "partners/best_swap": dict(album, partner_id=partner_id),
        "partners/list": album,
    }


def seconds_for(viewer, export, arguments):
    started = time.monotonic()
    viewer.call(export, **arguments)
    return time.monotonic() - started


def compare_times(viewer, small_album, large_album, most_times_slower):
    on_small, on_large = queries(viewer, small_album), queries(viewer, large_album)
    for export in on_small:
        # They take turns, and the best try counts, in case the machine is busy.
        tries = [[seconds_for(viewer, export, on[export]) for on in (on_small, on_large)] for _ in range(5)]
        small, large = map(min, zip(*tries))
        report = f"{export}: {small * 1000:.0f} ms, and then {large * 1000:.0f} ms"
        assert large <= small * most_times_slower + 0.02, report
        print(report)


def past_swaps_slow_nothing(viewer, others):
    short, long = (set_up_album([viewer] + others) for _ in range(2))
    for proposer in others:
        propose_and_withdraw(proposer, short, viewer, times=1)
        propose_and_withdraw(proposer, long, viewer, times=100)
    compare_times(viewer, short, long, most_times_slower=3)


def album_with_offers(viewer, others):
    album_id = set_up_album([viewer] + others)
    viewers_id = id_of(viewer, album_id)
    for at, proposer in enumerate(others):
        # Each offers five of their spares, so that 200 of them hold all of the viewer's stickers.
        five = ", ".join(f"{n}x2" for n in list(EVEN_ONES)[5 * at:5 * at + 5])
        every_spare = ", ".join(f"{n}x2" for n in EVEN_ONES)
        proposer.call("collecting/enter", album_id=album_id, entry="set", list=f"1-2000x0, {five}")
        proposer.call("swaps/propose", **proposal(proposer, album_id, viewers_id))
        proposer.call("collecting/enter", album_id=album_id, entry="set", list=every_spare)
    return album_id


def work_keeps_in_step_with_the_group(viewer, others):
    a_tenth = others[:len(others) // 10]
    few, many = album_with_offers(viewer, a_tenth), album_with_offers(viewer, others)
    compare_times(viewer, few, many, most_times_slower=25)
    accept_every_offer(viewer, others, many)


def accept_every_offer(viewer, others, album_id):
    ids = [offer["id"] for offer in viewer.call("offers/open", album_id=album_id)]
    outcomes = viewer.call("swaps/accept_all", album_id=album_id, ids=ids)
    told = [(outcome["partner"], outcome["size"], outcome.get("refusal")) for outcome in outcomes]
    assert told == [(proposer.name, 5, None) for proposer in others]
    assert {slot["copies"] for slot in viewer.call("collecting/slots", album_id=album_id)} == {1}
    print(f"swaps/accept_all: {slowest['swaps/accept_all'] * 1000:.0f} ms for {len(ids)} offers")


def run():
    viewer = Collector("viewer", ODD_ONES)
    others = [Collector(f"collector{i}", EVEN_ONES) for i in range(200)]
    past_swaps_slow_nothing(viewer, others[:10])
    work_keeps_in_step_with_the_group(viewer, others)


with_server(run)
