#!/usr/bin/env python3
"""Has one account save all that it can on a small server, which mustn't stop anyone else saving."""
import urllib.error

from built_server import EVEN_ONES, ODD_ONES, Collector, propose_and_withdraw, set_up_album, with_server


def until_refused(step):
    """Returns how many times the step worked, and the status that it was then refused with."""
    for done in range(20_000):
        try:
            step()
        except urllib.error.HTTPError as refusal:
            return done, refusal.code


def fill_an_album(collector):
    collector.call("collecting/enter", album_id=set_up_album([collector]), entry="add", list="1-2000")


def run():
    # The server limits how many idempotency keys an account uses, but a caller needn't send any.
    ann, mal = Collector("ann", ODD_ONES), Collector("mal", EVEN_ONES, sends_keys=False)
    album_id = set_up_album([ann, mal])
    assert until_refused(lambda: propose_and_withdraw(mal, album_id, ann, times=1)) == (200, 400)
    assert until_refused(lambda: fill_an_album(mal)) == (99, 400)

    set_up_album([ann])
    propose_and_withdraw(ann, album_id, mal, times=1)


with_server(run, STET_MEMORY="256M")
