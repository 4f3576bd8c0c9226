#!/usr/bin/env python3
"""Starts the last commit on data from before ı and I were one letter, in which two names now match."""
import subprocess
import urllib.error

from checkouts import check_out, scratch_folder, use_program
from built_server import Collector, id_of, proposal, set_up_album, with_server

BEFORE = "eb7adaa"


def use_build_of(commit):
    project = check_out(commit)
    subprocess.run(["stet", "build"], cwd=project, check=True)
    use_program(project / "tmp/main")


def set_up():
    pair = [Collector("Yıldız", {1: 2}, mailbox="ann"), Collector("YILDIZ", {10: 2}, mailbox="bo")]
    album_id = set_up_album(pair + [Collector("Işık", {2: 1}, mailbox="cy")])
    return pair, album_id, Collector("IŞIK", {}, mailbox="di")


def carry_on(pair, album_id, newcomer):
    ann, bo = pair
    swap_id = ann.call("swaps/propose", **proposal(ann, album_id, id_of(bo, album_id)))
    bo.call("swaps/accept", album_id=album_id, id=swap_id)
    for collector in pair:
        slots = collector.call("collecting/slots", album_id=album_id)
        assert {slot["sticker"]: slot["copies"] for slot in slots if slot["copies"]} == {1: 1, 10: 1}

    # Işık's name was saved under the old rule, so this needs the names' index to have been rebuilt.
    try:
        newcomer.call("albums/join", code=ann.call("albums/summary", album_id=album_id)["invite_code"])
    except urllib.error.HTTPError as refusal:
        assert "is taken" in refusal.read().decode()
    else:
        raise AssertionError("IŞIK joined Işık's album")


with scratch_folder():
    use_build_of(BEFORE)
    saved = with_server(set_up)
    use_build_of("HEAD")
    with_server(lambda: carry_on(*saved))
    print("Two collectors who have come to share a name can still swap, and a saved name is taken in capitals.")
