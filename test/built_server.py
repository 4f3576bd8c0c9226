"""What the scripts share: starting the built server, and calling it as a collector."""
import http.cookiejar
import json
import os
import pathlib
import re
import subprocess
import time
import urllib.request
import uuid

STICKERS = range(1, 2001)
URL = os.environ["URL"]
LOG = pathlib.Path("server.log")
slowest = {}

# Two collectors who have these can make the largest swap that there is.
ODD_ONES = {n: 2 for n in STICKERS if n % 2 == 1}
EVEN_ONES = {n: 2 for n in STICKERS if n % 2 == 0}


def wait_for(find):
    for _ in range(1500):
        if found := find():
            return found
        time.sleep(0.02)
    raise TimeoutError(LOG.read_text()[-2000:])


def is_healthy():
    try:
        return urllib.request.urlopen(f"{URL}/healthz").status == 200
    except OSError:
        return False


def with_server(work, **more_settings):
    settings = dict(os.environ, SMTP="log", **more_settings)
    with LOG.open("a") as log:
        server = subprocess.Popen([os.environ["PROGRAM"]], stdout=log, stderr=log, env=settings)
    try:
        wait_for(is_healthy)
        return work()
    finally:
        server.kill()
        server.wait()


def mailed_codes():
    return re.findall(r"mail: +(\w+-\w+-\w+)\n", LOG.read_text())


class Collector:
    def __init__(self, name, copies, sends_keys=True, mailbox=None):
        self.name = name
        self.copies = copies
        self.sends_keys = sends_keys
        cookies = urllib.request.HTTPCookieProcessor(http.cookiejar.CookieJar())
        self.browser = urllib.request.build_opener(cookies)
        account = dict(name=name, email=f"{mailbox or name}@example.com", password="a long enough password")
        earlier = len(mailed_codes())
        self.call("account/join", code=None, **account)
        self.call("account/join", code=wait_for(lambda: mailed_codes()[earlier:])[0], **account)

    def call(self, export, **arguments):
        headers = {"Content-Type": "application/json", "Origin": URL}
        if self.sends_keys:
            headers["Idempotency-Key"] = str(uuid.uuid4())
        request = urllib.request.Request(f"{URL}/_calls/{export}", json.dumps(arguments).encode(), headers)
        started = time.monotonic()
        reply = json.load(self.browser.open(request, timeout=60))
        slowest[export] = max(slowest.get(export, 0), time.monotonic() - started)
        return reply


def set_up_album(group):
    """Has them all join an album of the first one's, and type in their copies. Returns its id."""
    album_id = group[0].call("albums/create", details={"title": "Everything", "size": len(STICKERS)})
    code = group[0].call("albums/summary", album_id=album_id)["invite_code"]
    for collector in group:
        collector.call("albums/join", code=code)
        typed = ", ".join(f"{n}x{copies}" for n, copies in collector.copies.items())
        collector.call("collecting/enter", album_id=album_id, entry="add", list=typed)
    return album_id


def id_of(collector, album_id):
    return next(row["id"] for row in collector.call("board/standings", album_id=album_id) if row["is_you"])


def proposal(proposer, album_id, partner_id):
    between = dict(album_id=album_id, partner_id=partner_id)
    return dict(between, seen=proposer.call("partners/best_swap", **between)["terms"], message="")


def propose_and_withdraw(proposer, album_id, partner, times):
    proposing = proposal(proposer, album_id, id_of(partner, album_id))
    for _ in range(times):
        proposer.call("swaps/withdraw", album_id=album_id, id=proposer.call("swaps/propose", **proposing))
