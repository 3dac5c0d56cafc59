#!/usr/bin/env python3
"""Runs README.md's fetch against the built server, as a firmware build would."""
import http.client, os, shutil, socket, subprocess, sys, time
from pathlib import Path

FILE = Path("coefficients.csv")
README = Path(__file__).parent.parent / "README.md"
[FETCH] = [block for block in README.read_text().split("\n\n") if block.startswith("    ") and " -z " in block]
PORT = int(os.environ["PORT"])

if not shutil.which("curl"):
    Path(os.environ["SKIP_FILE"]).write_text("curl isn't installed")
    sys.exit()


def connect():
    return http.client.HTTPConnection("127.0.0.1", PORT, timeout=60)


def save(path, pole, revision="", bits=16):
    form = f"name=Tone&poles={pole}&gain=1&headroom=20&word_length={bits}&revision={revision}"
    client = connect()
    client.request("POST", path, form, {"content-type": "application/x-www-form-urlencoded"})
    reply = client.getresponse()
    assert reply.status == 303
    return reply.getheader("location")


def start_fetch(design, port):
    env = dict(os.environ, design=f"http://127.0.0.1:{port}{design}", no_proxy="*")
    return subprocess.Popen(FETCH, shell=True, env=env)


def run_fetch(design):
    """Returns whether it succeeded."""
    return start_fetch(design, PORT).wait(60) == 0


def reply_to(caller):
    """Passes a caller's request on to the server, and returns all of the reply."""
    request = b""
    with caller.makefile("rb") as lines:
        while (line := lines.readline()).strip():
            request += line

    with socket.create_connection(("127.0.0.1", PORT), 60) as upstream:
        upstream.sendall(request + b"connection: close\r\n\r\n")
        return upstream.makefile("rb").read()


def run_spoiled_fetch(design, spoil):
    """The fetch gets what `spoil` makes of the server's reply. Returns whether it succeeded."""
    fetch = start_fetch(design, PORT + 1)
    with relay.accept()[0] as caller:
        caller.sendall(spoil(reply_to(caller)))

    return fetch.wait(60) == 0


def cut_in_row(reply):
    return reply[:reply.index(b"1,16384,0,0,") + 14]


def has_a1(word):
    return FILE.read_text().splitlines()[1].startswith(f"1,16384,0,0,{word},0,16,14,")


def snapshot():
    return FILE.read_bytes(), FILE.stat().st_mtime_ns


def status_with_dates(design, *dates):
    client = connect()
    client.putrequest("GET", design + "/coefficients.csv")
    for date in dates:
        client.putheader("If-Modified-Since", date)
    client.endheaders()
    return client.getresponse().status


def a_cut_fetch_leaves_the_file_as_it_was():
    tone = save("/designs", 0.5)
    assert not run_spoiled_fetch(tone, cut_in_row) and not FILE.exists()
    assert run_fetch(tone) and has_a1(-8192)
    first = snapshot()
    save(tone, 0.25, 0)
    assert not run_spoiled_fetch(tone, cut_in_row) and snapshot() == first
    assert run_fetch(tone) and has_a1(-4096)
    second = snapshot()
    assert run_fetch(tone) and snapshot() == second
    FILE.unlink()


relay = socket.create_server(("127.0.0.1", PORT + 1))
relay.settimeout(60)
server = subprocess.Popen([os.environ["PROGRAM"]], stdout=subprocess.PIPE)
try:
    assert server.stdout.readline().startswith(b"ready")
    a_cut_fetch_leaves_the_file_as_it_was()

    tone = save("/designs", 0.5)
    assert run_fetch(tone) and has_a1(-8192)
    first = snapshot()
    time.sleep(3)
    assert run_fetch(tone) and snapshot() == first

    # curl compares the dates too, and would drop a download that had the same one as its file.
    for revision, (pole, word) in enumerate([(0.25, -4096), (0.75, -12288), (0.25, -4096)]):
        save(tone, pole, revision)
        assert run_fetch(tone) and has_a1(word)
        latest = snapshot()
        assert run_fetch(tone) and snapshot() == latest

    # A header that's sent twice, or isn't text, isn't a date.
    late = "Thu, 31 Dec 2099 00:00:00 GMT"
    assert status_with_dates(tone, late) == 304
    assert status_with_dates(tone, late, late) == 200 and status_with_dates(tone, b"\xff") == 200

    save(tone, 0.99, 3, bits=4)
    assert not run_fetch(tone) and snapshot() == latest
finally:
    server.terminate()
    server.wait(30)
