#!/usr/bin/env python3
"""Runs README.md's fetch against the built server, as a firmware build would."""
import http.client, os, shutil, subprocess, sys, time
from pathlib import Path

FILE = Path("coefficients.csv")
README = Path(__file__).parent.parent / "README.md"
[FETCH] = [line for line in README.read_text().splitlines() if line.startswith("    curl") and " -z " in line]

if not shutil.which("curl"):
    Path(os.environ["SKIP_FILE"]).write_text("curl isn't installed")
    sys.exit()


def connect():
    return http.client.HTTPConnection("127.0.0.1", int(os.environ["PORT"]), timeout=60)


def save(path, pole, revision="", bits=16):
    form = f"name=Tone&poles={pole}&gain=1&headroom=20&word_length={bits}&revision={revision}"
    client = connect()
    client.request("POST", path, form, {"content-type": "application/x-www-form-urlencoded"})
    reply = client.getresponse()
    assert reply.status == 303
    return reply.getheader("location")


def run_fetch(design):
    """Returns whether it succeeded."""
    env = dict(os.environ, design=os.environ["URL"] + design, no_proxy="*")
    return subprocess.run(FETCH, shell=True, env=env, timeout=60).returncode == 0


def has_a1(word):
    return FILE.read_text().splitlines()[1].startswith(f"1,16384,0,0,{word},0,16,14,")


def snapshot():
    return FILE.read_bytes(), FILE.stat().st_mtime_ns


def status_with_dates(design, *dates):
    client = connect()
    client.putrequest("GET", design + "/coefficients.csv")
    for date in dates:
        client.putheader("If-Modified-Since", date)
    client.endheaders()
    return client.getresponse().status


server = subprocess.Popen([os.environ["PROGRAM"]], stdout=subprocess.PIPE)
try:
    assert server.stdout.readline().startswith(b"ready")
    tone = save("/designs", 0.5)
    assert run_fetch(tone) and has_a1(-8192)
    first = snapshot()
    time.sleep(3)
    assert run_fetch(tone) and snapshot() == first

    # curl compares the dates too, and would drop a download that had the same one as its file.
    for revision, (pole, word) in enumerate([(0.25, -4096), (0.75, -12288), (0.25, -4096)]):
        save(tone, pole, revision)
        assert run_fetch(tone) and has_a1(word)
        latest = snapshot()
        assert run_fetch(tone) and snapshot() == latest

    # A header that's sent twice, or isn't text, isn't a date.
    late = "Thu, 31 Dec 2099 00:00:00 GMT"
    assert status_with_dates(tone, late) == 304
    assert status_with_dates(tone, late, late) == 200 and status_with_dates(tone, b"\xff") == 200

    save(tone, 0.99, 3, bits=4)
    assert not run_fetch(tone) and snapshot() == latest
finally:
    server.terminate()
    server.wait(30)
