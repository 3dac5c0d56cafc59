#!/usr/bin/env python3
"""Runs README.md's fetch against the built server, as a firmware build would."""
import os, resource, signal, socket, subprocess, time
from pathlib import Path

from harness import PORT, connect, post, readme_blocks, running_server, skip_without_curl

FILE = Path("coefficients.csv")
[FETCH] = [block for block in readme_blocks() if block.startswith("    ") and " -z " in block]

skip_without_curl()


def save(path, pole, revision="", bits=16):
    form = f"name=Tone&poles={pole}&gain=1&headroom=20&word_length={bits}&revision={revision}"
    status, design = post(connect(), path, form)
    assert status == 303
    return design


def start_fetch(design, port, **options):
    env = dict(os.environ, design=f"http://127.0.0.1:{port}{design}", no_proxy="*")
    return subprocess.Popen(FETCH, shell=True, env=env, **options)


def run_fetch(design, **options):
    """Returns whether it succeeded."""
    return start_fetch(design, PORT, **options).wait(60) == 0


def reply_to(caller):
    """Passes a caller's request on to the server, and returns all of the reply."""
    request = b""
    with caller.makefile("rb") as lines:
        while (line := lines.readline()).strip():
            request += line

    return raw_reply(request)


def raw_reply(request):
    with socket.create_connection(("127.0.0.1", PORT), 60) as upstream:
        upstream.sendall(request + b"connection: close\r\n\r\n")
        return upstream.makefile("rb").read()


def run_spoiled_fetch(design, spoil):
    """The fetch gets what `spoil` makes of the server's reply. Returns whether it succeeded."""
    fetch = start_fetch(design, PORT + 1)
    with relay.accept()[0] as caller:
        caller.sendall(spoil(reply_to(caller)))

    return fetch.wait(60) == 0


def cut_in_row(reply):
    return reply[:reply.index(b"1,16384,0,0,") + 14]


def has_a1(word):
    return FILE.read_text().splitlines()[1].startswith(f"1,16384,0,0,{word},0,16,14,")


def snapshot():
    return (FILE.read_bytes(), FILE.stat().st_mtime_ns) if FILE.exists() else None


def status_with_dates(design, *dates):
    client = connect()
    client.putrequest("GET", design + "/coefficients.csv")
    for date in dates:
        client.putheader("If-Modified-Since", date)
    client.endheaders()
    return client.getresponse().status


def a_cut_fetch_leaves_the_file_as_it_was():
    tone = save("/designs", 0.5)
    assert not run_spoiled_fetch(tone, cut_in_row) and not FILE.exists()
    assert run_fetch(tone) and has_a1(-8192)
    first = snapshot()
    save(tone, 0.25, 0)
    assert not run_spoiled_fetch(tone, cut_in_row) and snapshot() == first
    assert run_fetch(tone) and has_a1(-4096)
    second = snapshot()
    assert run_fetch(tone) and snapshot() == second


def fill_disk():
    signal.signal(signal.SIGXFSZ, signal.SIG_IGN)
    resource.setrlimit(resource.RLIMIT_FSIZE, (100, 100))


def whatever_goes_wrong_the_file_is_whole():
    tone = save("/designs", 0.5)

    # The first round has no file yet, and the second has an earlier version.
    for revision, pole in enumerate([0.25, 0.75]):
        save(tone, pole, revision)
        before, names = snapshot(), set(os.listdir())
        reply = raw_reply(f"GET {tone}/coefficients.csv HTTP/1.1\r\nhost: 127.0.0.1\r\n".encode())
        whole = reply.partition(b"\r\n\r\n")[2]
        for kept in range(len(reply)):
            assert not run_spoiled_fetch(tone, lambda it: it[:kept]) and snapshot() == before, kept

        for status in [b"206", b"302", b"404", b"503"]:
            assert not run_spoiled_fetch(tone, lambda it: it.replace(b"200", status, 1)), status
            assert snapshot() == before, status

        assert not run_fetch(tone, preexec_fn=fill_disk) and snapshot() == before
        assert set(os.listdir()) == names

        # One fetch hangs in the middle of the row, another passes it, and then the first is killed.
        hung = start_fetch(tone, PORT + 1, start_new_session=True)
        with relay.accept()[0] as caller:
            caller.sendall(cut_in_row(reply_to(caller)))
            time.sleep(0.3)
            assert snapshot() == before
            assert run_fetch(tone) and FILE.read_bytes() == whole
            latest = snapshot()
            os.killpg(hung.pid, signal.SIGKILL)
            hung.wait(60)

        assert snapshot() == latest and run_fetch(tone) and snapshot() == latest


def fetched_tone():
    tone = save("/designs", 0.5)
    assert run_fetch(tone) and has_a1(-8192)
    return tone


def an_unchanged_design_leaves_the_file_alone():
    tone = fetched_tone()
    first = snapshot()
    time.sleep(3)
    assert run_fetch(tone) and snapshot() == first


def each_quick_edit_is_fetched_once():
    tone = fetched_tone()

    # curl compares the dates too, and would drop a download that had the same one as its file.
    for revision, (pole, word) in enumerate([(0.25, -4096), (0.75, -12288), (0.25, -4096)]):
        save(tone, pole, revision)
        assert run_fetch(tone) and has_a1(word)
        latest = snapshot()
        assert run_fetch(tone) and snapshot() == latest


def a_design_that_stops_working_leaves_the_file_as_it_was():
    tone = fetched_tone()
    before = snapshot()
    save(tone, 0.99, 0, bits=4)
    assert not run_fetch(tone) and snapshot() == before


def a_header_that_is_sent_twice_or_is_not_text_is_not_a_date():
    tone = save("/designs", 0.5)
    late = "Thu, 31 Dec 2099 00:00:00 GMT"
    assert status_with_dates(tone, late) == 304
    assert status_with_dates(tone, late, late) == 200 and status_with_dates(tone, b"\xff") == 200


relay = socket.create_server(("127.0.0.1", PORT + 1))
relay.settimeout(60)
with running_server():
    for check in [
        whatever_goes_wrong_the_file_is_whole,
        a_cut_fetch_leaves_the_file_as_it_was,
        an_unchanged_design_leaves_the_file_alone,
        each_quick_edit_is_fetched_once,
        a_design_that_stops_working_leaves_the_file_as_it_was,
        a_header_that_is_sent_twice_or_is_not_text_is_not_a_date,
    ]:
        FILE.unlink(missing_ok=True)
        check()
