#!/usr/bin/env python3
"""Fills the built server from many clients at once, and checks its limit of 100,000 designs."""
import http.client, os, re, subprocess
from collections import Counter
from concurrent.futures import ThreadPoolExecutor

LIMIT = 100_000
CLIENTS = 50
FORM = "name=Test&poles=0.5&word_length=16&headroom=6"


def start():
    server = subprocess.Popen([os.environ["PROGRAM"]], stdout=subprocess.PIPE)
    assert server.stdout.readline().startswith(b"ready")
    return server


def stop(server):
    server.terminate()
    server.wait(30)


def connect():
    return http.client.HTTPConnection("127.0.0.1", int(os.environ["PORT"]), timeout=60)


def post(client, path, form):
    client.request("POST", path, form.encode(), {"content-type": "application/x-www-form-urlencoded"})
    reply = client.getresponse()
    reply.read()
    return reply.status, reply.getheader("location")


def add_designs(count):
    client = connect()
    return [post(client, "/designs", FORM) for _ in range(count)]


def listed(client):
    designs, page = [], ["/"]
    while page:
        client.request("GET", page[0])
        body = client.getresponse().read().decode()
        designs += re.findall(r"<li><a href='([^']*)'", body)
        page = re.findall(r"href='(/\?from=[^']*)'", body)

    return designs


server = start()
try:
    # Each client asks for one more than its share, so they race for the last places.
    with ThreadPoolExecutor(CLIENTS) as pool:
        replies = sum(pool.map(add_designs, [LIMIT // CLIENTS + 1] * CLIENTS), [])

    assert Counter(status for status, _ in replies) == {303: LIMIT, 409: CLIENTS}
    saved = [design for status, design in replies if status == 303]

    stop(server)
    server = start()
    client = connect()
    assert sorted(listed(client)) == sorted(saved)

    # A full server still takes edits, and a deletion makes room for just one design.
    assert post(client, saved[0], FORM + "&revision=0")[0] == 303
    assert post(client, saved[1] + "/delete", "revision=0")[0] == 303
    assert [status for status, _ in add_designs(2)] == [303, 409]
finally:
    stop(server)
