#!/usr/bin/env python3
"""Fills the built server from many clients at once, and checks its limit of 100,000 designs."""
import re
from collections import Counter
from concurrent.futures import ThreadPoolExecutor

from harness import connect, post, running_server

LIMIT = 100_000
CLIENTS = 50
FORM = "name=Test&poles=0.5&word_length=16&headroom=6"


def add_designs(count):
    client = connect()
    return [post(client, "/designs", FORM) for _ in range(count)]


def listed(client):
    designs, page = [], ["/"]
    while page:
        client.request("GET", page[0])
        body = client.getresponse().read().decode()
        designs += re.findall(r"<li><a href='([^']*)'", body)
        page = re.findall(r"href='(/\?from=[^']*)'", body)

    return designs


with running_server():
    # Each client asks for one more than its share, so they race for the last places.
    with ThreadPoolExecutor(CLIENTS) as pool:
        replies = sum(pool.map(add_designs, [LIMIT // CLIENTS + 1] * CLIENTS), [])

    assert Counter(status for status, _ in replies) == {303: LIMIT, 409: CLIENTS}
    saved = [design for status, design in replies if status == 303]

with running_server():
    client = connect()
    assert sorted(listed(client)) == sorted(saved)

    # A full server still takes edits, and a deletion makes room for just one design.
    assert post(client, saved[0], FORM + "&revision=0")[0] == 303
    assert post(client, saved[1] + "/delete", "revision=0")[0] == 303
    assert [status for status, _ in add_designs(2)] == [303, 409]
