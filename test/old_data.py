#!/usr/bin/env python3
"""Starts the built server on two designs that were saved before tolerances, depths and dates."""
import os, re, tarfile
from email.utils import formatdate
from urllib.error import HTTPError
from urllib.request import Request

from harness import URL, fetch, running_server

# What the program that saved them gave as their downloads.
ROWS = {
    "Baseline": ["1,16311,-32623,16311,-32622,16239,16,14,4.919,false,false"],
    "Lowpass": [
        "1,1000,-560,1000,-26214,13107,16,14,-1.422,false,false",
        "2,1000,2000,1000,-22938,8397,16,14,-0.003,false,false",
    ],
}


def get(path):
    return fetch(URL + path).read().decode()


def download_since(path, since):
    """Returns the download's status and its date."""
    try:
        reply = fetch(Request(URL + path + "/coefficients.csv", headers={"If-Modified-Since": since}))
    except HTTPError as refusal:
        reply = refusal
    return reply.status, reply.headers["Last-Modified"]


os.mkdir("data", 0o700)
with tarfile.open(os.path.join(os.path.dirname(__file__), "old_data.tar.gz")) as archive:
    for member in archive:
        with open(os.path.join("data", member.name), "wb") as file:
            file.write(archive.extractfile(member).read())

with running_server():
    designs = {name: path for path, name in re.findall(r"<li><a href='([^']*)'>([^<]*)", get("/"))}
    assert designs.keys() == ROWS.keys()
    for name, path in designs.items():
        editor = get(path + "/edit")
        assert 'name="tolerance" value="0.5"' in editor and 'name="depth" value="20"' in editor
        rows = get(path + "/coefficients.csv").splitlines()[1:]
        assert [",".join(row.split(",")[:11]) for row in rows] == ROWS[name]

    # Each has no date until its own next edit.
    for path in designs.values():
        now = formatdate(usegmt=True)
        for since in [now, "Thu, 31 Dec 2099 00:00:00 GMT"]:
            assert download_since(path, since) == (200, None)

        revision = re.search(r'name="revision" value="(\d+)"', get(path + "/edit"))[1]
        fetch(URL + path, f"name=Tone&poles=0.5&word_length=16&headroom=20&revision={revision}".encode())
        status, date = download_since(path, now)
        assert status == 200 and date is not None
        assert download_since(path, date) == (304, date)
