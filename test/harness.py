"""What the scripts share. It has no #! line, so `stet test` doesn't run it as one of them."""
import contextlib, csv, http.client, io, os, shutil, subprocess, sys
from pathlib import Path
from urllib.request import ProxyHandler, build_opener

URL = os.environ["URL"]
PORT = int(os.environ["PORT"])

fetch = build_opener(ProxyHandler({})).open


def readme_blocks():
    """Returns README.md's paragraphs. Commands are indented, and what they print is fenced."""
    return (Path(__file__).parent.parent / "README.md").read_text().split("\n\n")


def skip_without_curl():
    if not shutil.which("curl"):
        Path(os.environ["SKIP_FILE"]).write_text("curl isn't installed")
        sys.exit()


@contextlib.contextmanager
def running_server():
    """Runs the built server for a `with` block. Its data is still there for the next one."""
    server = subprocess.Popen([os.environ["PROGRAM"]], stdout=subprocess.PIPE)
    try:
        assert server.stdout.readline().startswith(b"ready")
        yield
    finally:
        server.terminate()
        server.wait(30)


def connect():
    return http.client.HTTPConnection("127.0.0.1", PORT, timeout=60)


def post(client, path, form):
    """Returns the reply's status and where it redirects to."""
    client.request("POST", path, form.encode(), {"content-type": "application/x-www-form-urlencoded"})
    reply = client.getresponse()
    reply.read()
    return reply.status, reply.getheader("location")


def download(design):
    """Takes a design's address, and returns its rows, with each cell under its column's name."""
    return list(csv.DictReader(io.StringIO(fetch(design + "/coefficients.csv").read().decode())))
