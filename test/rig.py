"""What the Python scripts share: the built watcher, its log and its outputs."""
import os
import subprocess
import time

PROGRAM = os.environ["PROGRAM"]
LOG = "logs/access.log"


def wait_for(what, condition, seconds=120):
    deadline = time.monotonic() + seconds
    while not condition():
        assert time.monotonic() < deadline, f"gave up waiting for {what}"
        time.sleep(0.1)


def read(path):
    with open(path) as file:
        return file.read()


def write(path, text):
    os.makedirs(os.path.dirname(path), exist_ok=True)
    with open(path, "w") as file:
        file.write(text)


def start_watcher(settle):
    with open("watcher.log", "w") as errors:
        paths = ["--site", "site", "--log", LOG, "--state", "state"]
        watcher = subprocess.Popen([PROGRAM, "watch", *paths, "--settle", settle], stderr=errors)
    try:
        wait_for("the first look", lambda: "published" in read("watcher.log"))
    except AssertionError:
        watcher.kill()
        raise
    return watcher


def log_line(client, address, status=404):
    stamp = time.strftime("%d/%b/%Y:%H:%M:%S +0000", time.gmtime())
    return f'{client} - - [{stamp}] "GET {address} HTTP/1.1" {status} 153 "-" "test"\n'


def table():
    return dict(line.split() for line in read("state/redirects.txt").splitlines())


def report():
    """Returns the rows as (hits, cause, address)."""
    output = subprocess.check_output([PROGRAM, "report", "--state", "state"], text=True)
    rows = [line.split() for line in output.splitlines()[1:-2]]
    return [(int(row[0]), row[3], row[4]) for row in rows]
