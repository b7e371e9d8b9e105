"""What the Python scripts share: the built watcher, its log and its outputs."""
import contextlib
import os
import subprocess
import time

PROGRAM = os.environ["PROGRAM"]
LOG = "logs/access.log"


def wait_for(what, condition, seconds=120):
    deadline = time.monotonic() + seconds
    while not condition():
        assert time.monotonic() < deadline, f"gave up waiting for {what}"
        time.sleep(0.1)


def read(path):
    with open(path) as file:
        return file.read()


def write(path, text):
    os.makedirs(os.path.dirname(path), exist_ok=True)
    with open(path, "w") as file:
        file.write(text)


def start_watcher(settle):
    with open("watcher.log", "w") as errors:
        paths = ["--site", "site", "--log", LOG, "--state", "state"]
        watcher = subprocess.Popen([PROGRAM, "watch", *paths, "--settle", settle], stderr=errors)
    try:
        wait_for("the first look", lambda: "watching" in read("watcher.log"))
        wait_for("the first table", lambda: os.path.exists("state/redirects.txt"))
    except AssertionError:
        watcher.kill()
        raise
    return watcher


def log_line(client, address, status=404):
    stamp = time.strftime("%d/%b/%Y:%H:%M:%S +0000", time.gmtime())
    return f'{client} - - [{stamp}] "GET {address} HTTP/1.1" {status} 153 "-" "test"\n'


def table():
    return dict(line.split() for line in read("state/redirects.txt").splitlines())


def report_text(top=50):
    command = [PROGRAM, "report", "--state", "state", "--top", str(top)]
    return subprocess.check_output(command, text=True)


def report(top=50):
    """Returns the rows as (hits, cause, address)."""
    rows = [line.split() for line in report_text(top).partition("\n\n")[0].splitlines()[1:]]
    return [(int(row[0]), row[3], row[4]) for row in rows if row[0].isdigit()]


def stop_watcher(watcher):
    watcher.terminate()
    assert watcher.wait() == 0


def log_requests(addresses, status=404, path=LOG):
    with open(path, "a") as log:
        log.writelines(log_line("10.0.0.1", address, status) for address in addresses)


def start_command(*arguments, **options):
    command = [PROGRAM, *arguments, "--state", "state"]
    return subprocess.Popen(command, stdout=subprocess.DEVNULL, **options)


def decide(*arguments):
    """Runs an editor's command, which has to succeed, and returns what it prints."""
    return subprocess.check_output([PROGRAM, *arguments, "--state", "state"], text=True)


@contextlib.contextmanager
def watching():
    watcher = start_watcher("300ms")
    try:
        yield watcher
    finally:
        stop_watcher(watcher)


@contextlib.contextmanager
def fresh_state(folder):
    write(f"{folder}/{LOG}", "")
    write(f"{folder}/site/old.html", "moves")
    write(f"{folder}/site/zgone.html", "is deleted")
    os.chdir(folder)
    yield
    os.chdir("..")


def made_up(count):
    return (f"/x/{number:06}" for number in range(count))


def peak_megabytes(process):
    return int(read(f"/proc/{process.pid}/status").partition("VmHWM:")[2].split()[0]) / 1000


def wait_for_ending(summary, forgotten=0):
    ending = f"Failed addresses: {summary}\n"
    if forgotten:
        ending += f"Requests for forgotten addresses: {forgotten}\n"
    wait_for(ending, lambda: report_text().endswith(ending), seconds=60)
