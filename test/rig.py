"""What the scripts share: a site to work in, the built watcher, its log and its outputs."""
import contextlib
import os
import signal
import subprocess
import time

PROGRAM = os.environ["PROGRAM"]
LOG = "logs/access.log"


def wait_for(what, condition, seconds=120):
    deadline = time.monotonic() + seconds
    while not condition():
        assert time.monotonic() < deadline, f"gave up waiting for {what}"
        time.sleep(0.1)


class Stopwatch:
    def __init__(self):
        self.started = time.monotonic()

    def seconds(self):
        return time.monotonic() - self.started

    def lap(self, step):
        """Prints and returns the time that a step took, and starts again."""
        seconds = self.seconds()
        print(f"{step}: {seconds:.1f} s")
        self.started = time.monotonic()
        return seconds


# The site


def read(path):
    with open(path) as file:
        return file.read()


def write(path, text):
    os.makedirs(os.path.dirname(path), exist_ok=True)
    with open(path, "w") as file:
        file.write(text)


@contextlib.contextmanager
def fresh_state(folder, pages=()):
    """Works in a new folder, with an empty log and pages that each hold their own address."""
    os.makedirs(f"{folder}/site")
    os.chdir(folder)
    write(LOG, "")
    for address in pages:
        write("site" + address, address)
    yield
    os.chdir("..")


def back_up_the_queue():
    """Puts more events in the kernel's queue than one read takes. None is about a page."""
    for number in range(3000):
        write(f"site/.{'x' * 200}{number}", "")


# The watcher


class Watcher:
    def __init__(self, settle):
        with open("watcher.log", "w") as errors:
            options = ["--site", "site", "--log", LOG, "--state", "state", "--settle", settle]
            self.process = subprocess.Popen([PROGRAM, "watch", *options], stderr=errors)
        self.was_killed = False

    def pause(self):
        self.process.send_signal(signal.SIGSTOP)

    def resume(self):
        self.process.send_signal(signal.SIGCONT)

    def kill(self):
        self.process.kill()
        self.process.wait()
        self.was_killed = True

    def stop(self, seconds=None):
        """Expects a clean exit. A paused watcher gets the signal before it can do anything else."""
        self.process.terminate()
        self.resume()
        assert self.process.wait(seconds) == 0

    def peak_megabytes(self):
        status = read(f"/proc/{self.process.pid}/status")
        return int(status.partition("VmHWM:")[2].split()[0]) / 1000

    def cpu_seconds(self):
        fields = read(f"/proc/{self.process.pid}/stat").rpartition(")")[2].split()
        return (int(fields[11]) + int(fields[12])) / os.sysconf("SC_CLK_TCK")


@contextlib.contextmanager
def watching(settle="300ms"):
    """Starts a watcher, and stops it afterward unless the script has killed it."""
    watcher = Watcher(settle)
    try:
        wait_for("the first look", lambda: "watching" in read("watcher.log"))
        wait_for("the first table", lambda: os.path.exists("state/redirects.txt"))
        yield watcher
        if not watcher.was_killed:
            watcher.stop()
    finally:
        watcher.kill()


# The log


def log_line(client, address, status=404):
    stamp = time.strftime("%d/%b/%Y:%H:%M:%S +0000", time.gmtime())
    return f'{client} - - [{stamp}] "GET {address} HTTP/1.1" {status} 153 "-" "test"\n'


def log_requests(addresses, status=404, path=LOG):
    with open(path, "a") as log:
        log.writelines(log_line("10.0.0.1", address, status) for address in addresses)


def made_up(count):
    return (f"/x/{number:06}" for number in range(count))


# Commands and outputs


def start_command(*arguments, **options):
    command = [PROGRAM, *arguments, "--state", "state"]
    return subprocess.Popen(command, stdout=subprocess.DEVNULL, **options)


def printed_by(*arguments):
    """Runs a command, which has to succeed, and returns what it prints."""
    return subprocess.check_output([PROGRAM, *arguments, "--state", "state"], text=True)


def table():
    return dict(line.split() for line in read("state/redirects.txt").splitlines())


def report_text(top=50):
    return printed_by("report", "--top", str(top))


def report(top=50):
    """Returns the rows as (hits, cause, address)."""
    rows = [line.split() for line in report_text(top).partition("\n\n")[0].splitlines()[1:]]
    return [(int(row[0]), row[3], row[4]) for row in rows if row[0].isdigit()]


def wait_for_hits(hits, address, seconds):
    """Waits until this is the report's only row."""
    wait_for(f"{hits} hits", lambda: report() == [(hits, "unknown", address)], seconds)


def wait_for_ending(summary, forgotten=0):
    ending = f"Failed addresses: {summary}\n"
    if forgotten:
        ending += f"Requests for forgotten addresses: {forgotten}\n"
    wait_for(ending, lambda: report_text().endswith(ending), seconds=60)
