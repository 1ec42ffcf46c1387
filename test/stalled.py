#!/usr/bin/env python3
# Ends the built program, PROGRAM, while its terminal takes no output and its draft has gone. This is
# in Python because neither a scenario nor std/exec can stop a terminal's output.
import fcntl
import json
import os
import select
import signal
import struct
import subprocess
import tempfile
import termios
import time
from concurrent.futures import ThreadPoolExecutor
from itertools import product
from pathlib import Path

RATING = {"max_mw": 140, "m3_per_mwh": 540}
LIMITS = {"min_m3": 400_000, "max_m3": 3_000_000}
STATION = {
    "name": "Stalled",
    "time_zone": "Europe/Zurich",
    "lakes": {"upper": LIMITS, "lower": LIMITS},
    "machines": [{"name": "Unit 1", "pump": RATING, "turbine": RATING}],
}


class Terminal:
    def __init__(self):
        self.ours, self.theirs = os.openpty()
        fcntl.ioctl(self.theirs, termios.TIOCSWINSZ, struct.pack("HHHH", 24, 80, 0, 0))

    def type(self, keys):
        os.write(self.ours, keys)

    def wait_for(self, text):
        output = b""
        while text not in output:
            assert select.select([self.ours], [], [], 30)[0], f"it didn't show {text}, but {output}"
            output += os.read(self.ours, 65536)


# Nobody reads the redraws, so the output stops in the middle of one.
def flood(terminal):
    for _ in range(100):
        terminal.type(b"\x0c")
        time.sleep(0.02)


def stop(terminal, keys=b""):
    termios.tcflow(terminal.theirs, termios.TCOOFF)
    terminal.type(keys)
    time.sleep(1)


# The form is caught at each thing that it writes for.
STALLS = {
    "within a redraw": flood,
    "while idle": stop,
    "before a redraw": lambda terminal: stop(terminal, b"\x0c"),
    "before a move": lambda terminal: stop(terminal, b"\r"),
    "before q": lambda terminal: stop(terminal, b"q"),
    "before Ctrl-C": lambda terminal: stop(terminal, b"\x03"),
    "before Ctrl-Z": lambda terminal: stop(terminal, b"\x1a"),
}

# A service manager sends SIGCONT as well, at which the form takes the screen again.
SIGNALS = [[signal.SIGTERM], [signal.SIGHUP], [signal.SIGTERM, signal.SIGCONT]]


def check(stall, goes_first, signals):
    folder = Path(tempfile.mkdtemp(dir="."))
    (folder / "station.json").write_text(json.dumps(STATION))
    draft = folder / "drafts" / "2027-02-01.json"
    terminal = Terminal()
    form = subprocess.Popen(
        [os.environ["PROGRAM"], folder, "--date", "2027-02-01"],
        stdin=terminal.theirs,
        stdout=terminal.theirs,
        stderr=terminal.theirs,
        start_new_session=True,
    )
    try:
        terminal.wait_for(b"level is missing")
        terminal.type(b"1000000\r\r1400000\r\r5f")
        terminal.wait_for(b"Filled")
        entries = draft.read_text()
        assert entries.count('"pump":5') == 24

        if goes_first:
            draft.unlink()
        STALLS[stall](terminal)
        if not goes_first:
            draft.unlink()

        for sent in signals:
            form.send_signal(sent)
        case = f"{stall}, {goes_first=}, {signals}"
        assert form.wait(40) == -signals[0], f"it didn't end by the signal: {case}"
        assert draft.exists() and draft.read_text() == entries, f"the entries were lost: {case}"
    finally:
        form.kill()


# Each case takes several seconds to give up on its terminal, so they run side by side.
cases = list(product(STALLS, [True, False], SIGNALS))
with ThreadPoolExecutor(len(cases)) as pool:
    failures = [run.exception() for run in [pool.submit(check, *case) for case in cases]]
assert not any(failures), "".join(f"\n{failure!r}" for failure in failures if failure)
