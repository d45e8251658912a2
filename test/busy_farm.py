#!/usr/bin/env python3
"""Runs the built program, $PROGRAM, on a dozen bins whose loggers all write at once, and slowly."""
import json, os, pathlib, subprocess, threading, time

BINS = [f"bin-{number}" for number in range(12)]
PROBES = 24
CABLE = "moisture_pct,temp_c\n" + "16,15\n" * PROBES
DRY, MARGINAL, DAMP = (f"temp_c,humidity_pct\n15,{humidity}\n" for humidity in (60, 68, 70))


def write(name, text):
    pathlib.Path(f"readings/{name}.csv").write_text(text)


def rewrite_slowly(name, text):
    """Leaves the file half written for most of the time."""
    for _ in range(20):
        with open(f"readings/{name}.csv", "w") as file:
            for piece in (text[: len(text) // 2], text[len(text) // 2 :]):
                time.sleep(0.02)
                file.write(piece)
                file.flush()


def await_shown(since, text, bins=BINS, seconds=60):
    deadline = time.monotonic() + seconds
    while True:
        lines = pathlib.Path("shown").read_text()[since:].splitlines()
        if all(any(f" {name} " in line and text in line for line in lines) for name in bins):
            return
        assert time.monotonic() < deadline, f"never shown: {text}"
        time.sleep(0.05)


def change(name, text, expected, bins=BINS):
    since = os.path.getsize("shown")
    write(name, text)
    await_shown(since, expected, bins)


os.mkdir("readings")
farm = {"bins": [{"name": name, "grain": "corn", "probes": PROBES} for name in BINS]}
pathlib.Path("farm.json").write_text(json.dumps(farm))
for name in BINS:
    write(name, CABLE)
write("weather", DRY)

options = "--farm farm.json --readings readings --commands commands --log log".split()
advisor = subprocess.Popen([os.environ["PROGRAM"], *options], stdout=open("shown", "w"))
try:
    await_shown(0, "the fan starts")

    # Inside the dead band, a fan that was stopped by mistake would stay off.
    change("weather", MARGINAL, "the fan stays on")
    files = [(name, CABLE) for name in BINS] + [("weather", MARGINAL)]
    loggers = [threading.Thread(target=rewrite_slowly, args=file) for file in files]
    for logger in loggers:
        logger.start()
    for logger in loggers:
        logger.join()
    change("weather", MARGINAL, "the fan stays on")

    # No file is closed or renamed into place here, so no event prompts a reading.
    since = os.path.getsize("shown")
    with open("readings/weather.csv", "w") as weather:
        await_shown(since, "Unless it's mended", seconds=20)
        since = os.path.getsize("shown")
        weather.write(MARGINAL)
        weather.flush()
        await_shown(since, "the fan stays on", seconds=20)

        since = os.path.getsize("shown")
        os.rename("readings/weather.csv", "readings/weather.dat")
        await_shown(since, "Unless it's mended", seconds=20)
        since = os.path.getsize("shown")
        os.symlink("weather.dat", "readings/weather.csv")
        await_shown(since, "the fan stays on", seconds=20)

    assert " OFF: " not in pathlib.Path("shown").read_text()
    change("weather", DAMP, "so the fan stops")

    # The largest file that's read, and one that's too large.
    rows = ((1 << 20) - len(CABLE)) // len("16,15\n")
    change(BINS[0], CABLE + "16,15\n" * rows, f"it has {PROBES + rows:,} rows", BINS[:1])
    change(BINS[0], CABLE + "16,15\n" * (rows + 1), "too large", BINS[:1])
finally:
    advisor.kill()
    advisor.wait()

logs = sorted(pathlib.Path("log").iterdir())
entries = [json.loads(line) for log in logs for line in log.read_text().splitlines()]
for name in BINS:
    assert pathlib.Path(f"commands/{name}.fan").read_text() == "off\n"
    assert [entry for entry in entries if entry["bin"] == name][-1]["command"] == "off"
