#!/usr/bin/env python3
"""Runs the built program, $PROGRAM, with nobody reading its output or its errors."""
import concurrent.futures, json, os, pathlib, pty, subprocess, termios, time


def full_pipe():
    _, writer = os.pipe()
    os.set_blocking(writer, False)
    try:
        while True:
            os.write(writer, b"x")
    except BlockingIOError:
        os.set_blocking(writer, True)
        return writer


def closed_pipe():
    reader, writer = os.pipe()
    os.close(reader)
    return writer


def paused_terminal():
    """Is as Ctrl-S leaves it."""
    _, terminal = pty.openpty()
    termios.tcflow(terminal, termios.TCOOFF)
    return terminal


def follows_the_weather(make_output):
    farm = pathlib.Path(make_output.__name__)
    (farm / "readings").mkdir(parents=True)
    bins = [{"name": name, "grain": "corn", "probes": 1} for name in ("broken", "north")]
    (farm / "farm.json").write_text(json.dumps({"bins": bins}))
    (farm / "readings/north.csv").write_text("moisture_pct,temp_c\n16,15\n")
    (farm / "commands/broken.fan").mkdir(parents=True)  # So each reading has an error to report.

    output = make_output()
    options = "--farm farm.json --readings readings --commands commands --log log".split()
    advisor = subprocess.Popen(
        [os.environ["PROGRAM"], *options], cwd=farm, stdout=output, stderr=output
    )
    try:
        for humidity, expected in [(60, "on until "), (70, "off")] * 3:
            (farm / "readings/weather.csv").write_text(f"temp_c,humidity_pct\n15,{humidity}\n")
            command = farm / "commands/north.fan"
            deadline = time.monotonic() + 20
            while not (command.exists() and command.read_text().startswith(expected)):
                assert time.monotonic() < deadline, f"{farm}: never written: {expected}"
                time.sleep(0.05)
        advisor.terminate()
        advisor.wait(20)
    finally:
        advisor.kill()
        advisor.wait()


with concurrent.futures.ThreadPoolExecutor() as pool:
    list(pool.map(follows_the_weather, [full_pipe, closed_pipe, paused_terminal]))
