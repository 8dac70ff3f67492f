#!/usr/bin/env python3
"""Kills the model's process during a run, and expects the same ladders as from a run that's left alone."""
import contextlib
import os
import signal
import subprocess
import time
from concurrent.futures import ThreadPoolExecutor
from pathlib import Path

import department


def model_process(pid):
    """The model is the program's only descendant that has no children of its own."""
    children = [int(child) for task in Path(f"/proc/{pid}/task").iterdir()
                for child in (task / "children").read_text().split()]
    if not children:
        return pid
    [child] = children
    return model_process(child)


def cpu_seconds(pid):
    user_ticks = Path(f"/proc/{pid}/stat").read_text().rpartition(")")[2].split()[11]
    return int(user_ticks) / os.sysconf("SC_CLK_TCK")


def megabytes(pid):
    resident_pages = Path(f"/proc/{pid}/statm").read_text().split()[1]
    return int(resident_pages) * os.sysconf("SC_PAGE_SIZE") >> 20


def kill_while_loading(program, killed=None):
    """A new Python takes about 15 MB, and grows to over 100 as it's given the history."""
    while True:
        assert program.poll() is None, "the run ended before the model was loaded"
        # A process that's ending can vanish while it's looked at.
        with contextlib.suppress(FileNotFoundError, ProcessLookupError, ValueError):
            model = model_process(program.pid)
            if model not in (program.pid, killed) and is_python(model) and megabytes(model) > 40:
                os.kill(model, signal.SIGKILL)
                return model
        time.sleep(0.002)


def is_python(pid):
    """A child that has only just been forked is still a copy of the program."""
    return "python" in Path(f"/proc/{pid}/maps").read_text()


def kill_during_the_first_load(program, _expected):
    """Twice in a row, which leaves one attempt."""
    kill_while_loading(program, kill_while_loading(program))
    return b""


def kill_during_a_reload(program, expected):
    output = program.stdout.read(len(expected) // 8)
    model = model_process(program.pid)
    os.kill(model, signal.SIGKILL)

    # The program only reaches its next forecast if its output is being read.
    with ThreadPoolExecutor() as pool:
        rest = pool.submit(program.stdout.read)
        kill_while_loading(program, model)
        return output + rest.result()


def kill_between_forecasts(program, expected):
    """The program can't get further ahead than the pipe holds, so each kill is in mid-run."""
    output = b""
    for _ in range(4):
        output += program.stdout.read(len(expected) // 8)
        time.sleep(0.5)
        os.kill(model_process(program.pid), signal.SIGKILL)
    return output


def kill_during_a_forecast(program, _expected):
    """Once the header is printed, the model's only long job is the first forecast, which fits a curve."""
    header = program.stdout.readline()
    model = model_process(program.pid)
    loaded = cpu_seconds(model)
    while cpu_seconds(model) < loaded + 0.05:
        time.sleep(0.005)
    os.kill(model, signal.SIGKILL)
    return header


def check(command, disturb):
    """Returns what the disturbed run logged."""
    expected = subprocess.run(command, stdout=subprocess.PIPE, check=True).stdout
    log = Path("errors")
    with log.open("w") as errors, subprocess.Popen(command, stdout=subprocess.PIPE, stderr=errors) as program:
        output = disturb(program, expected) + program.stdout.read()
    assert program.returncode == 0, log.read_text()
    assert output == expected
    return log.read_text()


command, _ = department.write(items=50, history_days=30, lots=12_000, max_quantity=100, max_days=7)
# A reload mustn't bring back a row that was left out, or warn of it again.
Path("history.csv").write_text(Path("history.csv").read_text() + "item0,249.00,2,10\n")
log = check(command, kill_between_forecasts)
assert log.count("killed by signal 9") == 4 and log.count("item0 at 249.00") == 1, log

command, _ = department.write(items=400, history_days=5, lots=4000, max_quantity=100, max_days=7)
# An item is planned when its first lot comes up, so they're grouped to keep the model busy to the end.
header, *rows = Path("lots.csv").read_text().splitlines(keepends=True)
Path("lots.csv").write_text(header + "".join(sorted(rows, key=lambda row: row.split(",")[1])))
log = check(command + ["--shared-shelf"], kill_between_forecasts)
assert log.count("killed by signal 9") == 4, log

command, _ = department.write(items=1, history_days=200_000, lots=5, max_quantity=100, max_days=7)
log = check(command, kill_during_a_forecast)
assert "Model.forecast failed" in log, log

command, _ = department.write(items=400, history_days=1000, lots=5, max_quantity=100, max_days=7)
log = check(command, kill_during_the_first_load)
assert log.count("Model.load failed") == 2, log

command, _ = department.write(items=400, history_days=1000, lots=2000, max_quantity=100, max_days=7)
log = check(command, kill_during_a_reload)
assert log.count("killed by signal 9") == 2 and "Model.load failed" in log, log
