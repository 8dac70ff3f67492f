#!/usr/bin/env python3
"""Kills the model's process during a run, and expects the same ladders as from a run that's left alone."""
import os
import signal
import subprocess
import time
from pathlib import Path

import department


def model_process(pid):
    """The model is the program's only descendant that has no children of its own."""
    children = [int(child) for task in Path(f"/proc/{pid}/task").iterdir()
                for child in (task / "children").read_text().split()]
    if not children:
        return pid
    [child] = children
    return model_process(child)


def cpu_seconds(pid):
    user_ticks = Path(f"/proc/{pid}/stat").read_text().rpartition(")")[2].split()[11]
    return int(user_ticks) / os.sysconf("SC_CLK_TCK")


def kill_between_forecasts(program, expected):
    """The program can't get further ahead than the pipe holds, so each kill is in mid-run."""
    output = b""
    for _ in range(4):
        output += program.stdout.read(len(expected) // 8)
        time.sleep(0.5)
        os.kill(model_process(program.pid), signal.SIGKILL)
    return output


def kill_during_a_forecast(program, _expected):
    """Once the header is printed, the model's only long job is the first forecast, which fits a curve."""
    header = program.stdout.readline()
    model = model_process(program.pid)
    loaded = cpu_seconds(model)
    while cpu_seconds(model) < loaded + 0.05:
        time.sleep(0.005)
    os.kill(model, signal.SIGKILL)
    return header


def check(command, disturb):
    """Returns what the disturbed run logged."""
    expected = subprocess.run(command, stdout=subprocess.PIPE, check=True).stdout
    log = Path("errors")
    with log.open("w") as errors, subprocess.Popen(command, stdout=subprocess.PIPE, stderr=errors) as program:
        output = disturb(program, expected) + program.stdout.read()
    assert program.returncode == 0, log.read_text()
    assert output == expected
    return log.read_text()


command, _ = department.write(items=50, history_days=30, lots=12_000, max_quantity=100, max_days=7)
log = check(command, kill_between_forecasts)
assert log.count("killed by signal 9") == 4, log

command, _ = department.write(items=1, history_days=200_000, lots=5, max_quantity=100, max_days=7)
log = check(command, kill_during_a_forecast)
assert "Model.forecast failed" in log, log
