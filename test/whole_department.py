#!/usr/bin/env python3
"""Plans a large department, and then very large lots, and checks the rules on what's printed."""
import collections
import csv
import datetime
import itertools
import subprocess

import department


def cents(text):
    return int(text.replace(".", ""))


def check_ladder(rows, quantity, salvage, price, sell_by):
    previous, remaining, income = price, quantity, 0
    for day, row in enumerate(rows):
        step, sold = cents(row["price"]), int(row["sold"])
        assert row["date"] == str(department.TODAY + datetime.timedelta(day)) <= str(sell_by), row
        assert salvage <= step <= previous and step % 100 in department.ENDINGS, row
        assert 0 <= sold <= remaining and int(row["left"]) == remaining - sold, row
        previous, remaining, income = step, remaining - sold, income + step * sold

    last = rows[-1]
    assert remaining == 0 or last["date"] == str(sell_by), last
    assert cents(last["return"]) == income + salvage * remaining - price // 2 * quantity, last


def check(command, lots):
    """Returns each lot's rows, and the warnings."""
    run = subprocess.run(command, capture_output=True, text=True)
    assert run.returncode == 0, run.stderr
    planned = []
    for lot, rows in itertools.groupby(csv.DictReader(run.stdout.splitlines()), lambda row: row["lot"]):
        planned.append((lot, list(rows)))
        check_ladder(planned[-1][1], *lots[lot])
    assert [lot for lot, _ in planned] == list(lots)
    return dict(planned), [line for line in run.stderr.splitlines() if line.startswith("markdown:")]


def check_shared(command, lots):
    ladders, warnings = check(command + ["--shared-shelf"], lots)

    # An item's lots all have the same price here, so they queue by date.
    shelves = collections.defaultdict(list)
    for lot in sorted(lots, key=lambda lot: lots[lot][3]):
        for row in ladders[lot]:
            shelves[row["item"], row["date"]].append(row)

    for rows in shelves.values():
        for ahead, behind in itertools.combinations(rows, 2):
            assert cents(ahead["price"]) <= cents(behind["price"]), (ahead, behind)
            assert ahead["left"] == "0" or behind["sold"] == "0", (ahead, behind)
    return ladders, warnings


def check_promise(command, lots, percent, is_shared):
    command = command + ["--last-day-off", str(percent)]
    ladders, warnings = (check_shared if is_shared else check)(command, lots)

    # A lot that breaks the promise couldn't be any cheaper, for its salvage or for a lot ahead.
    broken, ahead = set(), {}
    for lot, (_, salvage, price, sell_by) in lots.items():
        last = ladders[lot][-1]
        if last["date"] != str(sell_by):
            continue
        step, shelf = cents(last["price"]), (last["item"] if is_shared else lot, sell_by)
        if 100 * (price - step) < percent * price:
            broken.add(lot)
            floor = max(salvage, ahead.get(shelf, 0))
            assert not any(lower % 100 in department.ENDINGS for lower in range(floor, step)), last
        ahead[shelf] = step

    assert [line.split()[2] for line in warnings] == [lot for lot in lots if lot in broken], warnings
    return len(broken)


check(*department.write(items=500, history_days=365, lots=5000, max_quantity=500, max_days=14))
check(*department.write(items=3, history_days=365, lots=5, max_quantity=50_000, max_days=30))
check_shared(*department.write(items=500, history_days=365, lots=5000, max_quantity=500, max_days=7))
check_shared(*department.write(items=1, history_days=365, lots=5, max_quantity=50_000, max_days=30))
check_shared(*department.write(items=1, history_days=365, lots=1000, max_quantity=100, max_days=7))

# Salvage is up to half of the price here, so some lots can't be 60% off.
whole = department.write(items=500, history_days=30, lots=5000, max_quantity=500, max_days=7)
assert check_promise(*whole, percent=60, is_shared=False) > 0
assert check_promise(*whole, percent=60, is_shared=True) > 0
large = department.write(items=1, history_days=365, lots=5, max_quantity=50_000, max_days=30)
assert check_promise(*large, percent=30, is_shared=True) == 0
