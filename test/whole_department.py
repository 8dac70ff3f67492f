#!/usr/bin/env python3
"""Plans a large department, and then very large lots, and checks the rules on what's printed."""
import csv
import datetime
import itertools
import subprocess

import department


def cents(text):
    return int(text.replace(".", ""))


def check_ladder(rows, quantity, salvage, price, sell_by):
    previous, remaining, income = price, quantity, 0
    for day, row in enumerate(rows):
        step, sold = cents(row["price"]), int(row["sold"])
        assert row["date"] == str(department.TODAY + datetime.timedelta(day)) <= str(sell_by), row
        assert salvage <= step <= previous and step % 100 in department.ENDINGS, row
        assert 0 <= sold <= remaining and int(row["left"]) == remaining - sold, row
        previous, remaining, income = step, remaining - sold, income + step * sold

    last = rows[-1]
    assert remaining == 0 or last["date"] == str(sell_by), last
    assert cents(last["return"]) == income + salvage * remaining - price // 2 * quantity, last


def check(command, lots):
    output = subprocess.run(command, stdout=subprocess.PIPE, text=True, check=True).stdout
    planned = []
    for lot, rows in itertools.groupby(csv.DictReader(output.splitlines()), lambda row: row["lot"]):
        check_ladder(list(rows), *lots[lot])
        planned.append(lot)
    assert planned == list(lots)


check(*department.write(items=500, history_days=365, lots=5000, max_quantity=500, max_days=14))
check(*department.write(items=3, history_days=365, lots=5, max_quantity=50_000, max_days=30))
