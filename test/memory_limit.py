#!/usr/bin/env python3
"""A lot that would use up the machine's memory is reported, and the others get the same ladders."""
import subprocess
from pathlib import Path

import department

command, _ = department.write(items=1, history_days=30, lots=5, max_quantity=100, max_days=7)
expected = subprocess.run(command, stdout=subprocess.PIPE, text=True, check=True).stdout

lots = Path("lots.csv")
header, *rows = lots.read_text().splitlines(keepends=True)
rows.insert(2, "TYPO,item0,4000000,1.00,0.50,999.99,2028-01-07\n")
lots.write_text(header + "".join(rows))

run = subprocess.run(command, capture_output=True, text=True)
assert (run.returncode, run.stdout) == (1, expected), run.stderr
assert [line for line in run.stderr.splitlines() if line.startswith("markdown:")] == [
    "markdown: lot TYPO has no ladder: it's too large to plan, so check its price, quantity and date"
], run.stderr

# On a shared shelf, the rest of its queue is reported with it, and the other item's lots are unchanged.
command, _ = department.write(items=2, history_days=30, lots=8, max_quantity=100, max_days=7)
command.append("--shared-shelf")
expected = subprocess.run(command, stdout=subprocess.PIPE, text=True, check=True).stdout

lots.write_text(lots.read_text() + "TYPO,item0,4000000,1.00,0.50,999.99,2028-01-07\n")
queue = [row.split(",")[0] for row in lots.read_text().splitlines() if ",item0," in row]
assert 1 < len(queue) < 9

run = subprocess.run(command, capture_output=True, text=True)
assert run.returncode == 1, run.stderr
assert run.stdout.splitlines() == [row for row in expected.splitlines() if "item0" not in row]
assert [line for line in run.stderr.splitlines() if line.startswith("markdown:")] == [
    f"markdown: lot {lot} has no ladder: it's too large to plan, so check its price, quantity and date, "
    "and those of its item's other lots"
    for lot in queue
], run.stderr
