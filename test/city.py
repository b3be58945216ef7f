#!/usr/bin/env python3
"""Plans a city with the built program, and sorts its test decks by the written instructions.

The number of routes may be given as an argument. Each has 500 addresses.
"""
import csv
import os
import re
import subprocess
import sys
from collections import defaultdict

route_count = int(sys.argv[1]) if len(sys.argv) > 1 else 440
reserved = {1, 2, 30, 64}
lines = ["bins 64", "reserve " + " ".join(map(str, reserved))]
delivery_order = []
for route in range(route_count):
    lines.append(f"route {route}")
    for block in range(5):
        street = f"Street {route}-{block}"
        lines += [f"odd 1 to 99 {street}", "skip 13", "add 7A after 7", f"even 100 to 2 {street}"]
        houses = [1, 3, 5, 7, "7A", 9, 11, *range(15, 100, 2), *range(100, 0, -2)]
        delivery_order += [(street, str(house)) for house in houses]

with open("city.plan", "w") as plan:
    plan.write("\n".join(lines))
subprocess.run([os.environ["PROGRAM"], "write", "city.plan", "out"], check=True, stdout=subprocess.DEVNULL)


def rows(name):
    with open(f"out/{name}", newline="") as file:
        return list(csv.reader(file))[1:]


def bins_in(listed):
    for item in listed.split(", "):
        ends = item.split(" to ")
        yield from range(int(ends[0]), int(ends[-1]) + 1)


with open("out/instructions.txt") as file:
    runs = file.read().split("\nRUN ")[1:]

delivered = []
for run in runs:
    cards = rows(re.search(r"feed (\S+\.csv)", run)[1])
    tables = re.findall(r"Load the table (.*)", run)
    assert 60 ** (len(tables) - 1) < len(cards) <= 60 ** len(tables) <= 60**3
    for table, listed in zip(tables, re.findall(r"in this order: (.*)", run)):
        bin_of = {(street, house): int(bin) for street, house, bin in rows(table)}
        assert set(bin_of.values()) <= set(range(1, 65)) - reserved
        bins = defaultdict(list)
        for card in cards:
            bins[bin_of[card[0], card[1]]].append(card)
        cards = [card for bin in bins_in(listed) for card in bins[bin]]

    assert [int(card[4]) for card in cards] == list(range(1, len(cards) + 1))
    delivered += [(card[0], card[1]) for card in cards]

assert delivered == delivery_order
