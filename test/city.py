#!/usr/bin/env python3
"""Plans a city with the built program, and sorts its test decks by the written instructions.

The number of routes may be given as an argument. Each has 500 addresses. With 3 passes the city
has 2 runs, and with 2 passes it has more runs than the machine has bins. Each is also planned with
own bins.
"""
import csv
import itertools
import multiprocessing
import os
import re
import subprocess
import sys
from collections import defaultdict

route_count = int(sys.argv[1]) if len(sys.argv) > 1 else 440
reserved = {1, 2, 30, 64}
lines = ["bins 64", "reserve " + " ".join(map(str, reserved)), "spread 20"]
delivery_order = []
route_of = {}
for route in range(route_count):
    lines.append(f"route {route}")
    for block in range(5):
        street = f"Street {route}-{block}"
        route_of[street] = route
        lines += [f"odd 1 to 99 {street}", "skip 13", "add 7A after 7", f"even 100 to 2 {street}"]
        houses = [1, 3, 5, 7, "7A", 9, 11, *range(15, 100, 2), *range(100, 0, -2)]
        delivery_order += [(street, str(house)) for house in houses]


def rows(folder, name):
    with open(f"{folder}/{name}", newline="") as file:
        return list(csv.reader(file))[1:]


def bins_in(listed):
    for item in listed.split(", "):
        ends = item.split(" to ")
        yield from range(int(ends[0]), int(ends[-1]) + 1)


def feed(folder, table, cards):
    bin_of = {(street, house): int(bin) for street, house, bin in rows(folder, table)}
    assert set(bin_of.values()) <= set(range(1, 65)) - reserved
    bins = defaultdict(list)
    for card in cards:
        bins[bin_of[card[0], card[1]]].append(card)
    return bins


def sort_run(folder, run, cards):
    tables = re.findall(r"Load the table (.*)", run)
    assert 60 ** (len(tables) - 1) < len(cards) <= 60 ** len(tables) <= 60**3
    for table, listed in zip(tables, re.findall(r"in this order: (.*)", run)):
        bins = feed(folder, table, cards)
        cards = [card for bin in bins_in(listed) for card in bins[bin]]
    return cards


def fetch(separated, section):
    number, listed = re.search(r"Feed the trays from separation (\d+), bins? (.*)\.", section).groups()
    return [card for bin in bins_in(listed) for card in separated[int(number) - 1].pop(bin)]


def addresses_in_place(cards):
    assert [int(card[-1]) for card in cards] == list(range(1, len(cards) + 1))
    return [(card[0], card[1]) for card in cards]


def shares_a_bin(folder, run, deck):
    last_table = re.findall(r"Load the table (.*)", run)[-1]
    return any(len({route_of[card[0]] for card in cards}) > 1 for cards in feed(folder, last_table, deck).values())


def follow_plan(passes, own_bins):
    folder = f"out-{passes}-{bool(own_bins)}"
    with open(f"{folder}.plan", "w") as plan:
        plan.write("\n".join([f"passes {passes}", own_bins, *lines]))
    subprocess.run([os.environ["PROGRAM"], "write", f"{folder}.plan", folder], check=True, stdout=subprocess.DEVNULL)
    with open(f"{folder}/instructions.txt") as file:
        opening, *runs = file.read().split("\nRUN ")

    delivered = []
    for run in runs:
        deck = rows(folder, re.search(r"feed (\S+\.csv)", run)[1])
        delivered += addresses_in_place(sort_run(folder, run, deck))
        assert shares_a_bin(folder, run, deck) == ("is shared" in run)
        assert not (own_bins and "is shared" in run)
    assert delivered == delivery_order

    if len(runs) > 1:
        separated = []
        for section in opening.split("\nSEPARATION ")[1:]:
            cards = fetch(separated, section) if separated else rows(folder, "town-deck.csv")
            separated.append(feed(folder, re.search(r"Load the table (.*)", section)[1], cards))

        cards = [card for run in runs for card in sort_run(folder, run, fetch(separated, run))]
        assert addresses_in_place(cards) == delivery_order


if __name__ == "__main__":
    with multiprocessing.Pool(4) as pool:
        pool.starmap(follow_plan, itertools.product([3, 2], ["", "own bins"]))
