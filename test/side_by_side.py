#!/usr/bin/env python3
# Quotes 12 stations (4 optional) of 15 models, up to 8 side by side, with 60 connectors and 12
# junctions. That should take a few seconds at most. A second search checks the base total.
import functools
import math
import os
import random
import subprocess

from inputs import article, catalog_of, conveyor, order_of, write_files

rng = random.Random()
TARGET = 30_000


def draw_ends():
    return {end: {"height_mm": rng.randrange(700, 1_500)} for end in ["inlet", "outlet"]}


def draw_model(station, number, max_rejects):
    rejects, capacity = rng.randint(0, max_rejects), rng.randrange(4_000, 35_000)
    # Dearer models reject less, which leaves the search many trade-offs.
    price = 300 * (max_rejects - rejects) + capacity * rng.randrange(3, 9)
    return article(f"M{station}-{number}", price, capacity) | draw_ends() | {
        "station": f"S{station}",
        "reject_percent": rejects / 100,
        "max_side_by_side": 8,
    }


def draw_conveyor(number):
    # Several short conveyors are cheaper than a long one, so that a limit costs something.
    reach = rng.randrange(20, 400)
    return conveyor(number, reach * reach // 10, rng.randrange(4_000, 50_000), reach)


def draw_junction(number):
    price, capacity = rng.randrange(3_000, 9_000), rng.randrange(28_000, 60_000)
    return article(f"J{number}", price, capacity) | draw_ends() | {
        "kind": ["splitter", "merger"][number % 2],
        "max_branches": rng.randint(4, 8),
    }


def quote(limit, max_rejects):
    rng.seed(1)
    catalog = catalog_of(
        limit,
        models=[draw_model(station, n, max_rejects) for station in range(12) for n in range(15)],
        connectors=[draw_conveyor(number) for number in range(60)],
        junctions=[draw_junction(number) for number in range(12)],
    )
    order = order_of(12, TARGET)
    write_files(catalog, order)

    # The time limit leaves room for a machine that is several times slower.
    command = [os.environ["PROGRAM"], "catalog.json", "order.json"]
    summary = subprocess.check_output(command, encoding="utf-8", timeout=10)
    assert "splitter" in summary and "all extras together" in summary, summary
    return catalog, order, summary


# This works forward, for a catalog without rejects, in which the flow is the same everywhere.
def lowest_total(catalog, order):
    def carries(machine, count):
        return machine["capacity_per_hour"]["jar"] * count >= TARGET

    @functools.cache
    def row(gap, count, room):
        if gap <= 0:
            return 0
        if room == 0:
            return math.inf
        usable = (c for c in catalog["connectors"] if carries(c, count))
        return min(c["price_eur"] * count + row(gap - c["max_rise_mm"], count, room - 1) for c in usable)

    # A head is the start of a line, as its price and its outlet's height.
    def extend(heads, branches, machine, count):
        room, inlet = catalog.get("max_connectors_in_a_row", math.inf), machine["inlet"]["height_mm"]
        prices = (price + row(abs(inlet - (height or inlet)), branches, room) for price, height in heads)
        price = min(prices, default=math.inf) if carries(machine, count) else math.inf
        return price + machine["price_eur"] * count, machine["outlet"]["height_mm"]

    def junctions(kind, count):
        return [j for j in catalog["junctions"] if j["kind"] == kind and j["max_branches"] >= count]

    def rebranch(heads, before, after):
        branch_to_branch = heads if before == after else []
        if before > 1:
            heads = [extend(heads, before, merger, 1) for merger in junctions("merger", before)]
        if after > 1:
            heads = [extend(heads, 1, splitter, 1) for splitter in junctions("splitter", after)]
        return branch_to_branch + heads

    counts = range(1, 9)
    heads = {count: [(0, None)] for count in counts}
    for station in (wish["station"] for wish in order["stations"] if not wish["optional"]):
        models = [m for m in catalog["models"] if m["station"] == station]
        ready = {n: [head for old in counts for head in rebranch(heads[old], old, n)] for n in counts}
        heads = {n: [extend(ready[n], n, machine, n) for machine in models] for n in counts}
    return min(price for count in counts for price, _ in heads[count])


for limit in [None, 3, 10, 100]:
    quote(limit, max_rejects=300)

for limit in [None, 3]:
    catalog, order, summary = quote(limit, max_rejects=0)
    total_row = next(row for row in summary.splitlines() if "Total" in row)
    total = lowest_total(catalog, order)
    assert total_row.endswith(f" {total:,}.00 EUR"), (total, total_row)
