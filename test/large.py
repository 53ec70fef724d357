#!/usr/bin/env python3
# Quotes lines far larger than real ones, in which every third station is optional.
# Dearer models reject less, which leaves the search as many trade-offs as it can have.
import functools
import math
import os
import random
import subprocess

from inputs import article, catalog_of, conveyor, order_of, write_files

rng = random.Random()


def draw_capacity():
    return rng.randrange(30_000, 90_000)


def draw_model(station, number):
    rejects = rng.randrange(300)
    price = 200_000 - 300 * rejects + rng.randrange(5_000)
    return article(f"M{station}-{number}", price, draw_capacity()) | {
        "station": f"S{station}",
        "reject_percent": rejects / 100,
        "inlet": {"height_mm": rng.randrange(700, 1_500)},
        "outlet": {"height_mm": rng.randrange(700, 1_500)},
    }


def draw_conveyor(number, limit):
    reach = rng.randrange(20, 400)
    # A limit only costs something if several short conveyors are cheaper than a long one.
    price = 500 + 20 * reach if limit is None else reach * reach
    return conveyor(number, price, draw_capacity(), reach)


def draw_inputs(stations, models, connectors, limit):
    rng.seed(1)
    catalog = catalog_of(
        limit,
        models=[draw_model(station, n) for station in range(stations) for n in range(models)],
        connectors=[draw_conveyor(number, limit) for number in range(connectors)],
    )
    return catalog, order_of(stations, target=30_000)


# The search in src/small_catalogs.tests tries everything, but only on short lines with small gaps.
# This works out the lowest total at full size, pricing the gaps another way.
@functools.cache
def gap_prices(conveyors, limit):
    if limit == 0:
        return [0] + [math.inf] * 799
    prices = [0]
    rest = prices if limit is None else gap_prices(conveyors, limit - 1)
    for gap in range(1, 800):
        choices = (price + rest[max(gap - reach, 0)] for reach, price in conveyors)
        prices.append(min(choices, default=math.inf))
    return prices


def conveyors_for(catalog, flow):
    usable = (c for c in catalog["connectors"] if c["capacity_per_hour"]["jar"] >= flow)
    return tuple((c["max_rise_mm"], c["price_eur"]) for c in usable)


def lowest_total(catalog, order):
    stations = [wish["station"] for wish in order["stations"] if not wish["optional"]]
    limit = catalog.get("max_connectors_in_a_row")
    tails = [(order["target_per_hour"], 0, None)]  # Each has an intake, a price and an inlet height.
    for station in reversed(stations):
        later = [
            (*tail, gap_prices(conveyors_for(catalog, tail[0]), limit)) for tail in sorted(tails)
        ]
        tails = []
        for machine in (m for m in catalog["models"] if m["station"] == station):
            passing = 10_000 - round(machine["reject_percent"] * 100)
            outlet, lowest = machine["outlet"]["height_mm"], math.inf
            for flow, price, inlet, bridges in later:
                price += 0 if inlet is None else bridges[abs(inlet - outlet)]
                if price >= lowest:
                    continue
                lowest = price
                intake = -(-flow * 10_000 // passing)
                if intake <= machine["capacity_per_hour"]["jar"]:
                    height = machine["inlet"]["height_mm"]
                    tails.append((intake, price + machine["price_eur"], height))
    return min(price for _, price, _ in tails)


def check_quote(stations, models, connectors, seconds, limit=None):
    catalog, order = draw_inputs(stations, models, connectors, limit)
    write_files(catalog, order)
    pack = f"pack-{stations}-{models}-{connectors}-{limit}"
    command = [os.environ["PROGRAM"], "catalog.json", "order.json", "-o", pack]
    subprocess.run(command, check=True, timeout=seconds)

    # The sheet has the base line, each extra, and all of them together.
    extras = sum(wish["optional"] for wish in order["stations"])
    with open(f"{pack}/technical-sheet.html", encoding="utf-8") as file:
        assert file.read().count("Output is limited to") == 1 + extras + (extras > 1)

    total = lowest_total(catalog, order)
    with open(f"{pack}/offer.html", encoding="utf-8") as file:
        total_row = next(row for row in file if "<td>Total</td>" in row)
    assert f">{total:,}.00 EUR<" in total_row, (total, total_row)


# The time limits leave room for a machine that is several times slower.
check_quote(stations=30, models=30, connectors=20, seconds=60)

# A quote stays quick, whichever part of the input is huge.
for sizes in [(60, 4, 20), (6, 150, 20), (3, 10, 2_000)]:
    check_quote(*sizes, seconds=20)

# It does under a limit on connectors in a row too.
check_quote(stations=3, models=4, connectors=2_000, seconds=30, limit=3)
for limit in [3, 10, 100]:
    check_quote(stations=9, models=10, connectors=20, seconds=30, limit=limit)


def run_with_changed_models(change):
    catalog, order = draw_inputs(stations=30, models=30, connectors=20, limit=None)
    for number, machine in enumerate(catalog["models"]):
        change(machine, *divmod(number, 30))
    write_files(catalog, order)
    command = [os.environ["PROGRAM"], "catalog.json", "order.json"]
    return subprocess.run(command, capture_output=True, encoding="utf-8", timeout=60)


# Half of the extras are impossible, which leaves the most pairs to try.
def block_five_extras(machine, station, _number):
    if station % 3 == 1 and station < 15:
        machine["inlet"]["transfer"] = "neck"


summary = run_with_changed_models(block_five_extras).stdout
assert summary.count("can't be added") == 5 and "along with" not in summary, summary


# The first and the last station have different transfers, and those between them can have either.
def mismatch_the_ends(machine, station, number):
    if station == 0 or (station < 29 and number % 2 == 0):
        machine["inlet"] = machine["outlet"] = {"height_mm": 900, "transfer": "neck"}


refusal = run_with_changed_models(mismatch_the_ends).stderr
assert refusal.count("the S") == 20 and "the S29 can't all be joined" in refusal, refusal
