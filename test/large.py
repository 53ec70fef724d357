#!/usr/bin/env python3
# Quotes a line far larger than a real one: 30 stations, 10 of them optional, with 30 models each.
# Dearer models reject less, which leaves the search as many trade-offs as it can have.
import json
import os
import random
import subprocess

rng = random.Random(1)


def article(id, price):
    return {
        "id": id,
        "name": id,
        "price_eur": price,
        "capacity_per_hour": {"jar": rng.randrange(30_000, 90_000)},
        "utilities": {"power_kw": 1},
    }


def model(station, number):
    rejects = rng.randrange(300)
    return article(f"M{station}-{number}", 200_000 - 300 * rejects + rng.randrange(5_000)) | {
        "station": f"S{station}",
        "reject_percent": rejects / 100,
        "inlet": {"height_mm": rng.randrange(700, 1_500)},
        "outlet": {"height_mm": rng.randrange(700, 1_500)},
    }


def connector(number):
    reach = rng.randrange(20, 400)
    return article(f"C{number}", 500 + 20 * reach) | {
        "kind": "conveyor",
        "max_rise_mm": reach,
        "max_drop_mm": reach,
    }


catalog = {
    "supplier": "Müller",
    "models": [model(station, number) for station in range(30) for number in range(30)],
    "connectors": [connector(number) for number in range(20)],
}
order = {
    "offer_number": "1",
    "date": "2027-01-07",
    "customer": "Ann",
    "product": "jar",
    "target_per_hour": 30_000,
    "stations": [{"station": f"S{n}", "optional": n % 3 == 1} for n in range(30)],
}
for name, contents in [("catalog.json", catalog), ("order.json", order)]:
    with open(name, "w") as file:
        json.dump(contents, file)

subprocess.run([os.environ["PROGRAM"], "catalog.json", "order.json", "-o", "pack"], check=True)
with open("pack/technical-sheet.html", encoding="utf-8") as file:
    assert file.read().count("Output is limited to") == 12  # The base, each extra, and all together.
