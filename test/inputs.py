# Builds and writes the two files for large.py and side_by_side.py. The product is "jar".
import json


def article(id, price, capacity):
    return {
        "id": id,
        "name": id,
        "price_eur": price,
        "capacity_per_hour": {"jar": capacity},
        "utilities": {"power_kw": 1},
    }


def conveyor(number, price, capacity, reach):
    return article(f"C{number}", price, capacity) | {
        "kind": "conveyor",
        "max_rise_mm": reach,
        "max_drop_mm": reach,
    }


def catalog_of(limit, **articles):
    catalog = {"supplier": "Müller"} | articles
    if limit is not None:
        catalog["max_connectors_in_a_row"] = limit
    return catalog


# The stations are S0, S1 and so on, and every third one is optional.
def order_of(station_count, target):
    return {
        "offer_number": "1",
        "date": "2027-01-07",
        "customer": "Ann",
        "product": "jar",
        "target_per_hour": target,
        "stations": [{"station": f"S{n}", "optional": n % 3 == 1} for n in range(station_count)],
    }


def write_files(catalog, order):
    for name, contents in [("catalog.json", catalog), ("order.json", order)]:
        with open(name, "w") as file:
            json.dump(contents, file)
