#!/usr/bin/env python3
# Runs both commands on a family of over 450. Its branches hold 2, 3, 5 ... 59 children who stand
# level, so the shares' common denominator is beyond 64 bits. An argument of 100 makes it over 1,000.
import json
import os
import subprocess
import sys
from fractions import Fraction

limit = int(sys.argv[1]) if len(sys.argv) > 1 else 60
sizes = [n for n in range(2, limit) if all(n % d for d in range(2, n))]
scheme = os.path.join(os.path.dirname(__file__), "..", "examples", "scheme.json")


def certified(day):
    return {"on": day, "certified": True}


def run(command, *options):
    arguments = [os.environ["PROGRAM"], command, scheme, "family.json", "--json", *options]
    return json.loads(subprocess.check_output(arguments))


relatives, paid, held = [], {}, {}
for branch, size in enumerate(sizes):
    mother = f"wife {branch}"
    relatives.append({"name": mother, "relation": "wife", "death": certified("2025-01-01")})
    for child in range(size):
        name = f"son {branch}.{child}"
        is_pending = child == 0
        relatives.append({
            "name": name,
            "relation": "son",
            "other_parent": mother,
            "birth": certified(f"2010-01-{branch + 1:02}"),
            "income_certificates": [] if is_pending else [{"monthly": 0, "valid": {}}],
        })
        (held if is_pending else paid)[name] = Fraction(1, len(sizes) * size)

with open("family.json", "w") as file:
    pensioner = {"name": "Ram", "death": certified("2026-03-15")}
    json.dump({"pensioner": pensioner, "relatives": relatives}, file)

report = run("decide", "--on", "2027-01-08")
assert {each["name"]: Fraction(**each["share"]) for each in report["recipients"]} == paid
assert {each["name"]: Fraction(**each["share"]) for each in report["held"]} == held
assert [each["name"] for each in report["holdups"]] == list(held)

# The branches reach 25 on consecutive days.
totals = [
    sum(Fraction(**share) for payee in stage["payees"] for share in payee["award"].values())
    for stage in run("timeline")
]
assert totals == [1] * len(sizes) + [0]
