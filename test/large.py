#!/usr/bin/env python3
# Runs each command on a family of over 450. Its branches hold 2, 3, 5 ... 59 children who stand
# level, so the shares' common denominator is beyond 64 bits. An argument of 100 makes it over 1,000.
import json
import os
import subprocess
import sys
from fractions import Fraction

limit = int(sys.argv[1]) if len(sys.argv) > 1 else 60
sizes = [n for n in range(2, limit) if all(n % d for d in range(2, n))]
scheme = os.path.join(os.path.dirname(__file__), "..", "examples", "scheme.json")


def certified(day):
    return {"on": day, "certified": True}


def run(command, *options):
    arguments = [os.environ["PROGRAM"], command, scheme, "family.json", "--json", *options]
    return json.loads(subprocess.check_output(arguments), parse_float=Fraction)


rates = [{"from": "2026-03-16", "monthly": 9000}]
relatives, paid, held = [], {}, {}
for branch, size in enumerate(sizes):
    mother = f"wife {branch}"
    relatives.append({"name": mother, "relation": "wife", "death": certified("2025-01-01")})
    for child in range(size):
        name = f"son {branch}.{child}"
        is_pending = child == 0
        relatives.append({
            "name": name,
            "relation": "son",
            "other_parent": mother,
            "birth": certified(f"2010-01-{branch + 1:02}"),
            "income_certificates": [] if is_pending else [{"monthly": 0, "valid": {}}],
        })
        (held if is_pending else paid)[name] = Fraction(1, len(sizes) * size)

with open("family.json", "w") as file:
    pensioner = {"name": "Ram", "death": certified("2026-03-15"), "rates": rates}
    json.dump({"pensioner": pensioner, "relatives": relatives}, file)

report = run("decide", "--on", "2027-01-08")
assert {each["name"]: Fraction(**each["share"]) for each in report["recipients"]} == paid
assert {each["name"]: Fraction(**each["share"]) for each in report["held"]} == held
assert [each["name"] for each in report["holdups"]] == list(held)

# The branches reach 25 on consecutive days.
totals = [
    sum(Fraction(**share) for payee in stage["payees"] for share in payee["award"].values())
    for stage in run("timeline")
]
assert totals == [1] * len(sizes) + [0]

# In January 2035 a branch drops out each day, so everyone's share keeps changing.
january = run("account", "--through", "2035-01-31")["months"][-1]
expected = {}
for name, share in {**paid, **held}.items():
    branch = int(name.split()[1].split(".")[0])
    days = sum(share * len(sizes) / (len(sizes) - day) for day in range(1, branch + 1))
    amount = Fraction(days * 900_000 // 31, 100)
    if amount:
        expected[name] = (amount, 0) if name in paid else (0, amount)
assert {each["name"]: (each["due"], each["held"]) for each in january["people"]} == expected
assert january["unallotted"] == 9000 - sum(sum(each) for each in expected.values())

# In whole rupees no month is overspent, and each award is the nearest rupee or the one below.
with open(scheme) as file:
    whole_scheme = {**json.load(file), "whole_rupees": True}
scheme = "scheme.json"
with open(scheme, "w") as file:
    json.dump(whole_scheme, file)

months = run("account", "--through", "2035-01-31")["months"]
for month in months:
    figures = [each[kind] for each in month["people"] for kind in ("due", "held")]
    assert all(figure % 1 == 0 and figure >= 0 for figure in figures + [month["unallotted"]])
    assert sum(figures) + month["unallotted"] == month["pension"]

awards = {each["name"]: each["due"] + each["held"] for each in months[-1]["people"]}
assert set(awards) <= set(expected)
for name, (due, held) in expected.items():
    amount = due + held
    assert awards.get(name, 0) in (amount // 1, (amount + Fraction(1, 2)) // 1)
