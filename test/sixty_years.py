#!/usr/bin/env python3
# Accounts for twenty relatives over sixty years, with yearly rates and papers, half-yearly relief
# and monthly payments. Each wife's paper lapses for a day every year.
import calendar
import json
import os
import subprocess
from datetime import date, timedelta
from fractions import Fraction

years = range(2026, 2086)
rates = {year: 9000 + year for year in years}
relief = {(year, half): (year - 2026) * 6 + half for year in years for half in (1, 7)}
wives = [f"wife {n}" for n in range(20)]


def lapse(year, wife):
    return date(year, 1, 2) + timedelta(days=18 * wife)


def entry(wife):
    periods = [
        {"from": str(lapse(year - 1, wife) + timedelta(1)), "until": str(lapse(year, wife) - timedelta(1))}
        for year in range(2026, 2087)
    ]
    return {
        "name": wives[wife],
        "relation": "wife",
        "papers": [{"name": "proof of marriage", "valid": period} for period in periods],
        "payments": [{"amount": 100, "through": f"{y}-{m:02}-28"} for y in years for m in range(1, 13)],
    }


with open(os.path.join(os.path.dirname(__file__), "..", "examples", "scheme.json")) as file:
    scheme = json.load(file)
scheme["relief"] = [{"from": f"{y}-{m:02}-01", "percent": percent} for (y, m), percent in relief.items()]
pensioner = {
    "name": "Ram",
    "death": {"on": "2025-12-31", "certified": True},
    "rates": [{"from": f"{year}-01-01", "monthly": monthly} for year, monthly in rates.items()],
}
with open("scheme.json", "w") as file:
    json.dump(scheme, file)
with open("family.json", "w") as file:
    json.dump({"pensioner": pensioner, "relatives": [entry(n) for n in range(20)]}, file)

# It takes well under a second. The limit leaves room for a slow, busy machine.
command = [os.environ["PROGRAM"], "account", "scheme.json", "family.json", "--through", "2085-12-31", "--json"]
account = json.loads(subprocess.check_output(command, timeout=10), parse_float=Fraction)

for wife, balance in enumerate(account["people"]):
    due = held = 0
    for year in years:
        for month in range(1, 13):
            length = calendar.monthrange(year, month)[1]
            share = Fraction(rates[year] * (100 + relief[year, 1 if month < 7 else 7]), 20)
            paise = share * (length - (lapse(year, wife).month == month)) // length
            due += Fraction(paise, 100)
            held += Fraction(share // 1 - paise, 100)
    assert (balance["due"], balance["held"], balance["to_pay"]) == (due, held, due - 72_000)

assert [each["name"] for each in account["people"]] == wives
assert len(account["months"]) == 720
assert [(each["name"], each["from"], each["through"]) for each in account["holdups"]] == [
    (wives[n], str(lapse(year, n)), str(lapse(year, n))) for n in range(20) for year in years
]

# In whole rupees, the twenty equal awards all go up, or else all go down so that the month fits.
with open("scheme.json", "w") as file:
    json.dump({**scheme, "whole_rupees": True}, file)
whole = json.loads(subprocess.check_output(command, timeout=10), parse_float=Fraction)

assert whole["holdups"] == account["holdups"] and len(whole["months"]) == 720
for at, entry in enumerate(whole["months"]):
    year, month = 2026 + at // 12, 1 + at % 12
    exact = Fraction(rates[year] * (100 + relief[year, 1 if month < 7 else 7]), 100)
    pension, award = (exact + Fraction(1, 2)) // 1, (exact / 20 + Fraction(1, 2)) // 1
    if 20 * award > pension:
        award = exact // 20
    assert (entry["pension"], entry["unallotted"]) == (pension, pension - 20 * award)
    assert [each["due"] + each["held"] for each in entry["people"]] == [award] * 20

# Once every claim is rejected, the same lapses are no longer holdups, but are still named.
order = {"on": "2086-01-01", "certified": True}
with open("family.json") as file:
    family = json.load(file)
with open("family.json", "w") as file:
    json.dump({**family, "relatives": [{**each, "rejection": order} for each in family["relatives"]]}, file)
rejected = json.loads(subprocess.check_output(command, timeout=10), parse_float=Fraction)

assert account["lacking_before_rejection"] == [] == rejected["holdups"]
assert rejected["lacking_before_rejection"] == account["holdups"]
