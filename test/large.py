#!/usr/bin/env python3
# Runs decide, timeline and account on a family of over 450, and the account in whole rupees too.
# Its branches hold 2, 3, 5 ... 59 children who stand level, so the shares' common denominator is
# beyond 64 bits. An argument of 100 makes it over 1,000.
import sys
from fractions import Fraction

from helpers import certified, nearest_rupee, run, sample_scheme

LIMIT = int(sys.argv[1]) if len(sys.argv) > 1 else 60
SIZES = [n for n in range(2, LIMIT) if all(n % d for d in range(2, n))]

# Each son's branch and share. The first son of each branch has no income certificate.
BRANCHES = {f"son {branch}.{n}": branch for branch, size in enumerate(SIZES) for n in range(size)}
SHARES = {name: Fraction(1, len(SIZES) * SIZES[branch]) for name, branch in BRANCHES.items()}
PENDING = [f"son {branch}.0" for branch in range(len(SIZES))]


def son(name):
    return {
        "name": name,
        "relation": "son",
        "other_parent": f"wife {BRANCHES[name]}",
        "birth": certified(f"2010-01-{BRANCHES[name] + 1:02}"),
        "income_certificates": [] if name in PENDING else [{"monthly": 0, "valid": {}}],
    }


def family():
    relatives = []
    for branch in range(len(SIZES)):
        relatives.append({"name": f"wife {branch}", "relation": "wife", "death": certified("2025-01-01")})
        relatives += [son(name) for name in BRANCHES if BRANCHES[name] == branch]
    rates = [{"from": "2026-03-16", "monthly": 9000}]
    pensioner = {"name": "Ram", "death": certified("2026-03-15"), "rates": rates}
    return {"pensioner": pensioner, "relatives": relatives}


def january_amounts():
    """In January 2035 a branch reaches 25 each day, so everyone's share keeps changing."""
    amounts = {}
    for name, branch in BRANCHES.items():
        days = sum(SHARES[name] * len(SIZES) / (len(SIZES) - day) for day in range(1, branch + 1))
        amount = Fraction(days * 900_000 // 31, 100)
        if amount:
            amounts[name] = amount
    return amounts


def check_decision():
    report = run("decide", sample_scheme(), family(), "--on", "2027-01-08")
    paid = {each["name"]: Fraction(**each["share"]) for each in report["recipients"]}
    held = {each["name"]: Fraction(**each["share"]) for each in report["held"]}
    assert paid == {name: share for name, share in SHARES.items() if name not in PENDING}
    assert held == {name: SHARES[name] for name in PENDING}
    assert [each["name"] for each in report["holdups"]] == PENDING


def check_timeline():
    """The whole pension is awarded until the last branch reaches 25."""
    totals = [
        sum(Fraction(**share) for payee in stage["payees"] for share in payee["award"].values())
        for stage in run("timeline", sample_scheme(), family())
    ]
    assert totals == [1] * len(SIZES) + [0]


def check_account():
    january = run("account", sample_scheme(), family(), "--through", "2035-01-31")["months"][-1]
    amounts = january_amounts()
    assert {each["name"]: (each["due"], each["held"]) for each in january["people"]} == {
        name: (0, amount) if name in PENDING else (amount, 0) for name, amount in amounts.items()
    }
    assert january["unallotted"] == 9000 - sum(amounts.values())


def check_whole_rupees():
    """No month is overspent, and each award is the nearest rupee or the one below."""
    scheme = {**sample_scheme(), "whole_rupees": True}
    months = run("account", scheme, family(), "--through", "2035-01-31")["months"]
    for month in months:
        figures = [each[kind] for each in month["people"] for kind in ("due", "held")]
        assert all(figure % 1 == 0 and figure >= 0 for figure in figures + [month["unallotted"]])
        assert sum(figures) + month["unallotted"] == month["pension"]

    awards = {each["name"]: each["due"] + each["held"] for each in months[-1]["people"]}
    amounts = january_amounts()
    assert set(awards) <= set(amounts)
    for name, amount in amounts.items():
        assert awards.get(name, 0) in (amount // 1, nearest_rupee(amount))


check_decision()
check_timeline()
check_account()
check_whole_rupees()
