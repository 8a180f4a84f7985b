#!/usr/bin/env python3
# Accounts for twenty wives over sixty years, with yearly rates and papers, half-yearly relief and
# monthly payments. Each wife's paper lapses for a day every year. The account is checked to the
# paisa, in whole rupees, and with every claim rejected.
import calendar
from datetime import date, timedelta
from fractions import Fraction

from helpers import certified, nearest_rupee, run, sample_scheme

YEARS = range(2026, 2086)
MONTHS = [(year, month) for year in YEARS for month in range(1, 13)]
RATES = {year: 9000 + year for year in YEARS}
RELIEF = {(year, half): (year - 2026) * 6 + half for year in YEARS for half in (1, 7)}
WIVES = [f"wife {n}" for n in range(20)]


def lapse(year, wife):
    return date(year, 1, 2) + timedelta(days=18 * wife)


def exact_pension(year, month):
    return Fraction(RATES[year] * (100 + RELIEF[year, 1 if month < 7 else 7]), 100)


def down_to_paisa(amount):
    return Fraction(amount * 100 // 1, 100)


def entry(wife, rejection):
    periods = [
        {"from": str(lapse(year - 1, wife) + timedelta(1)), "until": str(lapse(year, wife) - timedelta(1))}
        for year in range(2026, 2087)
    ]
    return {
        "name": WIVES[wife],
        "relation": "wife",
        "rejection": rejection,
        "papers": [{"name": "proof of marriage", "valid": period} for period in periods],
        "payments": [{"amount": 100, "through": f"{year}-{month:02}-28"} for year, month in MONTHS],
    }


def account_for(whole_rupees=False, rejection=None):
    relief = [{"from": f"{y}-{m:02}-01", "percent": percent} for (y, m), percent in RELIEF.items()]
    scheme = {**sample_scheme(), "relief": relief, "whole_rupees": whole_rupees}
    rates = [{"from": f"{year}-01-01", "monthly": monthly} for year, monthly in RATES.items()]
    family = {
        "pensioner": {"name": "Ram", "death": certified("2025-12-31"), "rates": rates},
        "relatives": [entry(wife, rejection) for wife in range(20)],
    }

    # It takes well under a second. The limit leaves room for a slow, busy machine.
    return run("account", scheme, family, "--through", "2085-12-31", timeout=10)


def check_to_the_paisa(account):
    assert [each["name"] for each in account["people"]] == WIVES
    assert len(account["months"]) == 720
    for wife, balance in enumerate(account["people"]):
        due = held = 0
        for year, month in MONTHS:
            length = calendar.monthrange(year, month)[1]
            share = exact_pension(year, month) / 20
            paid = down_to_paisa(share * (length - (lapse(year, wife).month == month)) / length)
            due += paid
            held += down_to_paisa(share) - paid
        assert (balance["due"], balance["held"], balance["to_pay"]) == (due, held, due - 72_000)

    assert account["lacking_before_rejection"] == []
    assert [(each["name"], each["from"], each["through"]) for each in account["holdups"]] == [
        (WIVES[n], str(lapse(year, n)), str(lapse(year, n))) for n in range(20) for year in YEARS
    ]


def check_whole_rupees(account, lapses):
    """The twenty equal awards all go up, or else all go down so that the month fits."""
    assert account["holdups"] == lapses and len(account["months"]) == 720
    for (year, month), listed in zip(MONTHS, account["months"]):
        exact = exact_pension(year, month)
        pension, award = nearest_rupee(exact), nearest_rupee(exact / 20)
        if 20 * award > pension:
            award = exact // 20
        assert (listed["pension"], listed["unallotted"]) == (pension, pension - 20 * award)
        assert [each["due"] + each["held"] for each in listed["people"]] == [award] * 20


def check_all_rejected(account, lapses):
    """The same lapses are no longer holdups, but are still named."""
    assert account["holdups"] == []
    assert account["lacking_before_rejection"] == lapses


in_paise = account_for()
check_to_the_paisa(in_paise)
check_whole_rupees(account_for(whole_rupees=True), in_paise["holdups"])
check_all_rejected(account_for(rejection=certified("2086-01-01")), in_paise["holdups"])
