#!/usr/bin/env python3
"""Runs the built program on budgets of a real size, and audits the files that it writes.

It shares no code or method with the program. The best coverage comes from a textbook simplex.
"""
import csv
import os
import random
import re
import subprocess
from collections import Counter
from fractions import Fraction
from types import SimpleNamespace

CATEGORIES = [f"category {n}" for n in range(8)]
PROJECTS = [f"project {n}" for n in range(4)]
MONTHS = "January February March April May June July August September October November December"


def month(number):
    return f"{number // 12}-{number % 12 + 1:02}"


def cents(text):
    return int(text.replace(",", "").replace(".", ""))


def invent(rng, item_count, funder_count, month_count):
    def period(shortest):
        first = rng.randrange(12)
        return range(2027 * 12 + first, 2027 * 12 + rng.randrange(first + shortest, month_count))

    items = [
        SimpleNamespace(name=f"item {n}", project=PROJECTS[n % 4], months=period(1),
                        category=CATEGORIES[n] if n < 8 else rng.choice(CATEGORIES),
                        cents=rng.randrange(1000, 200_000))
        for n in range(item_count)
    ]
    fair_share = sum(item.cents * len(item.months) for item in items) // funder_count
    funders = []
    for n in range(funder_count):
        order = rng.sample(CATEGORIES, 8)
        funders.append(SimpleNamespace(
            name=f"fund{n}", months=period(6), year_start=rng.randrange(12),
            ceiling=int(fair_share * rng.uniform(0.3, 3)),
            headings={"Staff": order[:2], "Other": order[2:4], "Overhead": order[4:7]},
            rate=rng.choice([500, 750, 1000, 1500, 2000, rng.randrange(4000)]),
            base=rng.choice(["direct costs", "the request"]),
            projects=rng.sample(PROJECTS, rng.choice([2, 4])),
            excludes=[rng.choice(CATEGORIES), rng.choice(items).name]))
    return items, funders


def budget_file(items, funders):
    lines = ["charity: Audit"]
    for item in items:
        lines += [f"cost: {item.name}", f"project: {item.project}", f"category: {item.category}",
                  f"{month(item.months[0])} to {month(item.months[-1])}: {item.cents / 100:.2f} a month"]
    for funder in funders:
        lines += [f"funder: {funder.name}", f"ceiling: {funder.ceiling / 100:.2f}",
                  f"period: {month(funder.months[0])} to {month(funder.months[-1])}",
                  f"year starts: {MONTHS.split()[funder.year_start]}",
                  f"overhead limit: {funder.rate / 100}% of {funder.base}",
                  f"projects: {', '.join(funder.projects)}", f"excludes: {', '.join(funder.excludes)}"]
        for title, names in funder.headings.items():
            label = "overhead heading" if title == "Overhead" else "heading"
            lines.append(f"{label}: {title} = {', '.join(names)}")
    return "\n".join(lines)


def heading(funder, item, when):
    """Returns the heading under which a funder can be charged for a cost, or None."""
    if when in funder.months and item.project in funder.projects:
        if item.name not in funder.excludes and item.category not in funder.excludes:
            return next((t for t, names in funder.headings.items() if item.category in names), None)


def overhead_excess(funder, overhead, direct):
    return overhead * 10_000 - funder.rate * (direct + overhead * (funder.base == "the request"))


def most_coverable(items, funders):
    """Returns the most that could be covered if cents could be split."""
    pools = Counter()
    for item in items:
        for when in item.months:
            titles = [heading(funder, item, when) for funder in funders]
            pools[tuple(title and title == "Overhead" for title in titles)] += item.cents
    shares = [(pool, at) for pool in pools for at in range(len(funders)) if pool[at] is not None]
    rows = [[int(p == pool) for p, _ in shares] + [total] for pool, total in pools.items()]
    for at, funder in enumerate(funders):
        rows.append([int(a == at) for _, a in shares] + [funder.ceiling])
        rows.append([overhead_excess(funder, p[at], not p[at]) if a == at else 0 for p, a in shares] + [0])
    count = len(rows)
    rows = [row[:-1] + [int(n == at) for n in range(count)] + row[-1:] for at, row in enumerate(rows)]
    rows.append([-1] * len(shares) + [0] * (count + 1))
    basis = list(range(len(shares), len(shares) + count))
    while (column := next((c for c, gain in enumerate(rows[-1]) if gain < 0), None)) is not None:
        _, _, at = min((Fraction(row[-1]) / row[column], basis[at], at)
                       for at, row in enumerate(rows[:-1]) if row[column] > 0)
        pivot = [x and Fraction(x) / rows[at][column] for x in rows[at]]
        rows = [[x - row[column] * y if y else x for x, y in zip(row, pivot)] if row[column] else row
                for row in rows]
        rows[at], basis[at] = pivot, column
    return rows[-1][-1]


def read_sheet(path):
    with open(path, encoding="utf-8-sig", newline="") as file:
        return list(csv.reader(file))


def read_table(sheet, corner):
    start = next(at for at, row in enumerate(sheet) if row[0] == corner and len(row) > 1)
    end = next(at for at in range(start, len(sheet)) if sheet[at][0] == "Total")
    return {row[0]: row[1:] for row in sheet[start + 1:end + 1]}


def read_shares(sheet):
    """Returns what an application's notes ask for each item."""
    shares = Counter()
    for row in sheet:
        if note := re.match(r"(item \d+) \(.*?\): (\S+) for .*? We ask you for (all|none|[\d,]+\.\d\d)", row[0]):
            shares[note[1]] = cents({"all": note[2], "none": "0"}.get(note[3], note[3]))
    return shares


def audit_application(funder, items, sheet):
    table = {title: list(map(cents, row)) for title, row in read_table(sheet, "Heading").items()}
    total = table.pop("Total")
    assert total == [sum(column) for column in zip(*table.values())]
    assert total[2] <= funder.ceiling
    assert overhead_excess(funder, table["Overhead"][2], total[2] - table["Overhead"][2]) <= 0
    assert total[1] == cents(read_table(sheet, "Funder")["Total"][2])

    shares, eligible, by_heading = read_shares(sheet), Counter(), Counter()
    first_year = (funder.months[0] - funder.year_start) // 12
    for item in items:
        months = [when for when in item.months if heading(funder, item, when)]
        assert shares[item.name] <= item.cents * len(months)
        for when in months:
            eligible[heading(funder, item, when), (when - funder.year_start) // 12 - first_year] += item.cents
        if months:
            by_heading[heading(funder, item, months[0])] += shares[item.name]
    for title, (full_cost, _, asked, *years) in table.items():
        assert asked == sum(years) == by_heading[title]
        assert full_cost == sum(eligible[title, year] for year in range(len(years)))
        assert all(0 <= amount <= eligible[title, year] for year, amount in enumerate(years))
    return total[2]


def audit(folder, items, funders):
    with open(f"{folder}.txt", "w") as file:
        file.write(budget_file(items, funders))
    subprocess.run([os.environ["PROGRAM"], f"{folder}.txt", "--out", folder], check=True, timeout=120)
    sheets = {f.name: read_sheet(f"{folder}/applications/{f.name}.csv") for f in funders}
    requests = {f.name: audit_application(f, items, sheets[f.name]) for f in funders}
    requested = Counter()
    for name, sheet in sheets.items():
        listed = {other: cents(row[1]) for other, row in read_table(sheet, "Funder").items()}
        assert listed.pop("Total") == sum(listed.values())
        assert listed == {other: amount for other, amount in requests.items() if other != name}
        requested.update(read_shares(sheet))
    gaps = read_table(read_sheet(f"{folder}/private/gaps.csv"), "Cost")
    for item in items:
        gap = cents(gaps[f"{item.name} ({item.project})"][2])
        assert gap >= 0 and requested[item.name] + gap == item.cents * len(item.months)
    return sum(requests.values())


for seed in range(30):
    items, funders = invent(random.Random(seed), item_count=20, funder_count=5, month_count=30)
    # Rounding a funder's direct costs and overhead down to whole cents loses less than three cents.
    assert 0 <= most_coverable(items, funders) - audit(f"usual-{seed}", items, funders) < 3 * len(funders)

audit("many-costs", *invent(random.Random(0), item_count=3000, funder_count=5, month_count=72))
audit("many-funders", *invent(random.Random(0), item_count=200, funder_count=15, month_count=36))
