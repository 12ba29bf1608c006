#!/usr/bin/env python3
"""Runs the built program on budgets of a real size, and audits the files that it writes.

It shares no code or method with the program. The best coverage comes from a textbook simplex.
"""
import copy
import csv
import itertools
import json
import os
import random
import re
import subprocess
from collections import Counter, defaultdict
from fractions import Fraction
from pathlib import Path
from types import SimpleNamespace

CATEGORIES = [f"category {n}" for n in range(8)]
PROJECTS = [f"project {n}" for n in range(4)]
MONTHS = "January February March April May June July August September October November December".split()
OVERHEAD = ["Overhead", "Admin"]
NOTE = (r"(.*): (\S+) for (.*?)\. {} (all of it|none of it|\S+\d)(?:, toward (.*?))?\."
        r"((?: \w+ has awarded \S+\.)*)(?: We're asking (.*)\.)?")
CLOSED = {"Pending": "has been sent its application", "Awarded": "has made its award", "Declined": "declined"}

# The audits return which of these they saw, so that a batch of budgets can't pass by missing one.
TERM_REASONS = {"excludes it", "funds other projects", "has no heading for it", "doesn't fund this period",
                "is at its ceiling", "is at its limit on overhead"}
STATUS_REASONS = set(CLOSED.values())
MINIMUM_REASON = "has a minimum"
OTHER_FUNDING = {"no other is asked", "another is asked for nothing", "another is asked only for other costs",
                 "another is asked for these costs"}


def month(number):
    return f"{number // 12}-{number % 12 + 1:02}"


def cents(text):
    return int(text.replace(",", "").replace(".", ""))


def money(amount):
    return f"{amount // 100:,}.{amount % 100:02}"


def invent_period(rng, shortest, month_count):
    first = rng.randrange(12)
    return range(2027 * 12 + first, 2027 * 12 + rng.randrange(first + shortest, month_count))


def invent_item(rng, n, month_count):
    """Each name is used in two projects. `cents` has the cost in each month."""
    item = SimpleNamespace(name=f"item {n // 2}", project=PROJECTS[n % 4], cents={})
    item.label = f"{item.name} ({item.project})"
    item.category = CATEGORIES[n] if n < 8 else rng.choice(CATEGORIES + [None])
    item.lines = [f"project: {item.project}"] + [f"category: {item.category}"] * bool(item.category)
    months = invent_period(rng, 1, month_count)
    cut = rng.randint(1, 2 * len(months))
    for run in filter(None, [months[:cut], months[cut + rng.randrange(2):]]):
        span, amount = f"{month(run[0])} to {month(run[-1])}", rng.randrange(1000, 200_000)
        if rng.random() < 0.5:
            item.lines.append(f"{span}: {money(amount)} a month")
            item.cents.update((when, amount) for when in run)
        else:
            total = amount * len(run) + rng.randrange(len(run))
            item.lines.append(f"{span}: {money(total)} in total")
            item.cents.update((when, len(range(at, total, len(run)))) for at, when in enumerate(run))
    return item


def invent_funder(rng, n, items, fair_share, month_count):
    """A funder's terms are its fields. `layout` and `cuts` only say how `funder_lines` writes them."""
    item_names = sorted({item.name for item in items})
    funder = SimpleNamespace(name=f"fund{n}", months=invent_period(rng, 6, month_count),
                             ceiling=int(fair_share * rng.uniform(0.3, 3)), minimum=0,
                             status="Planned", folder=None, award=None)
    states_year = rng.random() < 0.8
    funder.year_start = rng.randrange(12) if states_year else funder.months[0] % 12

    order = rng.sample(CATEGORIES, 8)
    funder.headings = {"Staff": order[:2], "Other": order[2:4], "Overhead": order[4:6], "Admin": order[6:7]}
    for name in rng.sample(item_names, rng.randrange(4)) + rng.sample(PROJECTS, rng.randrange(3)):
        rng.choice(list(funder.headings.values())).append(name)

    funder.base = rng.choice(["direct costs", "the request"] * 2 + ["an amount", None])
    if funder.base == "an amount":
        funder.most = rng.randrange(funder.ceiling // 5)
    elif funder.base:
        funder.rate = rng.choice([500, 750, 1000, 1500, 2000, rng.randrange(4000)])

    funder.projects = rng.sample(PROJECTS, rng.choice([0, 2, 4]))
    funder.excludes = [rng.choice(names) for names, chance in
                       [(CATEGORIES, 0.8), (item_names, 0.8), (PROJECTS, 0.3)] if rng.random() < chance]
    funder.cuts = {label: rng.randrange(3) for label in ["projects", "excludes"]}
    funder.layout = [term for term in term_lines(funder)
                     if term != "minimum" and (term != "year starts" or states_year)]
    return funder


def name_lines(label, names, cut):
    """Spreads a list of names over one or two lines, in another case."""
    return [f"{label}: {', '.join(part).upper()}" for part in [names[:cut], names[cut:]] if part]


def term_lines(funder):
    """Returns a line for each of a funder's terms, under the key that `layout` knows it by."""
    lines = {"period": f"period: {month(funder.months[0])} to {month(funder.months[-1])}",
             "ceiling": f"ceiling: {money(funder.ceiling)}",
             "minimum": f"minimum: {money(funder.minimum)}",
             "year starts": f"year starts: {MONTHS[funder.year_start]}"}
    for title, names in funder.headings.items():
        label = "overhead heading" if title in OVERHEAD else "heading"
        lines[title] = f"{label}: {title} = {', '.join(names)}"
    if funder.base:
        limit = money(funder.most) if funder.base == "an amount" else f"{funder.rate / 100}% of {funder.base}"
        lines["overhead limit"] = f"overhead limit: {limit}"
    for label, names in [("projects", funder.projects), ("excludes", funder.excludes)]:
        for at, line in enumerate(name_lines(label, names, funder.cuts[label])):
            lines[label, at] = line
    return lines


def funder_lines(funder):
    terms = term_lines(funder)
    lines = [f"funder: {funder.name}"] + [terms[term] for term in funder.layout]
    if funder.folder:
        lines.append(f"sent: {funder.folder}")
    if funder.status == "Declined":
        lines.append("decision: declined")
    if funder.status == "Awarded":
        lines.append(f"decision: awarded {money(funder.award)}" if funder.award else "decision: awarded")
    return lines


def invent(rng, item_count, funder_count, month_count):
    items = [invent_item(rng, n, month_count) for n in range(item_count)]
    fair_share = sum(sum(item.cents.values()) for item in items) // funder_count
    funders = [invent_funder(rng, n, items, fair_share, month_count) for n in range(funder_count)]
    for item in items:
        rng.shuffle(item.lines)
    for funder in funders:
        rng.shuffle(funder.layout)
    return items, funders


def add_minimums(rng, funders):
    """Gives up to three funders a minimum, which may be as much as the ceiling."""
    for funder in rng.sample(funders, min(3, len(funders))):
        funder.minimum = rng.choice([funder.ceiling, rng.randrange(funder.ceiling), rng.randrange(funder.ceiling // 3)])
        funder.layout.insert(rng.randrange(len(funder.layout)), "minimum")


def list_lines(rng, lists):
    """Writes each list's names in another order, and mixes the lists' lines."""
    lines = []
    for label, names in lists.items():
        lines += name_lines(label, rng.sample(sorted(names), len(names)), rng.randrange(len(names)))
    return rng.sample(lines, len(lines))


def budget_file(items, funders, opening=()):
    lines = ["charity: Audit", *opening]
    for item in items:
        lines += [f"cost: {item.name}"] + item.lines
    for funder in funders:
        lines += funder_lines(funder)
    return "\n".join(lines)


def heading(funder, item, when):
    """Returns the heading under which a funder can be charged for a cost, or None."""
    names = [item.name, item.category, item.project]
    if when in funder.months and item.project in (funder.projects or PROJECTS):
        if not any(name in funder.excludes for name in names):
            return next((t for name in names for t, listed in funder.headings.items() if name in listed), None)


def overhead_rule(funder):
    """Returns (a, b, most), for a limit of `a * overhead + b * direct <= most`."""
    if funder.base is None:
        return 0, 0, 0
    if funder.base == "an amount":
        return 1, 0, funder.most
    return 10_000 - funder.rate * (funder.base == "the request"), -funder.rate, 0


def allows(funder, overhead, direct):
    per_overhead, per_direct, most = overhead_rule(funder)
    return overhead * per_overhead + direct * per_direct <= most


def most_coverable(items, funders):
    """Returns the most that could be covered if cents could be split, whichever minimums are met."""
    choices = itertools.product(*([[funder], []] if funder.minimum else [[funder]] for funder in funders))
    return max(most_coverable_by_all(items, sum(choice, [])) for choice in choices)


def most_coverable_by_all(items, funders):
    """The same, if each of these funders has to be asked for its minimum. It's 0 if they can't be."""
    pools = Counter()
    for item in items:
        for when, amount in item.cents.items():
            titles = [heading(funder, item, when) for funder in funders]
            pools[tuple(title and title in OVERHEAD for title in titles)] += amount
    shares = [(pool, at) for pool in pools for at in range(len(funders)) if pool[at] is not None]
    rows = [[int(p == pool) for p, _ in shares] + [total] for pool, total in pools.items()]
    for at, funder in enumerate(funders):
        rows.append([int(a == at) for _, a in shares] + [funder.ceiling])
        per_overhead, per_direct, most = overhead_rule(funder)
        rows.append([(a == at) * (per_overhead if p[at] else per_direct) for p, a in shares] + [most])

    # One more variable for each minimum is how much of it is met, which outweighs all that's covered.
    minimums, weight = [(at, funder.minimum) for at, funder in enumerate(funders) if funder.minimum], 10 ** 12
    rows = [row[:-1] + [0] * len(minimums) + row[-1:] for row in rows]
    for at, minimum in minimums:
        met = [int(a == at) for a, _ in minimums]
        rows += [[0] * len(shares) + met + [minimum], [-(a == at) for _, a in shares] + met + [0]]
    count, gains = len(rows), [-1] * len(shares) + [-weight] * len(minimums)
    rows = [row[:-1] + [int(n == at) for n in range(count)] + row[-1:] for at, row in enumerate(rows)]
    rows.append(gains + [0] * (count + 1))
    basis = list(range(len(gains), len(gains) + count))
    while (column := next((c for c, gain in enumerate(rows[-1]) if gain < 0), None)) is not None:
        _, _, at = min((Fraction(row[-1]) / row[column], basis[at], at)
                       for at, row in enumerate(rows[:-1]) if row[column] > 0)
        pivot = [x and Fraction(x) / rows[at][column] for x in rows[at]]
        rows = [[x - row[column] * y if y else x for x, y in zip(row, pivot)] if row[column] else row
                for row in rows]
        rows[at], basis[at] = pivot, column
    return max(rows[-1][-1] - weight * sum(minimum for _, minimum in minimums), 0)


def read_sheet(path):
    """Reads a page's spreadsheet, and checks that its plain text has the same words and figures."""
    with open(f"{path}.csv", encoding="utf-8-sig", newline="") as file:
        sheet = list(csv.reader(file))
    with open(f"{path}.txt", encoding="utf-8") as file:
        words = [word for word in file.read().replace(",", "").split() if word.strip("-")]
    assert words == " ".join(cell for row in sheet for cell in row).replace(",", "").split()
    return sheet


def read_table(sheet, corner):
    start = next(at for at, row in enumerate(sheet) if row[0] == corner and len(row) > 1)
    end = next(at for at in range(start, len(sheet)) if sheet[at][0] == "Total")
    return {row[0]: row[1:] for row in sheet[start + 1:end + 1]}


def read_months(text):
    """Reads "Jan 2027 to Mar 2027, Jun 2027"."""
    months = []
    for run in text.split(", "):
        ends = [int(end[4:]) * 12 + [name[:3] for name in MONTHS].index(end[:3]) for end in run.split(" to ")]
        months += range(ends[0], ends[-1] + 1)
    return months


def read_notes(sheet, is_award):
    """Returns an application's note on each item. `charged` has the months that it asks for."""
    notes, title = {}, None
    for text, *_ in sheet[sheet.index(["Notes"]):]:
        if text.endswith(":"):
            title = text[:-1]
        elif text.startswith("item"):
            pattern = NOTE.format("You have awarded" if is_award else "We ask you for")
            label, cost, months, share, charged, awards, others = re.fullmatch(pattern, text).groups()
            awards = re.findall(r"(\w+) has awarded (\S+)\.", awards)
            assert label not in notes
            share = cents({"all of it": cost, "none of it": "0"}.get(share, share))
            others = [other.split(" for ") for other in others.split(" and ")] if others else []
            notes[label] = SimpleNamespace(
                title=title, cost=cents(cost), months=read_months(months), share=share,
                charged=read_months(charged or months) if share else [],
                others={name: cents(amount) for name, amount in others + awards}, awarded=dict(awards).keys())
    return notes


def cost_in(item, months):
    return sum(item.cents[when] for when in months)


def audit_application(funder, items, sheet):
    table = {title: list(map(cents, row)) for title, row in read_table(sheet, "Heading").items()}
    total = table.pop("Total")
    overhead = sum(table[title][2] for title in OVERHEAD)
    assert total == [sum(column) for column in zip(*table.values())]
    assert total[2] <= funder.ceiling and allows(funder, overhead, total[2] - overhead)
    is_award = funder.status == "Awarded"
    assert is_award or not 0 < total[2] < funder.minimum
    meets = [[f"The request meets your minimum of {money(funder.minimum)}."]] * bool(
        funder.minimum and total[2] and not is_award)
    assert [row for row in sheet if "minimum" in row[0]] == meets
    assert sheet[1][0].startswith(f"{'You have awarded' if is_award else 'We request'} {money(total[2])} for ")
    assert not (is_award and re.search("We request|[Ww]e ask |Asked of you|[Tt]he request", str(sheet)))
    assert any(re.match(rf"Overhead \(.*\) comes to {money(overhead)}\b", row[0]) for row in sheet)
    promised = [row[0].split(": ")[1][:-1] for row in sheet if row[0].startswith("As your terms require")]
    assert [name for names in promised for name in sorted(names.split(", "))] == sorted(funder.excludes)

    years = sorted({(when - funder.year_start) // 12 for when in funder.months})
    header = next(row for row in sheet if row[0] == "Heading")
    assert header[4:] == [f"FY {year}" + f"/{(year + 1) % 100}" * (funder.year_start > 0) for year in years]
    notes, eligible, charged = read_notes(sheet, is_award), Counter(), Counter()
    for item in items:
        months = [when for when in sorted(item.cents) if heading(funder, item, when)]
        if not months:
            assert item.label not in notes
            continue
        note = notes[item.label]
        assert note.title == heading(funder, item, months[0])
        assert note.months == months and set(note.charged) <= set(months)
        assert note.share + sum(note.others.values()) <= note.cost == cost_in(item, months)
        assert len(note.charged) <= note.share <= cost_in(item, note.charged)
        for when in months:
            eligible[note.title, (when - funder.year_start) // 12] += item.cents[when]
            charged[note.title, (when - funder.year_start) // 12] += item.cents[when] * (when in note.charged)

    for title, (full_cost, of_others, asked, *by_year) in table.items():
        under = [note for note in notes.values() if note.title == title]
        assert full_cost == sum(eligible[title, year] for year in years)
        assert of_others == sum(sum(note.others.values()) for note in under)
        assert asked == sum(by_year) == sum(note.share for note in under)
        for year, amount in zip(years, by_year):
            assert bool(charged[title, year]) <= amount <= charged[title, year]
    return SimpleNamespace(sheet=sheet, notes=notes, total=total[2], overhead=overhead, status=funder.status)


def other_funding_kind(is_any_asked, total, toward):
    if not is_any_asked:
        return "no other is asked"
    if not total:
        return "another is asked for nothing"
    return "another is asked for these costs" if toward else "another is asked only for other costs"


def audit_other_funding(form, others, items):
    """Compares all that one application says of the others with their own applications."""
    asked, seen = {name for name, other in others.items() if other.total}, set()
    named = {name for row in form.sheet[1:] for cell in row for name in re.findall(r"fund\d+", cell)}
    assert named == asked, "a page names exactly the others that are asked for something"
    assert (["We aren't applying to any other funder."] in form.sheet) == (not asked)
    if asked:
        rows = read_table(form.sheet, "Funder")
        listed = {name: list(map(cents, row[2:])) for name, row in rows.items()}
        assert listed.pop("Total") == [sum(column) for column in zip(*listed.values())]
        assert list(listed) == sorted(asked)
    for name, other in others.items():
        toward = sum(note.others.get(name, 0) for note in form.notes.values())
        if name in asked:
            assert listed[name] == [other.total, toward] and rows[name][1] == other.status
        seen.add(other_funding_kind(bool(asked), other.total, toward))

    for item in (item for item in items if item.label in form.notes):
        note = form.notes[item.label]
        assert note.others.keys() <= others.keys()
        assert note.awarded == {name for name in note.others if others[name].status == "Awarded"}
        for name, other in others.items():
            theirs = other.notes.get(item.label, SimpleNamespace(share=0, charged=[]))
            inside, outside = set(theirs.charged) & set(note.months), set(theirs.charged) - set(note.months)
            # This fixes the figure exactly, unless they're charged both in and out of this note's months.
            stated = note.others.get(name, 0)
            assert len(inside) <= stated <= cost_in(item, inside)
            assert len(outside) <= theirs.share - stated <= cost_in(item, outside)
    return seen


def reason(funder, form, item, when):
    """Returns why a funder can't be asked for one more cent of a cost, or None if it can."""
    names = {item.name, item.category, item.project}
    if names & set(funder.excludes):
        return "excludes it"
    if item.project not in (funder.projects or PROJECTS):
        return "funds other projects"
    if not any(names & set(listed) for listed in funder.headings.values()):
        return "has no heading for it"
    if when not in funder.months:
        return "doesn't fund this period"
    if funder.status in CLOSED:
        return CLOSED[funder.status]
    if form.total == funder.ceiling:
        return "is at its ceiling"
    if funder.minimum and not form.total:
        return f"{MINIMUM_REASON} of {money(funder.minimum)}"
    if heading(funder, item, when) in OVERHEAD and not allows(funder, form.overhead + 1, form.total - form.overhead):
        return "is at its limit on overhead"


def read_reasons(sheet):
    """Returns each item's explained gaps, as (cents, months, reasons)."""
    explained = defaultdict(list)
    for row in sheet:
        if len(row) == 1 and row[0].startswith("item"):
            label, amount, months, reasons = re.fullmatch(r"(.*): (\S+) in (.*?)\. (.*)", row[0]).groups()
            explained[label].append((cents(amount), read_months(months), reasons))
    return explained


def audit_item_gaps(item, explained, funders, forms):
    """Checks one item's gaps. Returns the least and most that each month's can be, and the reasons seen."""
    notes = [form.notes[item.label] for form in forms.values() if item.label in form.notes]
    assert sum(note.share for note in notes) + sum(gap[0] for gap in explained) == sum(item.cents.values())
    charged, bounds, seen = Counter(when for note in notes for when in note.charged), {}, set()
    for amount, months, reasons in explained:
        for when in months:
            assert when not in bounds
            bounds[when] = (1, item.cents[when] - charged[when]) if charged[when] else (item.cents[when],) * 2
            expected = [reason(funder, forms[funder.name], item, when) for funder in funders]
            assert reasons == " ".join(f"{funder.name} {why}." for funder, why in zip(funders, expected))
            seen.update(MINIMUM_REASON if why.startswith(MINIMUM_REASON) else why for why in expected)
        assert sum(bounds[when][0] for when in months) <= amount <= sum(bounds[when][1] for when in months)
    assert all(when in bounds or charged[when] for when in item.cents)
    return bounds, seen


def audit_gaps(sheet, items, funders, forms):
    """Checks that the private sheet has every uncovered cent by cost, by month and by reason."""
    by_funder, by_cost, by_month = (
        {label: list(map(cents, row[start:])) for label, row in read_table(sheet, corner).items()}
        for corner, start in [("Funder", 1), ("Cost", 0), ("Month", 0)])
    costs, requested = sum(sum(item.cents.values()) for item in items), sum(form.total for form in forms.values())
    covered = f"{money(requested)} is requested"
    if any(funder.status != "Planned" for funder in funders):
        covered = "{} is awarded, {} is pending, {} is still to request".format(*(
            money(sum(form.total for form in forms.values() if form.status == status))
            for status in ["Awarded", "Pending", "Planned"]))
    assert sheet[1][0].startswith(f"Of {money(costs)} in costs, {covered} and {money(costs - requested)} is uncovered.")
    assert by_cost["Total"] == by_month["Total"] == [costs, requested, costs - requested]
    for table in by_funder, by_cost, by_month:
        assert table.pop("Total") == [sum(column) for column in zip(*table.values())]
    for funder in funders:
        form = forms[funder.name]
        assert read_table(sheet, "Funder")[funder.name][0] == funder.status
        assert by_funder[funder.name] == [funder.ceiling, form.total, form.overhead, funder.ceiling - form.total]

    explained, monthly, least, most, seen = read_reasons(sheet), Counter(), Counter(), Counter(), set()
    for item in items:
        cost, gap = sum(item.cents.values()), sum(gap[0] for gap in explained[item.label])
        assert by_cost[item.label] == [cost, cost - gap, gap]
        monthly.update(item.cents)
        bounds, reasons = audit_item_gaps(item, explained[item.label], funders, forms)
        seen |= reasons
        for when, (low, high) in bounds.items():
            least[when] += low
            most[when] += high
    assert len(explained) == len(items)
    assert [read_months(label)[0] for label in by_month] == sorted(monthly)
    for when, (cost, asked, gap) in zip(sorted(monthly), by_month.values()):
        assert cost == monthly[when] == asked + gap and least[when] <= gap <= most[when]
    return seen


def run(folder, text):
    Path(f"{folder}.txt").write_text(text)
    return subprocess.run([os.environ["PROGRAM"], f"{folder}.txt", "--out", folder],
                          stderr=subprocess.PIPE, text=True, timeout=120)


def files_in(folder):
    return {path.relative_to(folder): path.read_bytes() for path in Path(folder).glob("*/*")}


def audit_lists(rng, folder, items, funders):
    """Checks that full lists give the files that are in `folder`, and that none can lack a name."""
    used = {"categories": {item.category or item.name for item in items},
            "projects": {item.project for item in items}}
    full = {label: used[label] | {"unused"} for label in rng.sample(list(used), rng.randint(1, 2))}
    assert run(f"{folder}-listed", budget_file(items, funders, list_lines(rng, full))).returncode == 0
    assert files_in(f"{folder}-listed") == files_in(folder)

    for label, other in [("categories", "projects"), ("projects", "categories")]:
        name = rng.choice(sorted(used[label]))
        text = budget_file(items, funders, list_lines(rng, {label: used[label] - {name}, other: used[other] | {name}}))
        result = run(f"{folder}-refused", text)
        assert result.returncode == 1 and not Path(f"{folder}-refused").exists()
        line = int(re.match(rf'recast: line (\d+): "{name}" isn.t on your list of {label}', result.stderr)[1])
        assert text.split("\n")[line - 1] in [f"category: {name}", f"project: {name}", f"cost: {name}"]


def read_record(folder):
    """Returns each funder's shares, by item and month."""
    with open(f"{folder}/private/shares.jsonl") as file:
        record = json.loads(file.readline(), parse_float=cents)
    return {funder["name"]: {(f"{item['name']} ({item['project']})", int(when[:4]) * 12 + int(when[5:]) - 1): share
                             for item in funder["items"] for when, share in item["months"]}
            for funder in record["funders"]}


def audit_record(record, items, funders, forms):
    """Checks that the record has the shares that the pages show, and that no month is overspent."""
    assert list(record) == [funder.name for funder in funders]
    by_label, spent = {item.label: item for item in items}, Counter()
    for funder in funders:
        form, by_item, by_cell = forms[funder.name], defaultdict(dict), Counter()
        for (label, when), share in record[funder.name].items():
            by_item[label][when] = share
            by_cell[heading(funder, by_label[label], when), (when - funder.year_start) // 12] += share
            spent[label, when] += share
        assert {label: (sum(shares.values()), list(shares)) for label, shares in by_item.items()} == {
            label: (note.share, note.charged) for label, note in form.notes.items() if note.share}
        first_year = (funder.months[0] - funder.year_start) // 12
        for title in funder.headings if form.sheet else []:
            for year, cell in enumerate(read_table(form.sheet, "Heading")[title][3:], first_year):
                assert cents(cell) == by_cell[title, year]
    assert all(share <= by_label[label].cents[when] for (label, when), share in spent.items())


def audit(folder, items, funders):
    """Runs one budget, and checks every file that it writes."""
    result = run(folder, budget_file(items, funders))
    assert result.returncode == 0, result.stderr
    pages = {f.name: f"{folder}/{'applications' if f.status == 'Planned' else 'sent'}/{f.name}"
             for f in funders if f.status != "Declined"}
    assert {str(path) for path in Path(folder).glob("*/fund*.txt")} == {f"{path}.txt" for path in pages.values()}
    no_form = SimpleNamespace(sheet=None, notes={}, total=0, overhead=0, status="Declined")
    forms = {f.name: audit_application(f, items, read_sheet(pages[f.name])) if f.name in pages else no_form
             for f in funders}
    seen = set()
    for name in pages:
        seen |= audit_other_funding(forms[name], {other: forms[other] for other in forms if other != name}, items)
    audit_record(read_record(folder), items, funders, forms)
    seen |= audit_gaps(read_sheet(f"{folder}/private/gaps"), items, funders, forms)
    audit_lists(random.Random(folder), folder, items, funders)
    return seen


def audit_coverage(folder, items, funders):
    """Checks that the fixed shares are kept, and that the planned funders cover all that they can."""
    record, left = read_record(folder), copy.deepcopy(items)
    for funder in (funder for funder in funders if funder.status != "Planned"):
        assert record[funder.name] == funder.fixed
        for item in left:
            item.cents = {when: cost - funder.fixed.get((item.label, when), 0) for when, cost in item.cents.items()}
    planned = [funder for funder in funders if funder.status == "Planned"]
    covered = sum(sum(record[funder.name].values()) for funder in planned)
    # Rounding a funder's direct costs and overhead down to whole cents loses less than three cents.
    assert 0 <= most_coverable(left, planned) - covered < max(3 * len(planned), 1)


def part_award(funder, award):
    """Scales what a funder was sent, which is listed with its direct costs first."""
    exact = {key: Fraction(share * award, sum(funder.sent.values())) for key, share in funder.sent.items()}
    shares = {key: int(share) for key, share in exact.items()}
    for key in [key for key in exact if exact[key] != shares[key]][:award - sum(shares.values())]:
        shares[key] += 1
    return {key: share for key, share in shares.items() if share}


def move_on(rng, funder, items, folder):
    """May send a funder its application from `folder`, and may have it decide."""
    shares = read_record(folder).get(funder.name)
    if funder.status == "Planned" and shares and rng.random() < 0.5:
        order = [(heading(funder, item, when) in OVERHEAD, at, when, item.label)
                 for at, item in enumerate(items) for when in item.cents if (item.label, when) in shares]
        funder.sent = funder.fixed = {(label, when): shares[label, when] for *_, when, label in sorted(order)}
        funder.status, funder.folder = "Pending", folder
    if funder.status == "Pending" and rng.random() < 0.6:
        award = rng.randint(1, sum(funder.sent.values()))
        funder.status, funder.award, funder.fixed = rng.choice([
            ("Declined", None, {}), ("Awarded", None, funder.sent), ("Awarded", award, part_award(funder, award))])


def audit_updates(folder, items, funders):
    """The costs to name are those whose notes give other funding that the page that was sent didn't."""
    now, expected = read_record(folder), []
    for funder in (funder for funder in funders if funder.status in ["Pending", "Awarded"]):
        then = read_record(funder.folder)
        for other in {**now, **then}:
            was, total = (money(sum(record.get(other, {}).values())) for record in [then, now])
            if other != funder.name and was != total:
                expected.append(f"Tell {funder.name} that {other} has gone from {was} to {total}.")
        told = read_notes(read_sheet(f"{funder.folder}/applications/{funder.name}"), False)
        notes = read_notes(read_sheet(f"{folder}/sent/{funder.name}"), funder.status == "Awarded")
        changed = [item.label for item in items
                   if item.label in notes and notes[item.label].others != told[item.label].others]
        if changed:
            expected.append(f"Send {funder.name} its new page. Other funding has changed for {', '.join(changed)}.")
    sheet = read_sheet(f"{folder}/private/gaps")
    assert [row[0] for row in sheet if row[0].startswith(("Tell ", "Send "))] == expected, f"wrong updates in {folder}"
    assert (["Funders to update"] in sheet) == bool(expected)


def audit_marking(rng, folder, items, funders):
    """Marks the funders as sent from `folder`, one after another, and checks that no share moves."""
    record, funders = read_record(folder), copy.deepcopy(funders)
    for funder in rng.sample(funders, len(funders)):
        if record[funder.name]:
            funder.folder = folder
            marked = f"{folder}-{funder.name}-marked"
            assert run(marked, budget_file(items, funders)).returncode == 0
            assert read_record(marked) == record, f"shares moved in {marked}"


def audit_once(_rng, name, items, funders):
    return audit(name, items, funders)


def audit_best(_rng, name, items, funders):
    """Also checks that no plan covers more, and that the search knew it."""
    seen = audit(name, items, funders)
    audit_coverage(name, items, funders)
    assert "might cover" not in read_sheet(f"{name}/private/gaps")[1][0], "the search was cut short"
    return seen


def audit_rounds(rng, name, items, funders):
    """Between rounds, funders move on, come and go, ceilings rise, and everything is reordered."""
    folder, spare = f"{name}-0", funders.pop()
    seen = audit(folder, items, funders)
    audit_marking(random.Random(folder), folder, items, funders)
    for number in range(1, 4):
        for funder in funders:
            move_on(rng, funder, items, folder)
            funder.ceiling += rng.choice([0, funder.ceiling // 3])
        rng.shuffle(items)
        rng.shuffle(funders)
        if number == 2:
            funders[0] = spare
        folder = f"{name}-{number}"
        seen |= audit(folder, items, funders)
        audit_coverage(folder, items, funders)
        audit_updates(folder, items, funders)
        audit_marking(random.Random(folder), folder, items, funders)
    return seen


def audit_two_rounds(_rng, name, items, funders):
    """This is for a budget that's too large for the simplex here."""
    seen = audit(name, items, funders)
    for funder in funders:
        move_on(random.Random(funder.name), funder, items, name)
    assert any(funder.status in ["Pending", "Awarded"] for funder in funders)
    seen |= audit(f"{name}-later", items, funders)
    audit_updates(f"{name}-later", items, funders)
    return seen


def audit_batch(name, check, *, budgets=1, item_count=20, funder_counts=(5,), month_count=30, minimums=False,
                must_see=frozenset()):
    """Draws budgets and gives each to `check`. Between them, they have to show all of `must_see`."""
    seen = set()
    for seed, funder_count in zip(range(budgets), itertools.cycle(funder_counts)):
        rng = random.Random(seed)
        items, funders = invent(rng, item_count, funder_count, month_count)
        if minimums:
            add_minimums(rng, funders)
        seen |= check(rng, name if budgets == 1 else f"{name}-{seed}", items, funders)
    assert must_see <= seen, f"no budget in {name} showed these: {sorted(must_see - seen)}"


audit_batch("usual", audit_best, budgets=30, must_see=TERM_REASONS)
# With few costs, funders are often asked for nothing, or for nothing that another can pay for.
audit_batch("few", audit_once, budgets=60, item_count=8, funder_counts=(2, 3, 4), must_see=OTHER_FUNDING)
audit_batch("rounds", audit_rounds, budgets=20, funder_counts=(6,), must_see=STATUS_REASONS)
audit_batch("minimums", audit_best, budgets=40, minimums=True, must_see={MINIMUM_REASON})
audit_batch("minimum-rounds", audit_rounds, budgets=10, funder_counts=(6,), minimums=True)
audit_batch("many-costs", audit_two_rounds, item_count=3000, month_count=72)
audit_batch("many-funders", audit_once, item_count=200, funder_counts=(15,), month_count=36)
audit_batch("many-minimums", audit_once, item_count=200, funder_counts=(15,), month_count=36, minimums=True)
