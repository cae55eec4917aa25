#!/usr/bin/env python3
"""Tests all that the built program prints against a slow model's, on random schedules.

The model follows README.md, in exact fractions, and tries every pair of withdrawals.
"""
import copy
import itertools
import math
import operator
import os
import random
import re
import subprocess
from collections import Counter
from decimal import Decimal
from fractions import Fraction

BASES = {
    "fee": ["of amount"],
    "tax": ["of amount", "of fee", "included in fee"],
    "cost": ["of amount", "of fee", "of fee after tax"],
    "agent": ["of amount", "of fee", "of fee after tax", "of net fee"],
    "supervisor": ["of amount", "of fee", "of fee after tax", "of net fee", "of agent commission"],
}
ROUNDINGS = {
    "round up to": math.ceil,
    "round down to": math.floor,
    "round to nearest": lambda steps: math.floor(steps + Fraction(1, 2)),
}
LARGEST = 1_000_000_000
PARTIES = ["company", "agent", "supervisor"]

# The figure at stake, whether more of it is a gain, and the report's words.
SPLITTERS = [
    ("fee", -1, "Splits that cost the customer less", "saves", "the fees are"),
    ("agent", 1, "Splits that earn the agent more", "earns an extra", "the agent keeps"),
]


def spell(rng, figure):
    """Writes a sum or an amount in one of the ways that staff may."""
    figure = Decimal(figure)
    return rng.choice([f"{figure:f}", f"{figure:,f}", f"₦{figure:,f}"])


def random_formula(rng, kind, scale):
    """Returns a formula's text, its share that's included in the fee, and a function that works it
    out from the figures so far."""
    flat = Decimal(rng.choice(["0", "0", "0.35", "2", "6"])) * scale
    rate = rng.choice(["0", "0.0001", "1.5", "7.5", "10", "33.3333", "50", "100"])
    base = rng.choice(BASES[kind])
    rounding = rng.choice(list(ROUNDINGS))
    step = Decimal(rng.choice(["0.01", "0.01", "0.05", "1", "5", 5 * scale]))
    least = Decimal(rng.choice(["0", "0", "1.25"])) * scale
    cap = rng.choice([3 * scale, Decimal("12.34") * scale, None])

    share = Fraction(rate) / 100
    included = share if base == "included in fee" else 0

    def work_out(figures):
        exact = Fraction(flat) + share * max(figures[base], 0)
        rounded = ROUNDINGS[rounding](exact / Fraction(step)) * Fraction(step)
        raised = max(rounded, Fraction(least))
        return raised if cap is None else min(raised, Fraction(cap))

    def written(*parts):
        """Shuffles the parts, and usually leaves out those that aren't needed."""
        texts = [text for text, is_needed in parts if is_needed or rng.randrange(4) == 0]
        return rng.sample(texts, len(texts))

    terms = written((spell(rng, flat), flat != 0), (f"{rate}% {base}", rate != "0")) or ["0"]
    clauses = written(
        (f"{rounding} {spell(rng, step)}", (rounding, str(step)) != ("round to nearest", "0.01")),
        (f"min {spell(rng, least)}", least != 0),
        *([] if cap is None else [(f"cap {spell(rng, cap)}", True)]),
    )
    return ", ".join([rng.choice([" + ", "+"]).join(terms), *clauses]), included, work_out


def random_charge(rng, title, kind, payer, minimum, limit, scale):
    # Many bands make many ranges, so that the brief report has some to leave out.
    top = min(limit + 5, LARGEST)
    places = range(max(minimum - 30, 2), top)
    edges = rng.sample(places, min(rng.choice([0, 0, 1, 1, 2, 2, 30]), len(places)))
    starts = [rng.choice([1, 1, min([minimum, *(edge - 1 for edge in edges)])]), *sorted(edges)]
    ends = [start - 1 for start in starts[1:]] + [rng.choice([top, LARGEST])]
    bands = [(first, last, *random_formula(rng, kind, scale)) for first, last in zip(starts, ends)]
    rng.shuffle(bands)
    return {"title": title, "kind": kind, "payer": payer, "bands": bands}


def random_charges(rng, minimum, limit, scale):
    headings = [("fee", "fee", "company")]
    headings += [(f"tax {n}", "tax", "company") for n in range(rng.randrange(5))]
    # A cost can't have the same name as a tax, so their numbers begin above those of the taxes.
    headings += [(f"cost {10 + n}", "cost", rng.choice(PARTIES)) for n in range(rng.randrange(3))]
    headings.append(("commission agent", "agent", rng.choice(["company", "supervisor"])))
    if rng.randrange(4):
        headings.append(("commission supervisor", "supervisor", rng.choice(["company", "agent"])))
    rng.shuffle(headings)
    return [random_charge(rng, *heading, minimum, limit, scale) for heading in headings]


def write_schedule(rng, minimum, limit, charges, name="prices"):
    """Saves the schedule, and notes in each charge the lines of its heading and its bands."""
    lines = [f"limit: {spell(rng, limit)}"]
    if minimum > 1 or rng.randrange(2):
        lines.insert(rng.randrange(2), f"minimum: {spell(rng, minimum)}  # minimum: 9")

    for charge in charges:
        title, payer = charge["title"], charge["payer"]
        lines += rng.choice([[], [""], ["# cost unused: 9"]])
        names_payer = payer != "company" or (title != "fee" and rng.randrange(4) == 0)
        quoted = re.sub(r"\d+", r'"\g<0>"', title)
        lines.append(f"{quoted} paid by {payer}" if names_payer else quoted)
        charge["line"], charge["band lines"] = len(lines), []
        for first, last, text, *_ in charge["bands"]:
            if (first, last) == (1, LARGEST) and not charge["band lines"]:
                lines[-1] += f": {text}"
            elif first == 1 and rng.randrange(3):
                lines.append(f"  up to {spell(rng, last)}: {text}")
            elif last == LARGEST and rng.randrange(3):
                lines.append(f"  from {spell(rng, first)}: {text}")
            else:
                lines.append(f"  {spell(rng, first)} to {spell(rng, last)}: {text}")
            charge["band lines"].append(len(lines))

    with open(name, "w", encoding="utf-8") as file:
        file.write("\n".join(lines))


def price(charges, amount, on_charge=lambda charge, kobo: None):
    """Returns the fee and its parts, in kobo."""
    figures = {"of amount": amount}
    paid = dict.fromkeys(PARTIES, 0)

    def formula(charge):
        [found] = [rest for first, last, _, *rest in charge["bands"] if first <= amount <= last]
        return found

    def total(kind):
        sums = 0
        for charge in (charge for charge in charges if charge["kind"] == kind):
            _, work_out = formula(charge)
            due = work_out(figures)
            on_charge(charge, int(due * 100))
            sums += due
            if kind != "fee":
                paid[charge["payer"]] += due
        return sums

    fee = figures["of fee"] = total("fee")
    included = [share for share, _ in map(formula, charges) if share]
    tried["included taxes", len(included)] += 1
    figures["included in fee"] = fee / (1 + sum(included))  # The untaxed price.
    tax = total("tax")
    figures["of fee after tax"] = fee - tax
    costs = total("cost")
    figures["of net fee"] = fee - paid["company"]
    agent = figures["of agent commission"] = total("agent")
    supervisor = total("supervisor")
    parts = {
        "fee": fee,
        "tax": tax,
        "costs": costs,
        "agent": agent - paid["agent"],
        "supervisor": supervisor - paid["supervisor"],
        "company": fee - paid["company"],
    }
    return {name: int(naira * 100) for name, naira in parts.items()}


def ranges(harms, tolerance):
    """Returns the first, last and worst amount of each run of harmful amounts."""
    runs = []
    for amount in (amount for amount, harm in harms.items() if harm > tolerance):
        if runs and runs[-1][-1] == amount - 1:
            runs[-1].append(amount)
        else:
            runs.append([amount])
    return [(run[0], run[-1], max(run, key=harms.get)) for run in runs]


def naira(amount):
    return f"₦{amount:,}"


def money(kobo):
    return f"{'-' if kobo < 0 else ''}₦{abs(kobo) // 100:,}.{abs(kobo) % 100:02}"


def span(first, last):
    return naira(first) if first == last else f"{naira(first)} to {naira(last)}"


def counted(count, noun):
    return f"{count:,} {noun}{'' if count == 1 else 's'}"


def equation(parts):
    return (
        "fee {fee} = tax {tax} + costs {costs} + agent {agent} + supervisor {supervisor}"
        " + margin {company}"
    ).format(**{name: money(kobo) for name, kobo in parts.items()})


def section(title, harms, tolerance, example, shows_all):
    found = ranges(harms, tolerance)
    if not found:
        return f"\n{title}: none\n"

    by_harm = sorted(found, key=lambda run: (-harms[run[2]], run[0]))
    shown = found if shows_all else sorted(by_harm[:5])
    count = sum(harm > tolerance for harm in harms.values())
    text = f"\n{title}: {counted(count, 'amount')} in {counted(len(found), 'range')}\n"
    text += "".join(f"  {span(first, last)}: {example(worst)}\n" for first, last, worst in shown)
    if len(shown) < len(found):
        text += f"  Not shown: {counted(len(found) - 5, 'range')}, no worse than these."
        text += " Add --all to list every range.\n"
    return text


def warnings(title, harms, tolerance, example, shows_all, before):
    """In a comparison, `before` has the same figures as `harms`, under the old schedule."""
    if before is None:
        return section(title, harms, tolerance, example, shows_all)

    def was(n):
        return max(before.get(n, 0), 0)

    def with_history(n):
        return f"{example(n)}\n    was {money(was(n))}, now {money(harms[n])}"

    listed = {n: now - was(n) for n, now in harms.items() if now > tolerance and now > was(n)}
    return section(f"{title} (new or worse)", listed, 0, with_history, shows_all)


def loss_sizes(at, party):
    return {n: -at[n][party] for n in at}


def losses(at, party, shows_all, before=None):
    def example(n):
        return f"at {naira(n)} the {party} loses {money(-at[n][party])}\n    {equation(at[n])}"

    return warnings(f"Losses for the {party}", loss_sizes(at, party), 0, example, shows_all, before)


def jump_sizes(at):
    watched = ["fee", *PARTIES]
    return {n: max(abs(at[n][k] - at[n - 1][k]) for k in watched) for n in at if n - 1 in at}


def jumps(at, tolerance, shows_all, before=None):
    def change(n, name):
        before, after = money(at[n - 1][name]), money(at[n][name])
        return f"stays at {after}" if before == after else f"goes {before} → {after}"

    def example(n):
        return (
            f"from {span(n - 1, n)} the fee {change(n, 'fee')}\n    agent {change(n, 'agent')}, "
            f"supervisor {change(n, 'supervisor')}, margin {change(n, 'company')}"
        )

    title = f"Jumps of more than {money(tolerance)} for one more naira"
    return warnings(title, jump_sizes(at), tolerance, example, shows_all, before)


def best_gains(at, name, sign):
    """Returns the most that a split of each amount gains, by trying every pair."""
    minimum = min(at)
    values = [sign * parts[name] for parts in at.values()]
    gains = {}
    for n in range(2 * minimum, max(at) + 1):
        usable = values[: n - 2 * minimum + 1]
        smaller = usable[: len(usable) // 2 + 1]
        gains[n] = max(map(operator.add, smaller, reversed(usable))) - sign * at[n][name]
    return gains


def splits(at, splitter, gains, tolerance, printed, shows_all, before=None):
    name, sign, title, verb, figures = splitter

    def example(n):
        # Several splits may tie, and any of them will do, so this checks the one that was printed.
        match = re.search(f": {naira(n)} as ₦([\\d,]+) \\+ ₦[\\d,]+ {verb}", printed)
        assert match, f"no split of {n} that {verb} {gains[n]} kobo"
        part = int(match[1].replace(",", ""))
        first, second, whole = at[part][name], at[n - part][name], at[n][name]
        assert part >= n - part and sign * (first + second - whole) == gains[n], match[0]
        return (
            f"{naira(n)} as {naira(part)} + {naira(n - part)} {verb} {money(gains[n])}\n"
            f"    {figures} {money(first)} + {money(second)} = {money(first + second)}, "
            f"against {money(whole)} for one withdrawal"
        )

    beyond = f", by over {money(tolerance)}" if tolerance else ""
    return warnings(title + beyond, gains, tolerance, example, shows_all, before)


def run(*arguments):
    command = [os.environ["PROGRAM"], *arguments]
    done = subprocess.run(command, capture_output=True, encoding="utf-8")
    return done.returncode, done.stdout, done.stderr


def expect(got, exit_code, stdout="", stderr=""):
    assert got == (exit_code, stdout, stderr), (
        f"expected exit code {exit_code}:\n{stdout}{stderr}\nbut got {got[0]}:\n{got[1]}{got[2]}"
    )


def random_options(rng):
    """Asks for the full report and the brief one, with random tolerances and the default ones."""
    jump, gain = rng.choice([0, 100, 250]), rng.choice([0, 0, 50])
    chosen = ["--jump", str(jump / 100), "--gain", str(gain / 100)]
    return [(["--all", *chosen], jump, gain), (chosen, jump, gain), ([], 500, 0)]


def shape(text):
    return "empty" if text.endswith(": none\n") else "cut down" if "Not shown" in text else "whole"


def test_check(rng, at):
    gains = [best_gains(at, *splitter[:2]) for splitter in SPLITTERS]
    for options, jump, gain in random_options(rng):
        got = run("check", "prices", *options)
        shows_all = "--all" in options
        sections = [losses(at, party, shows_all) for party in PARTIES]
        sections.append(jumps(at, jump, shows_all))
        sections += [splits(at, *pair, gain, got[1], shows_all) for pair in zip(SPLITTERS, gains)]
        shapes = [shape(text) for text in sections]
        tried.update(enumerate(shapes))
        heading = f"Examined every whole-naira amount from {span(min(at), max(at))}.\n"
        expect(got, 0 if set(shapes) == {"empty"} else 1, heading + "".join(sections))


def test_explain_at(charges, amount):
    rows = []

    def add_row(charge, kobo):
        payer = "customer" if charge["kind"] == "fee" else charge["payer"]
        rows.append((charge["title"], money(kobo), payer))

    parts = price(charges, amount, add_row)
    left, right = (max(len(row[column]) for row in rows) for column in [0, 1])
    table = "".join(
        f"  {title:{left}}  {due:>{right}}  paid by the {payer}\n" for title, due, payer in rows
    )
    expected = f"Withdrawing {naira(amount)}\n{table}  {equation(parts)}\n"
    expect(run("explain", "prices", str(amount)), 0, expected)


def test_explain(rng, minimum, limit, charges):
    edges = [n for charge in charges for band in charge["bands"] for n in band[:2]]
    inside = [n for n in edges if minimum <= n <= limit] + [rng.randint(minimum, limit)]
    for amount in {minimum, limit, *rng.choices(inside, k=3)}:
        test_explain_at(charges, amount)

    for amount in [minimum - 1, limit + 1]:
        message = f'fee-audit: "{amount}" isn\'t a whole amount from {span(minimum, limit)}\n'
        expect(run("explain", "prices", str(amount)), 2, stderr=message)


def damage(rng, bands):
    """Drops or repeats a band, or moves one of its ends. That may leave the bands sound."""
    first, last, *formula = bands.pop(rng.randrange(len(bands)))
    shift = rng.choice([-9, -1, 1, 9])
    for ends in rng.choice([
        [],
        [(first, last), (first, last)],
        [(first, last), (last, last)],
        [(min(max(first + shift, 1), last), last)],
        [(first, max(min(last + shift, LARGEST), first))],
    ]):
        bands.insert(rng.randint(0, len(bands)), (*ends, *formula))


def flaw_messages(minimum, limit, charge):
    """Returns each fair way to report the charge's lowest flaw."""
    bands = [(*band[:2], line) for band, line in zip(charge["bands"], charge["band lines"])]
    ends = [minimum, limit] + [n for band in bands for n in band[:2]]

    # The bands that an amount is in can only change beside one of these ends.
    amounts = sorted({n + k for n in ends for k in [-1, 0, 1] if min(ends) <= n + k <= max(ends)})
    lines = {n: [line for first, last, line in bands if first <= n <= last] for n in amounts}
    for index, n in enumerate(amounts):
        if len(lines[n]) > 1:
            tried["overlap", n > limit] += 1
            what = f"two bands of {charge['title']} both cover {naira(n)}"
            return [f"lines {a} and {b}: {what}" for a, b in itertools.combinations(lines[n], 2)]
        if not lines[n]:
            tried["gap", n > limit] += 1
            *_, last = itertools.takewhile(lambda n: not lines[n], amounts[index:])
            return [f"line {charge['line']}: no band of {charge['title']} covers {span(n, last)}"]

    tried["sound after damage"] += 1
    return []


def test_damaged_bands(rng, minimum, limit, charges):
    charge = rng.choice(charges)
    damage(rng, charge["bands"])
    write_schedule(rng, minimum, limit, charges)
    messages = [f"fee-audit: prices: {text}\n" for text in flaw_messages(minimum, limit, charge)]
    if not messages:
        return test_explain(rng, minimum, limit, charges)

    for got in [run("check", "prices"), run("explain", "prices", str(minimum))]:
        expect(got, 2, stderr=got[2] if got[2] in messages else messages[0])


def coverage(old, new):
    shared = old.keys() & new
    text = f"Compared every whole-naira amount from {span(min(shared), max(shared))}.\n"
    alone = {n: 1 for n in sorted(old.keys() ^ new)}
    for first, last, _ in ranges(alone, 0):
        which = "old" if first in old else "new"
        tried["only", which, first == min(old | new)] += 1
        text += f"Only the {which} schedule covers {span(first, last)}.\n"
    return text


def worse_off(old, new, who, shows_all):
    def by(n):
        return new[n]["fee"] - old[n]["fee"] if who == "customer" else old[n][who] - new[n][who]

    def example(n):
        equations = f"    old: {equation(old[n])}\n    new: {equation(new[n])}"
        return f"at {naira(n)} by {money(by(n))}\n{equations}"

    harms = {n: by(n) for n in new if n in old}
    return section(f"Worse for the {who}", harms, 0, example, shows_all)


def write_withdrawals(rng, amounts):
    lines = [rng.choice(["", "", " "]) + spell(rng, n) + rng.choice(["", " # 5"]) for n in amounts]
    lines += rng.choices(["", "\t", "# 100"], k=3)
    rng.shuffle(lines)
    with open("withdrawals", "w", encoding="utf-8", newline="") as file:
        file.write(rng.choice(["\n", "\r\n"]).join(lines))


def average(total, count):
    """Tries every way to round the parts up or down, and keeps the best that adds up to the fee."""
    exact = {name: Fraction(kobo, count) for name, kobo in total.items()}
    nearest = {k: int(x + Fraction(1 if x > 0 else -1, 2)) for k, x in exact.items()}
    names = ["tax", "costs", "agent", "supervisor", "company"]

    def badness(way):
        moved = [way[k] != nearest[k] for k in names]
        return sum(moved), sum(abs(way[k] - exact[k]) for k in names), moved

    choices = itertools.product(*({math.floor(exact[k]), math.ceil(exact[k])} for k in names))
    ways = [dict(zip(names, parts)) for parts in choices if sum(parts) == nearest["fee"]]
    best = min(ways, key=badness)
    tried["parts over the fee", sum(nearest[k] for k in names) - nearest["fee"]] += 1
    return {"fee": nearest["fee"], **best}


def averages(totals, count):
    if not count:
        tried["no average"] += 1
        return "\nAverage per withdrawal: none\n"

    was, now = (average(total, count) for total in totals)
    return (
        f"\nAverage per withdrawal\n  old: {equation(was)}\n  new: {equation(now)}\n"
        f"  change: {equation({k: now[k] - was[k] for k in was})}\n"
    )


def totals(old, new, amounts, shows_average):
    compared = [n for n in amounts if n in old and n in new]
    names = ["fee", "tax", "costs", *PARTIES]
    was, now = ({k: sum(at[n][k] for n in compared) for k in names} for at in [old, new])
    losing = [sum(at[n]["company"] < 0 for n in compared) for at in [old, new]]
    text = (
        f"\nTotals for {counted(len(compared), 'withdrawal')}\n"
        f"  old: {equation(was)}\n  new: {equation(now)}\n"
        f"  change: {equation({k: now[k] - was[k] for k in names})}\n"
        f"  At a loss for the company: was {losing[0]:,}, now {losing[1]:,}\n"
    )
    left_out = len(amounts) - len(compared)
    tried["left out", min(left_out, 2)] += 1
    if left_out:
        text += f"  Left out: {counted(left_out, 'withdrawal')} outside the compared amounts\n"
    if shows_average:
        text += averages([was, now], len(compared))
    return text


def test_compare(rng, old, new):
    if not old.keys() & new:
        tried["nothing shared"] += 1
        message = (
            f"fee-audit: the schedules share no amount: prices covers {span(min(old), max(old))}, "
            f"and proposed covers {span(min(new), max(new))}\n"
        )
        return expect(run("compare", "prices", "proposed"), 2, stderr=message)

    gains = [[best_gains(at, *splitter[:2]) for at in [old, new]] for splitter in SPLITTERS]
    for options, jump, gain in random_options(rng):
        ending = ""
        if rng.randrange(3):
            amounts = rng.choices([1, *old, *new, LARGEST], k=rng.choice([0, 1, 2, 9, 2000]))
            write_withdrawals(rng, amounts)
            options = [*options, "--withdrawals", "withdrawals"]
            options += rng.choice([[], ["--average"], ["--average"]])
            ending = totals(old, new, amounts, "--average" in options)

        got = run("compare", "prices", "proposed", *options)
        shows_all = "--all" in options
        sections = [worse_off(old, new, who, shows_all) for who in ["customer", *PARTIES]]
        sections += [losses(new, party, shows_all, loss_sizes(old, party)) for party in PARTIES]
        sections.append(jumps(new, jump, shows_all, jump_sizes(old)))
        for splitter, (was, now) in zip(SPLITTERS, gains):
            sections.append(splits(new, splitter, now, gain, got[1], shows_all, was))

        shapes = [shape(text) for text in sections]
        tried.update(("compare", *pair) for pair in enumerate(shapes))
        exit_code = 0 if set(shapes[4:]) == {"empty"} else 1
        expect(got, exit_code, coverage(old, new) + "".join(sections) + ending)


def random_size(rng, seed):
    """Returns a minimum, a limit, and how many times larger than usual the sums are."""
    if seed < 4:  # Real prices, and enough amounts for the search for splits to take long strides.
        return rng.choice([1, 100, 1000]), 10_000, 50
    if seed < 24:  # The largest figures that staff can enter.
        return LARGEST - 100, LARGEST, rng.choice([1, 80_000_000])
    minimum = rng.choice([1, 1, 2, 7, 30])
    return minimum, minimum + rng.choice([0, 1, 40, 150, 300]), 1


def try_a_schedule(seed):
    """Tests `check` and `explain` on one schedule, and on copies whose bands are damaged."""
    rng = random.Random(seed)
    minimum, limit, scale = random_size(rng, seed)
    charges = random_charges(rng, minimum, limit, scale)
    write_schedule(rng, minimum, limit, charges)
    test_check(rng, {amount: price(charges, amount) for amount in range(minimum, limit + 1)})
    test_explain(rng, minimum, limit, charges)
    for _ in range(3):
        test_damaged_bands(rng, minimum, limit, copy.deepcopy(charges))


def try_a_change(seed):
    """Tests `compare` on a schedule and one in which a few charges differ, or none, or all."""
    rng = random.Random(f"change {seed}")
    lowest, highest, scale = random_size(rng, seed)
    charges = random_charges(rng, lowest, highest, scale)
    proposed = random_charges(rng, lowest, highest, scale)
    if rng.randrange(4):
        proposed = list(charges)
        for at in rng.choices(range(len(charges)), k=rng.randrange(4)):
            heading = (charges[at][key] for key in ["title", "kind", "payer"])
            proposed[at] = random_charge(rng, *heading, lowest, highest, scale)

    def prices(name, charges):
        minimum = min(lowest + rng.choice([0, 0, 1, rng.randint(0, highest - lowest)]), highest)
        limit = rng.choice([highest, highest, rng.randint(minimum, highest)])
        write_schedule(rng, minimum, limit, charges, name)
        return {amount: price(charges, amount) for amount in range(minimum, limit + 1)}

    test_compare(rng, prices("prices", charges), prices("proposed", proposed))


tried = Counter()
for trial, names in [(try_a_schedule, ["prices"]), (try_a_change, ["prices", "proposed"])]:
    for seed in range(224):
        try:
            trial(seed)
        except Exception:
            for name in names:
                print(f"seed {seed}, {name}:\n{open(name, encoding='utf-8').read()}")
            raise

# Each section should have had each shape, and each flaw been both within the limit and above it.
# Some fees should have included several taxes. Each schedule of a pair should have gone below the
# other, and above it. The nearest parts of an average should have missed its fee on each side.
wanted = [
    *itertools.product(range(6), ["empty", "whole", "cut down"]),
    *itertools.product(["overlap", "gap"], [False, True]),
    "sound after damage",
    *itertools.product(["included taxes"], range(4)),
    *itertools.product(["compare"], range(10), ["empty", "whole", "cut down"]),
    *itertools.product(["only"], ["old", "new"], [False, True]),
    *itertools.product(["left out"], range(3)),
    "nothing shared",
    *itertools.product(["parts over the fee"], [-1, 0, 1]),
    "no average",
]
for case in wanted:
    assert tried[case], f"no schedule tried {case}"
