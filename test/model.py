#!/usr/bin/env python3
"""Compares the built program's whole report with a slow model's, on random schedules.

The model follows README.md, in exact fractions, and tries every pair of withdrawals.
"""
import math
import os
import random
import re
import subprocess
from fractions import Fraction

BASES = {
    "fee": ["of amount"],
    "tax": ["of amount", "of fee", "included in fee"],
    "cost": ["of amount", "of fee", "of fee after tax"],
    "agent": ["of amount", "of fee", "of fee after tax", "of net fee"],
    "supervisor": ["of amount", "of fee", "of fee after tax", "of net fee", "of agent commission"],
}
ROUNDINGS = {
    "round up to": math.ceil,
    "round down to": math.floor,
    "round to nearest": lambda steps: math.floor(steps + Fraction(1, 2)),
}
PARTIES = ["company", "agent", "supervisor"]


def random_formula(rng, kind):
    """Returns a formula's text, and a function that works it out from the figures so far."""
    flat = rng.choice(["0", "0", "0.35", "2", "6"])
    rate = rng.choice(["0", "1.5", "7.5", "10", "33.3333", "50"])
    base = rng.choice(BASES[kind])
    rounding = rng.choice(list(ROUNDINGS))
    step = rng.choice(["0.01", "0.01", "0.05", "1", "5"])
    least = rng.choice(["0", "0", "1.25"])
    cap = rng.choice(["3", "12.34", "1000"])

    def work_out(figures):
        share = Fraction(rate) / 100
        if base == "included in fee":
            share /= 1 + share
        exact = Fraction(flat) + share * max(figures[base], 0)
        rounded = ROUNDINGS[rounding](exact / Fraction(step)) * Fraction(step)
        return min(max(rounded, Fraction(least)), Fraction(cap))

    return f"{flat} + {rate}% {base}, {rounding} {step}, min {least}, cap {cap}", work_out


def random_charge(rng, title, kind, payer, limit):
    starts = [1] + sorted(rng.sample(range(2, limit + 5), rng.randrange(3)))
    ends = [start - 1 for start in starts[1:]] + [limit + 5]
    bands = [(first, last, *random_formula(rng, kind)) for first, last in zip(starts, ends)]
    rng.shuffle(bands)
    heading = title if payer == "company" else f"{title} paid by {payer}"
    lines = [heading] + [f"  {first} to {last}: {text}" for first, last, text, _ in bands]
    return {"kind": kind, "payer": payer, "bands": bands, "text": "\n".join(lines)}


def random_charges(rng, limit):
    headings = [("fee", "fee", "company")]
    headings += [(f"tax {n}", "tax", "company") for n in range(rng.randrange(3))]
    headings += [(f"cost {n}", "cost", rng.choice(PARTIES)) for n in range(rng.randrange(3))]
    headings.append(("commission agent", "agent", rng.choice(["company", "supervisor"])))
    if rng.randrange(4):
        headings.append(("commission supervisor", "supervisor", rng.choice(["company", "agent"])))
    rng.shuffle(headings)
    return [random_charge(rng, *heading, limit) for heading in headings]


def price(charges, amount):
    """Returns the fee and its parts, in kobo."""
    figures = {"of amount": amount}
    paid = dict.fromkeys(PARTIES, 0)

    def total(kind):
        sums = 0
        for charge in (charge for charge in charges if charge["kind"] == kind):
            [formula] = [f for first, last, _, f in charge["bands"] if first <= amount <= last]
            sums += formula(figures)
            if kind != "fee":
                paid[charge["payer"]] += formula(figures)
        return sums

    fee = figures["of fee"] = figures["included in fee"] = total("fee")
    tax = total("tax")
    figures["of fee after tax"] = fee - tax
    costs = total("cost")
    figures["of net fee"] = fee - paid["company"]
    agent = figures["of agent commission"] = total("agent")
    supervisor = total("supervisor")
    parts = {
        "fee": fee,
        "tax": tax,
        "costs": costs,
        "agent": agent - paid["agent"],
        "supervisor": supervisor - paid["supervisor"],
        "company": fee - paid["company"],
    }
    return {name: int(naira * 100) for name, naira in parts.items()}


def ranges(harms, tolerance):
    """Returns the first, last and worst amount of each run of harmful amounts."""
    runs = []
    for amount in (amount for amount, harm in harms.items() if harm > tolerance):
        if runs and runs[-1][-1] == amount - 1:
            runs[-1].append(amount)
        else:
            runs.append([amount])
    return [(run[0], run[-1], max(run, key=harms.get)) for run in runs]


def figures_in(text):
    """Returns each figure in the text: a whole amount in naira, or a sum in kobo."""
    return [int(re.sub("[₦,.]", "", word)) for word in re.findall(r"-?₦[\d,]+(?:\.\d\d)?", text)]


def compare(section, harms, tolerance, example):
    title, *lines = section.splitlines()
    expected = ranges(harms, tolerance)
    assert len(lines) == 2 * len(expected), (title, expected)
    count = sum(harm > tolerance for harm in harms.values())
    assert f": {count} amount" in title if count else title.endswith(": none"), title
    for (first, last, worst), line, detail in zip(expected, lines[::2], lines[1::2]):
        where, what = line.split(": ")
        assert figures_in(where) == sorted({first, last}), (line, first, last)
        shown = figures_in(what + detail)
        assert shown == example(worst, shown), (line, detail, example(worst, shown))
    return count


def check(seed):
    """Returns how many amounts each section of the report has."""
    rng = random.Random(seed)
    minimum = rng.choice([1, 1, 2, 7, 30])
    limit = minimum + rng.choice([0, 1, 40, 150, 300])
    jump, gain = rng.choice([0, 100, 250]), rng.choice([0, 0, 50])
    charges = random_charges(rng, limit)
    with open("prices", "w") as file:
        print(f"minimum: {minimum}\nlimit: {limit}", *(c["text"] for c in charges), sep="\n", file=file)

    options = ["--all", "--jump", str(jump / 100), "--gain", str(gain / 100)]
    command = [os.environ["PROGRAM"], "check", "prices", *options]
    run = subprocess.run(command, capture_output=True, encoding="utf-8")
    assert run.stderr == "", run.stderr
    _, *losses, jumps, customer_splits, agent_splits = run.stdout.split("\n\n")
    at = {amount: price(charges, amount) for amount in range(minimum, limit + 1)}
    counts = []

    for party, section in zip(PARTIES, losses):
        harms = {n: -at[n][party] for n in at}
        counts.append(compare(section, harms, 0, lambda n, _: [n, harms[n], *at[n].values()]))

    watched = ["fee", "agent", "supervisor", "company"]

    def jump_example(n, _):
        changes = [dict.fromkeys([at[n - 1][name], at[n][name]]) for name in watched]
        return [n - 1, n] + [kobo for change in changes for kobo in change]

    harms = {n: max(abs(at[n][k] - at[n - 1][k]) for k in watched) for n in at if n > minimum}
    counts.append(compare(jumps, harms, jump, jump_example))

    for section, name, sign in [(customer_splits, "fee", -1), (agent_splits, "agent", 1)]:
        def gained(n, part):
            return sign * (at[part][name] + at[n - part][name] - at[n][name])

        def split_example(n, shown):
            part = shown[1]  # Several splits may tie, and any of them will do.
            assert gained(n, part) == harms[n]
            first, second = at[part][name], at[n - part][name]
            return [n, part, n - part, harms[n], first, second, first + second, at[n][name]]

        harms = {
            n: max(gained(n, part) for part in range(minimum, n - minimum + 1))
            for n in range(2 * minimum, limit + 1)
        }
        counts.append(compare(section, harms, gain, split_example))

    assert run.returncode == (1 if any(counts) else 0)
    return counts


results = []
for seed in range(150):
    try:
        results.append(check(seed))
    except Exception:
        print(f"seed {seed}:\n{open('prices').read()}")
        raise

for counts in zip(*results):
    assert any(counts) and not all(counts), "each section should be tried both full and empty"
