#!/usr/bin/env python3
"""Times check on random schedules with a limit of ₦1,000,000, against README.md's 40 seconds.

It takes some minutes, so the gate doesn't run it: `stet build && slow/rates.py tmp/main`.
"""
import random
import statistics
import subprocess
import sys
import tempfile
import time


def formula(rng, places, most, base):
    """Returns a percentage of up to `most`, which may be rounded to more than a kobo, or capped."""
    rate = rng.randint(1, most * 10**places) / 10**places
    way = rng.choice(["up to", "down to", "to nearest"])
    rounding = rng.choice(["", "", f", round {way} {rng.choice([0.05, 0.5, 1, 5, 10])}"])
    cap = rng.choice(["", "", "", f", cap {rng.randint(100, 5000)}"])
    return f"{rng.choice(['', '100 + '])}{rate:.{places}f}% {base}{rounding}{cap}"


def schedule(rng, places):
    edges = sorted(rng.sample(range(2, 1_000_000), rng.choice([0, 0, 2, 10])))
    lines = ["limit: 1,000,000", "fee"]
    for first, end in zip([1, *edges], [*edges, 1_000_001]):
        lines.append(f"  {first} to {end - 1}: {formula(rng, places, 3, 'of amount')}")
    return "\n".join([
        *lines,
        "tax VAT: 7.5% included in fee",
        f"cost switch: {formula(rng, places, 1, 'of amount')}",
        f"cost cash paid by agent: {formula(rng, places, 1, 'of amount')}",
        f"commission agent: {formula(rng, places, 60, 'of net fee')}",
        f"commission supervisor paid by agent: {formula(rng, places, 20, 'of agent commission')}",
    ])


def seconds_to_check(program, text):
    with tempfile.NamedTemporaryFile("w") as file:
        print(text, file=file, flush=True)
        start = time.monotonic()
        try:
            done = subprocess.run([program, "check", file.name], capture_output=True, timeout=40)
        except subprocess.TimeoutExpired:
            sys.exit(f"this took over 40 seconds:\n{text}")
        assert done.returncode in [0, 1], f"{text}\n{done.stderr.decode()}"
        return time.monotonic() - start


for places, count in [(2, 100), (4, 30)]:
    texts = [schedule(random.Random(seed), places) for seed in range(count)]
    times = [seconds_to_check(sys.argv[1], text) for text in texts]
    median, worst = statistics.median(times), max(times)
    print(f"{places} decimal places: the median took {median:.1f} s, and this {worst:.1f} s:")
    print(texts[times.index(worst)], end="\n\n", flush=True)
