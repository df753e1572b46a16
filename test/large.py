#!/usr/bin/env python3
"""Runs the built program, $PROGRAM, on large batches whose shortfalls are known by construction.

An argument multiplies their size, for timing by hand.
"""
import json
import os
import random
import subprocess
import sys
import time
from decimal import Decimal

SCALE = int(sys.argv[1]) if len(sys.argv) > 1 else 1
HEADERS = {
    "permitted": "category,line",
    "returns": "return,line,amount",
    "reports": "report,return,payer,category,amount,corrects",
    "duplicates": "report,also_in,amount,document",
    "excluded": "report,reason",
}


def dollars(cents):
    return Decimal(cents).scaleb(-2)


def timed(name, command):
    start = time.monotonic()
    ran = subprocess.run(command, stdout=subprocess.PIPE)
    print(f"{name} in {time.monotonic() - start:.1f} s")
    return ran


def check(name, uncovered_cents, unexplained_cents, headers=HEADERS, **files):
    """`unexplained_cents` is what's left with a --rounding of 0.49."""
    command = [os.environ["PROGRAM"]]
    for file, rows in files.items():
        with open(f"{file}.csv", "w") as out:
            print(headers[file], file=out)
            out.writelines(",".join(map(str, row)) + "\n" for row in rows)
        command += [f"--{file}", f"{file}.csv"]

    as_text = timed(f"{name}: {len(files['reports'])} reports", command)
    as_json = subprocess.run(command + ["--json"], stdout=subprocess.PIPE)

    expected = dollars(uncovered_cents)
    assert as_text.returncode == as_json.returncode == (1 if expected else 0), name
    assert as_text.stdout.endswith(f"uncovered {expected:,})\n".encode()), name
    assert json.loads(as_json.stdout, parse_float=Decimal)["totals"]["uncovered"] == expected, name

    worklist = timed(f"{name}: the worklist", command + ["--worklist", "--rounding", "0.49"])
    count = len({row[0] for row in files["returns"]})
    totals = f"all {count:,} {expected:,} {dollars(unexplained_cents):,}"
    assert worklist.returncode == (1 if unexplained_cents else 0), name
    assert worklist.stdout.splitlines()[-1].decode().split() == totals.split(), name


def many_returns(count):
    """Each return is like ann's in the example, and every seventh is a cent short."""
    returns, reports, duplicates = [], [], []
    for n in range(count):
        returns += [(n, "business", "8999.99" if n % 7 == 0 else 9000), (n, "other", 4000)]
        reports += [
            (f"A{n}", n, "Acme", "fees", 50000, ""),
            (f"B{n}", n, "Acme", "fees", 5000, f"A{n}"),
            (f"C{n}", n, "PayCo", "card", 10000, ""),
        ]
        duplicates.append((f"C{n}", f"B{n}", 2000, "letter"))
    permitted = [("fees", "business"), ("fees", "other"), ("card", "business")]
    short = len(range(0, count, 7))
    check("many returns", short, short,
          permitted=permitted, returns=returns, reports=reports, duplicates=duplicates)


def one_large_return(count):
    """An honest filer puts each payment on a random permitted line, but for 123 cents."""
    rng = random.Random(1)
    lines = {category: rng.sample(range(200), 5) for category in range(300)}
    declared, reports = [0] * 200, [("hidden", "ann", "Acme", 0, dollars(123), "")]
    for n in range(count):
        category, cents = rng.randrange(300), rng.randrange(10**11)
        declared[rng.choice(lines[category])] += cents
        reports.append((n, "ann", "Acme", category, dollars(cents), ""))
    check("one large return", 123, 123,
          permitted=[(category, line) for category in lines for line in lines[category]],
          returns=[("ann", line, dollars(cents)) for line, cents in enumerate(declared)],
          reports=reports)


def long_chains(count):
    """The last report only fits if every other moves along a line. It's corrected many times."""
    reports = [(n, "ann", "Acme", n, 1, "") for n in range(count)]
    reports += [(f"v{n}", "ann", "Acme", "last", 1, f"v{n - 1}" if n else "") for n in range(count)]
    check("long chains", 0, 0,
          permitted=[(n, n + step) for n in range(count) for step in (0, 1)] + [("last", 0)],
          returns=[("ann", line, 1) for line in range(count + 1)],
          reports=reports)


def many_groups(count):
    """Each report repeats a dollar of the one before, and is a cent short on its own line."""
    check("many groups", count, count,
          permitted=[(n, n) for n in range(count)],
          returns=[("ann", n, "1.99" if n == 0 else "0.99") for n in range(count)],
          reports=[(n, "ann", "Acme", n, 2, "") for n in range(count)],
          duplicates=[(n, n - 1, 1, "letter") for n in reversed(range(1, count))])


def named_payments(count):
    """Two card reports each repeat every fee, under one document, and the filer is a cent short."""
    cards = ["PayCo", "Till"]
    check("named payments", 1, 1,
          headers={**HEADERS, "duplicates": HEADERS["duplicates"] + ",payment"},
          permitted=[("fees", "business"), ("card", "business")],
          returns=[("ann", "business", dollars(200 * count - 1))],
          reports=[(card, "ann", card, "card", 2 * count, "") for card in cards]
          + [(n, "ann", "Acme", "fees", 2, "") for n in range(count)],
          duplicates=[(card, n // 2, 1, "statement", n) for card in cards for n in range(2 * count)])


def rounded_returns(count):
    """Each filer rounds 40 cents off both lines, under a long table. Every other hides some fees."""
    hidden = [n % 2 * (100 + n % 1000) for n in range(count)]
    returns, reports = [], []
    for n, cents in enumerate(hidden):
        returns += [(n, "wages", 31000), (n, "business", 500)]
        reports += [
            (f"A{n}", n, "Mill", "salary", "31000.40", ""),
            (f"B{n}", n, "Acme", "fees", dollars(50040 + cents), ""),
        ]
    check("rounded returns", 80 * count + sum(hidden), sum(cents - 9 for cents in hidden if cents),
          permitted=[("salary", "wages"), ("fees", "business")] + [(n, n) for n in range(count)],
          returns=returns, reports=reports)


def one_rounded_return(count):
    """A filer drops the cents from 200 lines, any of which might hold more, and hides 500.00."""
    rng = random.Random(2)
    lines = {category: rng.sample(range(200), 5) for category in range(300)}
    paid, reports = [0] * 200, [("hidden", "ann", "Acme", 0, 500, "")]
    for n in range(count):
        category, cents = rng.randrange(300), rng.randrange(10**11)
        paid[rng.choice(lines[category])] += cents
        reports.append((n, "ann", "Acme", category, dollars(cents), ""))
    uncovered = 50000 + sum(cents % 100 for cents in paid)
    check("one rounded return", uncovered, uncovered - 200 * 49,
          permitted=[(category, line) for category in lines for line in lines[category]],
          returns=[("ann", line, cents // 100) for line, cents in enumerate(paid)],
          reports=reports)


def exclusions(name, count, filers):
    """Each fee is repeated by a namesake's card report, and each filer is a cent short."""
    reports = []
    for n in range(count):
        reports += [
            (f"A{n}", n % filers, "Acme", "fees", 2, ""),
            (f"B{n}", n % filers, "PayCo", "card", 9, ""),
        ]
    check(name, filers, filers,
          headers={**HEADERS, "excluded": HEADERS["excluded"] + ",amount,return"},
          permitted=[("fees", "business"), ("card", "business")],
          returns=[(n, "business", dollars(200 * count // filers - 1)) for n in range(filers)],
          reports=reports,
          duplicates=[(f"B{n}", f"A{n}", 2, "letter") for n in range(count)],
          excluded=[(f"B{n}", "paid to a namesake", 9, n % filers) for n in reversed(range(count))])


def many_documents(count):
    """A card report repeats every fee, each under its own letter, and blank rows follow."""
    check("many documents", 1, 1,
          permitted=[("fees", "business"), ("card", "business")],
          returns=[("ann", "business", dollars(200 * count - 1))],
          reports=[("C", "ann", "PayCo", "card", 2 * count, "")]
          + [(n, "ann", "Acme", "fees", 2, "") for n in range(count)],
          duplicates=[("C", n, 2, f"letter {n}") for n in range(count)] + [[""] * 4] * count)


many_returns(30_000 * SCALE)
one_large_return(100_000 * SCALE)
long_chains(50_000 * SCALE)
many_groups(50_000 * SCALE)
named_payments(25_000 * SCALE)
rounded_returns(50_000 * SCALE)
one_rounded_return(100_000 * SCALE)
exclusions("exclusions on many returns", 50_000 * SCALE, filers=25_000 * SCALE)
exclusions("exclusions on one return", 50_000 * SCALE, filers=1)
many_documents(100_000 * SCALE)
