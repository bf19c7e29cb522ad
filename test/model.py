#!/usr/bin/env python3
# Checks the built program, and so the real vector instructions, against README.md's rules worked
# out in exact fractions. Amounts are in centimes.
import csv
import os
import random
import re
import subprocess
from collections import defaultdict
from fractions import Fraction
from functools import cache
from itertools import accumulate
from math import floor

# water %, smoke %, safe degrees, % for each degree above that, fee in francs
MATERIALS = {
    "painting": (70, 50, 50, "0.5", 25000),
    "paper": (90, 60, 60, "0.6", 6000),
    "photograph": (100, 45, 40, "1", 4000),
    "textile": (65, 75, 60, "0.55", 12000),
    "wood": (50, 35, 70, "0.4", 15000),
    "plastic": (15, 40, 50, "0.8", 10000),
    "glass": (5, 10, 120, "0.2", 5000),
    "ceramic": (10, 15, 200, "0.15", 5000),
    "metal": (20, 15, 250, "0.1", 10000),
    "stone": (15, 30, 300, "0.15", 12000),
}
PACKINGS = {
    "unpacked": (100, 100, 100),
    "wrapped": (80, 40, 95),
    "crate": (60, 20, 70),
    "climate_crate": (15, 5, 50),
}
SCENARIOS = [
    ("quiet", 0, 0, 0),
    ("flood", 97, 0, 20),
    ("smoke", 0, 63, 20),
    ("heat", 0, 0, 287),
    ("fire", 33, 71, 411),
    ("worst", 10000, 100, 2000),
]
# With LARGE_STORE works and --top 5, these go through the bands, as banded.tests makes sure. The
# last two repeat others under new names.
MANY_SCENARIOS = [
    *SCENARIOS[:5],
    *[(f"water {cm}", cm, 0, 20) for cm in [1, 3, 52, 148, 251, 263, 300]],
    *[(f"fire {n}", n * 37 % 90, n * 29 % 101, 30 + n * 83) for n in range(1, 7)],
    ("whiff", 0, 1, 20),
    ("inferno", 300, 100, 2000),
    ("flood again", 97, 0, 20),
    ("quiet again", 0, 0, 0),
]
LARGE_STORE = 30_000
# reinsurer, attachment, limit, share in hundredths of a percent
TREATIES = [
    ("A", 10**9, 10**12, 3333),
    ("B", 10**9, 10**12, 6667),
    ("C", 2 * 10**12, None, 8750),
]


def percent(number):
    return Fraction(number) / 100


def to_hundredth_percent(fraction):
    return Fraction(floor(fraction * 10000), 10000)


def decimal(hundredths):
    return "" if hundredths is None else f"{hundredths // 100}.{hundredths % 100:02}"


def random_work(rng, number):
    def amount():
        return rng.choice([rng.randint(1, 2 * 10 ** rng.randrange(12)), 2 * 10**11 - rng.randrange(9)])

    return (
        f"W{number}",
        amount(),
        rng.choice(list(MATERIALS)),
        rng.choice(list(PACKINGS)),
        rng.randrange(300),
        rng.choice([0, 100000, amount()]),
        rng.choice([0, 10000, rng.randrange(10001), rng.randrange(10001)]),
        rng.choice([None, None, 500000, amount(), 10**18]),
        rng.choice([1, 10000, rng.randint(1, 10000)]),
    )


def random_policy(rng, number):
    """Returns a name, a deductible and a limit."""
    def amount():
        return rng.randint(1, 10 ** rng.randrange(14))

    deductible = rng.choice([0, 1, amount(), amount(), 10**18])
    return f"Collection {number}", deductible, rng.choice([None, None, 0, 500000, amount(), 10**18])


@cache
def harm_to(material, packing, shelf, water, smoke, heat):
    """Returns the harm and its square."""
    by_water, by_smoke, safe, per_degree, _ = MATERIALS[material]
    lets_water, lets_smoke, lets_heat = map(percent, PACKINGS[packing])

    reach = percent(min(100, 50 + shelf // 5))
    soaked = min(1, Fraction(max(0, water - shelf), 50))
    temperature = 20 + (heat - 20) * reach * lets_heat
    harm = to_hundredth_percent(min(1, sum([
        soaked * lets_water * percent(by_water),
        percent(smoke) * reach * lets_smoke * percent(by_smoke),
        max(0, temperature - safe) * percent(per_degree),
    ])))

    return harm, to_hundredth_percent(harm**2)


def settle(work, scenario, rate):
    _, value, material, packing, shelf, deductible, owner_share, limit, threshold = work[:9]
    harm, square = harm_to(material, packing, shelf, *scenario[1:])
    restoration = floor(harm * (MATERIALS[material][-1] * 100 + value // 20))
    lost_value = floor(square * value)
    written_off = Fraction(restoration + lost_value, value) >= Fraction(threshold, 10000)
    damage = restoration + lost_value
    transport = min(rate, value - damage) if damage and not written_off else 0
    loss = value if written_off else damage + transport
    borne = min(loss, deductible)
    borne += (loss - borne) * owner_share // 10000
    claim = loss - borne if limit is None else min(loss - borne, limit)
    return restoration, lost_value, written_off, loss, claim, transport


def apply_policies(works, settled, policies):
    """Replaces each due with its claim. Returns the report's three sums, and the policies' rows."""
    members = defaultdict(list)
    for position, work in enumerate(works):
        members[work[9]].append(position)

    sums = {"Due": sum(row[4] for row in settled), "Policy deductibles": 0, "Over policy limits": 0}
    ranked = []
    for name, deductible, limit in policies:
        losses = [settled[i][3] for i in members[name] if settled[i][3]]
        running = list(accumulate((settled[i][4] for i in members[name]), initial=0))
        due = running[-1]
        rest = max(0, due - deductible)
        claim = rest if limit is None else min(rest, limit)
        sums["Policy deductibles"] += due - rest
        sums["Over policy limits"] += rest - claim
        together = [due and floor(Fraction(claim * dues, due)) for dues in running]
        for k, i in enumerate(members[name]):
            settled[i] = (*settled[i][:4], together[k + 1] - together[k], settled[i][5])
        if claim:
            figures = [sum(losses), due, claim, sum(losses) - claim]
            ranked.append((claim, [name, str(len(losses)), *map(decimal, figures)]))

    return sums, ranked


def recoveries(claims):
    return [
        min(max(0, claims - attachment), limit or claims) * share // 10000
        for _, attachment, limit, share in TREATIES
    ]


def expected(works, scenarios, top, policies, rate):
    """Returns the ledger's rows, and the rows of the report's overview and of its other tables."""
    ledger, overview, details = [], [], []
    for scenario in scenarios:
        settled = [settle(work, scenario, rate or 0) for work in works]
        sums, ranked_policies = apply_policies(works, settled, policies) if policies else ({}, [])
        claims = sum(row[4] for row in settled)
        ceded = sum(recoveries(claims))
        so_far, ranked, totals, parts = 0, [], [0] * 4, [0] * 4
        for work, (restoration, lost_value, written_off, loss, claim, transport) in zip(works, settled):
            reinsurers = claim and (so_far + claim) * ceded // claims - so_far * ceded // claims
            so_far += claim
            shares = [loss - claim, claim - reinsurers, reinsurers]
            totals = [a + b for a, b in zip(totals, [loss, *shares])]
            added = [0, 0, 0, loss] if written_off else [restoration, lost_value, transport, 0]
            parts = [a + b for a, b in zip(parts, added)]
            if loss:
                ledger.append([
                    scenario[0], work[0], *map(decimal, [work[1], restoration, lost_value]),
                    str(written_off).lower(), *map(decimal, [loss, *shares]), *work[9:],
                ])
            if claim:
                verdict = "write off" if written_off else "restore"
                ranked.append((claim, [work[0], verdict, *map(decimal, [loss, claim, *shares])]))

        counts = [sum(row[3] > 0 for row in settled), sum(row[2] for row in settled)]
        overview.append([scenario[0], *map(str, counts), *map(decimal, totals)])
        labels = ["Restoration", "Lost value", "Transport", "Write-offs", "Loss", *sums, "Claims"]
        amounts = [*parts, totals[0], *sums.values(), claims]
        lines = [[label, decimal(n)] for label, n in zip(labels, amounts)]
        details += [line for line in lines if line[0] != "Transport" or rate is not None]
        for table in [ranked, ranked_policies]:
            details += [row for _, row in sorted(table, key=lambda pair: -pair[0])[:top]]
        for (name, attachment, limit, share), paid in zip(TREATIES, recoveries(claims)):
            details.append(
                [name, decimal(attachment), decimal(limit) or "none", f"{share / 100:g}%", decimal(paid)]
            )

    return ledger, overview + details


def save(name, header, rows):
    with open(name, "w", newline="") as file:
        csv.writer(file).writerows([header.split(), *rows])


def expect_rows(what, actual, wanted):
    for got, want in zip(actual, wanted):
        assert got == want, f"{what}: got {got}, but expected {want}"
    assert len(actual) == len(wanted), f"{what}: got {len(actual)} rows, not {len(wanted)}"


def check(works, scenarios, top, policies=None, rate=None):
    """With policies, each work ends with the name of its own. The rate is for transport."""
    save(
        "works.csv",
        "id agreed_value material packing shelf_cm deductible owner_percent limit write_off_percent"
        + (" policy" if policies else ""),
        [[w[0], decimal(w[1]), *w[2:5], *map(decimal, w[5:9]), *w[9:]] for w in works],
    )
    save("scenarios.csv", "name water_cm smoke_percent heat_celsius", scenarios)
    wanted_ledger, wanted_report = expected(works, scenarios, top, policies, rate)

    command = f"works.csv scenarios.csv --treaties treaties.csv --top {top}".split()
    if policies:
        save("policies.csv", "policy deductible limit", [[p[0], *map(decimal, p[1:])] for p in policies])
        command += ["--policies", "policies.csv"]
    if rate is not None:
        command += ["--transport", decimal(rate)]

    for options in [[], ["--ledger", "ledger.csv"], ["--ledger", "ledger.csv", "--plain"]]:
        report = subprocess.check_output([os.environ["PROGRAM"], *command, *options], encoding="utf-8")
        rows = [re.split("  +", line.replace("'", "")) for line in report.splitlines()]
        figures = [row for row in rows if len(row) > 1 and row[-1][0].isdigit()]
        expect_rows(f"the report {options}", figures, wanted_report)
        if options:
            with open("ledger.csv", encoding="utf-8-sig", newline="") as file:
                expect_rows(f"the ledger {options}", list(csv.reader(file))[1:], wanted_ledger)
            os.remove("ledger.csv")


save(
    "treaties.csv",
    "reinsurer attachment limit share_percent",
    [[treaty[0], *map(decimal, treaty[1:])] for treaty in TREATIES],
)
rng = random.Random(1)
check([random_work(rng, number) for number in range(5000)], SCENARIOS, 5000)

# A third of these are crowded onto a few shelves, so that a band has more than one cohort.
store = [random_work(rng, number) for number in range(LARGE_STORE)]
store[::3] = [(*w[:2], "paper", "wrapped", 245 + w[4] % 20, *w[5:]) for w in store[::3]]
check(store, MANY_SCENARIOS, 5)

# The first policies have hundreds of works, and the last a few or none.
policies = [random_policy(rng, number) for number in range(300)]
names = rng.choices(["", *(p[0] for p in policies)], [1 / (n + 1) for n in range(301)], k=3000)
collections = [(*random_work(rng, number), name) for number, name in enumerate(names)]
check(collections, SCENARIOS, 3000, policies)
check(collections, MANY_SCENARIOS, 5, policies)

# Many works are worth less than these rates. Without transport, the store would go by bands.
check(store, MANY_SCENARIOS, 5, rate=150_055)
check(collections, SCENARIOS, 3000, policies, rate=150_055)
for rate in [0, 1, 10**8]:
    check(store[:2000], SCENARIOS, 2000, rate=rate)
