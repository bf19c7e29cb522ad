"""Writes a large store's files into the current folder: python3 load.py [NUMBER_OF_WORKS]"""
import math
import random
import sys

MATERIALS = "painting paper photograph textile wood plastic glass ceramic metal stone".split()
PACKINGS = "unpacked wrapped crate climate_crate".split()
WORDS = "Lake Dawn Study Zürich Étude Vase Portrait Alps Figure Night Landscape Torso".split()
rng = random.Random(7)


def title():
    words = " ".join(rng.choices(WORDS, k=rng.randint(1, 3)))
    return rng.choices([words, f'"{words}, No. 5"', f'"""{words}"""'], [88, 10, 2])[0]


def work(number):
    is_precious = rng.random() < 0.001
    value = rng.uniform(1e7, 9e7) if is_precious else math.exp(rng.gauss(10.4, 1.2))
    return [
        f"INV-{number:07}",
        title(),
        f"{value:.2f}" if rng.random() < 0.3 else 100 * math.ceil(value / 100),
        rng.choice(MATERIALS),
        rng.choice(PACKINGS),
        rng.randint(0, 400),
        rng.choice([0, 0, 500, 1000, 2500, 5000, 10000]),
        rng.choice([0, 0, 5, 10, 12.5, 20]),
        "" if rng.random() < 0.6 else 1000 * math.ceil(value * rng.uniform(0.3, 1.2) / 1000),
        rng.choice([50, 60, 66.67, 70, 75, 80, 100]),
    ]


def scenario(number):
    fire = [rng.randint(5, 100), rng.randint(40, 900)]
    return [
        [f"flood {number}", rng.randint(1, 400), "", ""],
        [f"fire {number}", "", *fire],
        [f"fire and hoses {number}", rng.randint(1, 120), *fire],
    ][number % 3]


def policy(number):
    return [
        f"{rng.choice(WORDS)} Collection {number}",
        rng.choice([0, 5000, 20000, 100000]),
        rng.choice(["", 500000, 1000000, 5000000]),
    ]


def save(name, header, rows):
    with open(name, "w", encoding="utf-8") as file:
        file.write(header + "\n")
        file.writelines(",".join(map(str, row)) + "\n" for row in rows)


count = int(sys.argv[1]) if len(sys.argv) > 1 else 1_000_000
COLUMNS = "id,title,agreed_value,material,packing,shelf_cm,deductible,owner_percent,limit,write_off_percent"
works = list(map(work, rng.sample(range(10 * count), count)))
save("works.csv", COLUMNS, works)

PERILS = "name,water_cm,smoke_percent,heat_celsius"
save("many.csv", PERILS, map(scenario, range(2000)))
save("three.csv", PERILS, [["flood", 170, "", ""], ["fire", "", 38, 471], ["fire and hoses", 40, 29, 144]])
save("treaties.csv", "reinsurer,attachment,limit,share_percent", [
    ["Aare Re", 10**8, 9 * 10**8, 60],
    ["Rhone Re", 10**8, 9 * 10**8, 40],
    ["Gotthard Re", 10**9, 9 * 10**9, 50],
    ["Jura Re", 10**9, 9 * 10**9, 35.5],
    ["Léman Re", 10**10, "", 45],
    ["Säntis Re", 10**10, "", 30],
])

# The same works, in no order, with a policy for every 50. One in twenty is insured alone.
policies = list(map(policy, range(math.ceil(count / 50))))
save("policies.csv", "policy,deductible,limit", policies)
save(
    "collections.csv",
    COLUMNS + ",policy",
    ([*row, "" if rng.random() < 0.05 else rng.choice(policies)[0]] for row in works),
)
