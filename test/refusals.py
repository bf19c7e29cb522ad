#!/usr/bin/env python3
# Works with a repeated id are refused about as quickly as with --plain, and with its message. This
# compares processor time, since other scripts run beside it.
import os
import subprocess
import unicodedata

HEADER = "id,agreed_value,material,packing,shelf_cm,deductible,owner_percent,limit,write_off_percent"
SCENARIOS = os.path.join(os.path.dirname(__file__), "../sample/scenarios.csv")
TITLE = unicodedata.normalize("NFD", "Étude pour le Léman vu de Chexbres en été")


def refusal(*options, **settings):
    """Returns the message and the seconds that it took."""
    before = sum(os.times()[2:4])
    command = [os.environ["PROGRAM"], "works.csv", SCENARIOS, *options]
    run = subprocess.run(command, capture_output=True, env={**os.environ, **settings})
    assert run.returncode == 1 and not run.stdout and b"is used twice" in run.stderr, run
    return run.stderr, sum(os.times()[2:4]) - before


def check(what, title, numbers):
    with open("works.csv", "w", encoding="utf-8") as file:
        file.write(HEADER + "\n")
        file.writelines(f"{title} {n},100000,paper,unpacked,0,0,0,,50\n" for n in numbers)

    wanted, plain_time = refusal("--plain")
    for settings in [{}, {"STET_CORES": "1"}]:
        message, time = refusal(**settings)
        assert message == wanted, f"{what}: got {message}, but expected {wanted}"
        assert time < 3 * plain_time + 0.5, f"{what}: {time:.1f} s, and {plain_time:.1f} s with --plain"


check("a million works twice", TITLE, 2 * list(range(10**6)))

store = list(range(100_000))
titles = {
    "plain ids": "INV",
    "long ids": "x" * 100,
    "a dash": "Hodler – Léman",
    "invisible characters": "Zu\u0308\u00adrich\u00a0\u200e",
    "many accents": "e\u0302\u0323" * 10,
}
repeats = {
    "twice, the second time backward": store + store[::-1],
    "every twentieth again": store + store[::20],
    "one again": store + [7],
    "one again and again": store + [7] * len(store),
    "all the same": [7] * len(store),
    "a part ten times": store[:20_000] * 10,
}
for kind, title in titles.items():
    for pattern, numbers in repeats.items():
        check(f"{kind}, {pattern}", title, numbers)
