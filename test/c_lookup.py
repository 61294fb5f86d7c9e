#!/usr/bin/env python3
"""Compiles headers that $PROGRAM writes, and holds their lookups to the list and the report."""
import os
import random
import re
import shutil
import subprocess
from decimal import Decimal
from pathlib import Path

# Prints the row, the number of probes and the last slot read, for each identifier on standard input.
DRIVER = r"""
#include <stdio.h>
static unsigned long probes, last_slot;
#include "counted.h"

int main(void)
{
    unsigned long id;
    while (scanf("%lu", &id) == 1) {
        probes = 0;
        long row = msg_lookup((uint32_t)id);
        printf("%ld %lu %lu\n", row, probes, last_slot);
    }
    return 0;
}
"""

# Prints the size of the two arrays, from the header just as it was written.
SIZE_DRIVER = r"""
#include <stdio.h>
#include "table.h"

int main(void)
{
    printf("%zu\n", sizeof msg_ids + sizeof msg_rows);
    return 0;
}
"""
COUNTED_READ = "(probes++, last_slot = slot, msg_rows[slot])"
COMPILE = "cc -std=c99 -O1 -Wall -Wextra -Wconversion -pedantic -Werror driver.c -o driver".split()
FREQUENCIES = "0 0.001 0.125 1 2.5 10 50 100 1234.05".split()


def run(command, stdin=""):
    return subprocess.run(command, input=stdin, stdout=subprocess.PIPE, text=True, check=True).stdout


def look_up(ids):
    """Returns a (row, probes, slot) for each identifier, from table.h with its reads counted."""
    header = Path("table.h").read_text()
    assert header.count("msg_rows[slot]") == 1
    Path("counted.h").write_text(header.replace("msg_rows[slot]", COUNTED_READ))
    Path("driver.c").write_text(DRIVER)
    run(COMPILE)
    lines = run(["./driver"], "\n".join(map(str, ids))).splitlines()
    assert len(lines) == len(ids)
    return [tuple(map(int, line.split())) for line in lines]


def compiled_bytes():
    Path("driver.c").write_text(SIZE_DRIVER)
    run(COMPILE)
    return int(run(["./driver"]))


def constant(name):
    return int(re.search(rf"#define msg_{name} (\d+)u", Path("table.h").read_text())[1])


def summary_number(summary, label):
    return Decimal(re.search(rf"{label}: +([\d.]+)", summary)[1])


def best_limit(trade):
    """Returns the first limit that the report lists with the lowest total, or None for no limit."""
    trials = [line.split() for line in trade.splitlines()[1:] if not line.endswith("-")]
    limit = min(trials, key=lambda trial: Decimal(trial[-1]))[0]
    return None if limit == "none" else int(limit)


def check(ids, slots, limit_choices, bus_ids=(), max_rejection=None, short_ids=False):
    rng = random.Random(slots)
    limits = [rng.choice(limit_choices) for _ in ids]
    frequencies = [Decimal(rng.choice(FREQUENCIES)) for _ in ids]
    lines = [f"M{row},{id},{frequencies[row]},{limits[row]}\n" for row, id in enumerate(ids)]
    Path("in.csv").write_text("name,id,frequency,max_probes\n" + "".join(lines))
    options = f"in.csv -o table.h --slots {slots} --seeds 20".split()
    bus = {id: Decimal(rng.choice(FREQUENCIES)) for id in bus_ids}
    if bus:
        Path("bus.csv").write_text("id,frequency\n" + "".join(f"{id},{bus[id]}\n" for id in bus))
        options += ["--others", "bus.csv"]
    if max_rejection:
        options += ["--max-rejection", str(max_rejection)]
    if short_ids:
        options += ["--short-ids"]

    summary, *trade, listing = run([os.environ["PROGRAM"], *options]).replace(",", "").split("\n\n")
    assert len(trade) == (max_rejection == "auto")
    in_force = best_limit(trade[0]) if trade else max_rejection
    if in_force:
        limits = [min(limit, in_force) for limit in limits]
    reported = [line.split() for line in listing.splitlines()[1:]]
    cost = summary_number(summary, "Weighted cost")
    worst, worst_id = re.search(r"Worst rejection: +(\d+) probes? as for (\w+)", summary).groups()

    near_misses = {id ^ (1 << bit) for id in ids[:500] for bit in range(32)}
    strangers = {rng.getrandbits(32) for _ in range(20_000)}
    unknown = sorted({*range(2048), 2**32 - 1, *near_misses, *strangers} - set(ids))
    answers = look_up([*ids, int(worst_id, 16), *unknown])
    found, rejected = answers[: len(ids)], answers[len(ids) :]

    assert [row for row, _, _ in found] == list(range(len(ids)))
    assert len(reported) == len(ids)
    for (row, probes, slot), (name, id, *numbers) in zip(found, reported):
        limit, frequency = limits[row], frequencies[row]
        assert probes <= limit
        assert (name, int(id, 16)) == (f"M{row}", ids[row])
        assert list(map(Decimal, numbers)) == [slot, probes, limit, frequency, frequency * probes]

    assert sum(frequencies[row] * probes for row, probes, _ in found) == cost
    assert constant("MESSAGE_COUNT") == len(ids) and constant("SLOT_COUNT") == slots
    assert constant("MAX_PROBES") == max(probes for _, probes, _ in found)
    assert rejected[0][:2] == (-1, int(worst))
    assert all(row == -1 and probes <= int(worst) for row, probes, _ in rejected)

    if short_ids:
        assert summary_number(summary, "Table memory") == compiled_bytes()
    if in_force:
        assert constant("MAX_PROBES") <= in_force == summary_number(summary, "Rejection limit")
    if bus:
        foreign = [(id, probes) for id, (row, probes, _) in zip(bus, look_up(bus)) if row == -1]
        rejection_cost = sum(bus[id] * probes for id, probes in foreign)
        assert f" {len(foreign)} identifiers {len(bus.keys() & ids)} skipped\n" in summary
        assert summary_number(summary, "Rejection cost") == rejection_cost
        assert summary_number(summary, "Total cost") == cost + rejection_cost

    check_repeatable()


def check_repeatable():
    options = re.search(r"To repeat it: (.*) \*/", Path("table.h").read_text())[1].split()
    run([os.environ["PROGRAM"], "in.csv", "-o", "again.h", *options])
    assert Path("again.h").read_bytes() == Path("table.h").read_bytes()


def extended_ids(count):
    return random.Random(count).sample(range(1 << 29), count)


if shutil.which("cc") is None:
    Path(os.environ["SKIP_FILE"]).write_text("there's no C compiler")
else:
    check([7], 1, [1])
    check([0, 2**32 - 1], 2, [2])
    check([1, 2], 64, [1])  # An empty slot holds the identifier 0, which is unknown here.
    check(range(0x100, 0x140), 101, [1, 2, 3, 4, 8, 8])
    check(extended_ids(1021), 1021, [8, 2000])

    # These are on each side of the points where a row needs a wider type.
    check(range(0, 0x800, 16), 128, [3, 8, 200])
    check(extended_ids(129), 256, [2, 4])
    check(extended_ids(32_768), 40_009, [4, 8])
    check(extended_ids(32_769), 65_536, [3])

    # Here a slot and a step need more than 16 bits.
    check(extended_ids(20_000), 131_071, [3, 8])

    # A nearly full table, on a bus where two thirds of the identifiers are for other units.
    whole_bus = extended_ids(360)
    for max_rejection in [None, 5, "auto"]:
        check(whole_bus[:120], 128, [3, 8, 200], whole_bus, max_rejection)

    check(whole_bus[:90], 101, [2, 200], max_rejection=4)
    check([1, 2], 64, [1], range(2048), "auto")  # There's no limit to consider but none.

    # With 16 bits stored, the near misses include identifiers that differ only above them.
    check([7], 1, [1], short_ids=True)
    check([0, 0xFFFF], 2, [2], short_ids=True)
    check([1, 2], 509, [1], short_ids=True)
    for count, slots in [(128, 128), (129, 256), (32_768, 40_009), (32_769, 65_536)]:
        check(range(count), slots, [8, 200], short_ids=True)

    standard = range(0, 0x780, 16)
    mixed_bus = [*range(0x100), *(id | 1 << 31 for id in standard)]
    check(standard, 128, [3, 8, 200], mixed_bus, "auto", short_ids=True)
