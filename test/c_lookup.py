#!/usr/bin/env python3
"""Compiles headers that $PROGRAM writes, and holds their lookups to the list and the report."""
import os
import random
import re
import shutil
import subprocess
from collections import namedtuple
from decimal import Decimal
from pathlib import Path

# Prints the row, the number of probes and the last slot read, for each identifier on standard input.
DRIVER = r"""
#include <stdio.h>
static unsigned long probes, last_slot;
#include "counted.h"

int main(void)
{
    unsigned long id;
    while (scanf("%lu", &id) == 1) {
        probes = 0;
        long row = msg_lookup((uint32_t)id);
        printf("%ld %lu %lu\n", row, probes, last_slot);
    }
    return 0;
}
"""

# Prints the size of the two arrays, from the header just as it was written.
SIZE_DRIVER = r"""
#include <stdio.h>
#include "table.h"

int main(void)
{
    printf("%zu\n", sizeof msg_ids + sizeof msg_rows);
    return 0;
}
"""
COUNTED_READ = "(probes++, last_slot = slot, msg_rows[slot])"
COMPILE = "cc -std=c99 -O1 -Wall -Wextra -Wconversion -pedantic -Werror driver.c -o driver".split()
FREQUENCIES = "0 0.001 0.125 1 2.5 10 50 100 1234.05".split()
UNKNOWN = -1

Message = namedtuple("Message", "name id frequency max_probes")
Lookup = namedtuple("Lookup", "row probes slot")

# The summary's values by their labels, and the words in each line of the two tables below it.
Report = namedtuple("Report", "summary trials lines")


def run(command, stdin=""):
    return subprocess.run(command, input=stdin, stdout=subprocess.PIPE, text=True, check=True).stdout


def look_up(ids):
    """Returns a Lookup for each identifier, from table.h with its reads counted."""
    header = Path("table.h").read_text()
    assert header.count("msg_rows[slot]") == 1
    Path("counted.h").write_text(header.replace("msg_rows[slot]", COUNTED_READ))
    Path("driver.c").write_text(DRIVER)
    run(COMPILE)
    lines = run(["./driver"], "\n".join(map(str, ids))).splitlines()
    assert len(lines) == len(ids)
    return [Lookup(*map(int, line.split())) for line in lines]


def compiled_bytes():
    Path("driver.c").write_text(SIZE_DRIVER)
    run(COMPILE)
    return int(run(["./driver"]))


def constant(name):
    return int(re.search(rf"#define msg_{name} (\d+)u", Path("table.h").read_text())[1])


def draw_messages(rng, ids, limit_choices):
    limits = [rng.choice(limit_choices) for _ in ids]
    return [Message(f"M{row}", id, draw_frequency(rng), limits[row]) for row, id in enumerate(ids)]


def draw_frequency(rng):
    return Decimal(rng.choice(FREQUENCIES))


def draw_unknown_ids(rng, listed):
    near_misses = {id ^ (1 << bit) for id in listed[:500] for bit in range(32)}
    strangers = {rng.getrandbits(32) for _ in range(20_000)}
    return sorted({*range(2048), 2**32 - 1, *near_misses, *strangers} - set(listed))


def write_csv(path, headings, rows):
    Path(path).write_text("".join(",".join(map(str, row)) + "\n" for row in [headings, *rows]))


def plan(messages, bus, slots, max_rejection, short_ids):
    """Has $PROGRAM write table.h, and returns what it prints."""
    write_csv("list.csv", Message._fields, messages)
    options = f"list.csv -o table.h --slots {slots} --seeds 20".split()
    if bus:
        write_csv("bus.csv", ["id", "frequency"], bus.items())
        options += ["--others", "bus.csv"]
    if max_rejection:
        options += ["--max-rejection", str(max_rejection)]
    if short_ids:
        options += ["--short-ids"]
    return run([os.environ["PROGRAM"], *options])


def parse_report(text):
    summary, *tables = text.replace(",", "").split("\n\n")
    tables = [[line.split() for line in table.splitlines()[1:]] for table in tables]
    trials, lines = tables if len(tables) > 1 else (None, *tables)
    return Report(dict(re.findall(r"(.+): +(.+)", summary)), trials, lines)


def summary_number(report, label):
    return Decimal(report.summary[label].split()[0])


def limit_in_force(report, max_rejection):
    """For auto, that's the first that the report lists with the lowest total. None is no limit."""
    assert (report.trials is not None) == (max_rejection == "auto"), "just auto lists its limits"
    if max_rejection != "auto":
        return max_rejection
    with_table = [trial for trial in report.trials if trial[-1] != "-"]
    limit = min(with_table, key=lambda trial: Decimal(trial[-1]))[0]
    return None if limit == "none" else int(limit)


def under_limit(messages, limit):
    if limit is None:
        return messages
    return [message._replace(max_probes=min(message.max_probes, limit)) for message in messages]


def check_messages_are_found(messages, found):
    for row, (message, lookup) in enumerate(zip(messages, found)):
        assert lookup.row == row, f"{message} is found as itself"
        assert lookup.probes <= message.max_probes, f"{message} is found within its limit"


def check_message_costs(report, messages, found):
    assert len(report.lines) == len(messages), "each message has a line"
    total = 0
    for (name, id, *numbers), message, lookup in zip(report.lines, messages, found):
        cost = message.frequency * lookup.probes
        expected = [lookup.slot, lookup.probes, message.max_probes, message.frequency, cost]
        assert (name, int(id, 16)) == (message.name, message.id), "the lines follow the list"
        assert list(map(Decimal, numbers)) == expected, f"{name}'s line matches its lookup"
        total += cost
    assert summary_number(report, "Weighted cost") == total, "the weighted cost is exact"


def check_constants(messages, slots, found):
    deepest = max(lookup.probes for lookup in found)
    assert constant("MESSAGE_COUNT") == len(messages), "the header counts the messages"
    assert constant("SLOT_COUNT") == slots, "the table has the size that was asked for"
    assert constant("MAX_PROBES") == deepest, "a lookup gives up as deep as the deepest message"


def check_unknown_ids_are_rejected(report, unknown):
    worst = re.fullmatch(r"(\d+) probes? as for (\w+)", report.summary["Worst rejection"])
    most, worst_id = int(worst[1]), int(worst[2], 16)
    example, *rejected = look_up([worst_id, *unknown])
    assert (example.row, example.probes) == (UNKNOWN, most), "the worst rejection really happens"
    for id, lookup in zip(unknown, rejected):
        assert lookup.row == UNKNOWN, f"{id:#x} is rejected"
        assert lookup.probes <= most, f"{id:#x} takes no more than the worst rejection"


def check_rejection_limit(report, limit):
    assert constant("MAX_PROBES") <= limit, "no lookup goes past the rejection limit"
    assert summary_number(report, "Rejection limit") == limit, "the limit in force is reported"


def check_traffic_costs(report, messages, bus):
    rejected = {id: lookup for id, lookup in zip(bus, look_up(bus)) if lookup.row == UNKNOWN}
    skipped = sum(message.id in bus for message in messages)
    counts = f"{len(rejected)} identifiers {skipped} skipped"
    cost = sum(bus[id] * lookup.probes for id, lookup in rejected.items())
    total = summary_number(report, "Weighted cost") + cost
    assert report.summary["Other traffic"] == counts, "just the listed identifiers are skipped"
    assert summary_number(report, "Rejection cost") == cost, "the rejection cost is exact"
    assert summary_number(report, "Total cost") == total, "the total is the sum of the two costs"


def check_table_memory(report):
    assert summary_number(report, "Table memory") == compiled_bytes(), "the table memory is exact"


def check_repeatable():
    options = re.search(r"To repeat it: (.*) \*/", Path("table.h").read_text())[1].split()
    run([os.environ["PROGRAM"], "list.csv", "-o", "again.h", *options])
    assert Path("again.h").read_bytes() == Path("table.h").read_bytes(), "its options repeat it"


def check(ids, *, slots, max_probes, bus_ids=(), max_rejection=None, short_ids=False):
    """Checks every rule on a table of these identifiers, whose limits are drawn from max_probes."""
    rng = random.Random(slots)
    messages = draw_messages(rng, ids, max_probes)
    bus = {id: draw_frequency(rng) for id in bus_ids}
    report = parse_report(plan(messages, bus, slots, max_rejection, short_ids))
    rejection_limit = limit_in_force(report, max_rejection)
    messages = under_limit(messages, rejection_limit)
    found = look_up(ids)

    check_messages_are_found(messages, found)
    check_message_costs(report, messages, found)
    check_constants(messages, slots, found)
    check_unknown_ids_are_rejected(report, draw_unknown_ids(rng, ids))
    check_repeatable()
    if rejection_limit:
        check_rejection_limit(report, rejection_limit)
    if bus:
        check_traffic_costs(report, messages, bus)
    if short_ids:
        check_table_memory(report)


def extended_ids(count):
    return random.Random(count).sample(range(1 << 29), count)


if shutil.which("cc") is None:
    Path(os.environ["SKIP_FILE"]).write_text("there's no C compiler")
else:
    check([7], slots=1, max_probes=[1])
    check([0, 2**32 - 1], slots=2, max_probes=[2])
    check([1, 2], slots=64, max_probes=[1])  # An empty slot holds 0, which is unknown here.
    check(range(0x100, 0x140), slots=101, max_probes=[1, 2, 3, 4, 8, 8])
    check(extended_ids(1021), slots=1021, max_probes=[8, 2000])

    # These are on each side of the points where a row needs a wider type.
    check(range(0, 0x800, 16), slots=128, max_probes=[3, 8, 200])
    check(extended_ids(129), slots=256, max_probes=[2, 4])
    check(extended_ids(32_768), slots=40_009, max_probes=[4, 8])
    check(extended_ids(32_769), slots=65_536, max_probes=[3])

    # Here a slot and a step need more than 16 bits.
    check(extended_ids(20_000), slots=131_071, max_probes=[3, 8])

    # A nearly full table, on a bus where two thirds of the identifiers are for other units.
    whole_bus = extended_ids(360)
    listed = whole_bus[:120]
    for limit in [None, 5, "auto"]:
        check(listed, slots=128, max_probes=[3, 8, 200], bus_ids=whole_bus, max_rejection=limit)

    check(whole_bus[:90], slots=101, max_probes=[2, 200], max_rejection=4)

    # There's no limit to consider but none.
    check([1, 2], slots=64, max_probes=[1], bus_ids=range(2048), max_rejection="auto")

    # With 16 bits stored, the near misses include identifiers that differ only above them.
    check([7], slots=1, max_probes=[1], short_ids=True)
    check([0, 0xFFFF], slots=2, max_probes=[2], short_ids=True)
    check([1, 2], slots=509, max_probes=[1], short_ids=True)
    for count, slots in [(128, 128), (129, 256), (32_768, 40_009), (32_769, 65_536)]:
        check(range(count), slots=slots, max_probes=[8, 200], short_ids=True)

    standard = range(0, 0x780, 16)
    mixed_bus = [*range(0x100), *(id | 1 << 31 for id in standard)]
    check(
        standard,
        slots=128,
        max_probes=[3, 8, 200],
        bus_ids=mixed_bus,
        max_rejection="auto",
        short_ids=True,
    )
