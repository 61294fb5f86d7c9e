#!/usr/bin/env python3
"""Includes several headers that $PROGRAM writes in one C file, where none may hide another."""
import itertools
import os
import shutil
import subprocess
from pathlib import Path

COMPILE = "cc -std=c99 -Wall -Wextra -Wconversion -Wundef -pedantic -fsyntax-only both.c".split()
CHASSIS = "name,id,frequency,max_probes\nBrake,0x0A0,200,1\nDoor,0x470,2,6\n"
BODY = "name,id,frequency,max_probes\nWiper,0x310,5,2\nHorn,0x311,1,2\n"


def header(messages, options="--seeds 4"):
    Path("in.csv").write_text(messages)
    command = [os.environ["PROGRAM"], "in.csv", "-o", "table.h", *options.split()]
    subprocess.run(command, stdout=subprocess.DEVNULL, check=True)
    return Path("table.h").read_text()


def include(*headers):
    """Returns the compiler's exit code and messages. A warning alone doesn't make it fail."""
    for at, text in enumerate(headers):
        Path(f"{at}.h").write_text(text)
    Path("both.c").write_text("".join(f'#include "{at}.h"\n' for at in range(len(headers))))
    compiler = subprocess.run(COMPILE, stderr=subprocess.PIPE, text=True)
    return compiler.returncode, compiler.stderr


def expect_clash(*headers):
    code, messages = include(*headers)
    errors = [line for line in messages.splitlines() if "error: " in line]
    assert code != 0 and any("--prefix" in error for error in errors), (messages, *headers)


def check_every_pair():
    """Each header differs from the first in one thing that a list or an option can change."""
    one_seed = "--seeds 1 --first-seed 2"
    first_line, brake, door = CHASSIS.splitlines(keepends=True)
    inputs = [
        (CHASSIS, one_seed),
        (CHASSIS.replace("Door", "Hatch"), one_seed),
        (CHASSIS.replace("0x470", "0x471"), one_seed),
        (first_line + door + brake, one_seed),
        (first_line + brake, f"{one_seed} --slots 4"),
        (CHASSIS, "--seeds 1 --first-seed 3"),
        (CHASSIS, f"{one_seed} --slots 5"),
        (CHASSIS, f"{one_seed} --short-ids"),
        (CHASSIS, f"{one_seed} --max-rejection 8"),  # Only the comment at the top differs.
        (CHASSIS, f"{one_seed} --max-rejection 9"),
    ]
    headers = [header(*given) for given in inputs]
    assert len(set(headers)) == len(headers)
    for first, second in itertools.permutations(headers, 2):
        expect_clash(first, second)

    for text, (messages, options) in zip(headers, inputs):
        again = header(messages, options)
        other_bus = header(messages, f"{options} --prefix can0")
        assert include(text, other_bus, again, other_bus) == (0, "")


if shutil.which("cc") is None:
    Path(os.environ["SKIP_FILE"]).write_text("there's no C compiler")
else:
    expect_clash(header(CHASSIS), header(BODY))
    check_every_pair()

    # An earlier slotplan's include guard has no value.
    expect_clash("#define msg_SLOTPLAN_H\n", header(BODY))
