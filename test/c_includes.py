#!/usr/bin/env python3
"""Includes several headers that $PROGRAM writes in one C file, where none may hide another."""
import os
import shutil
import subprocess
from pathlib import Path

COMPILE = "cc -std=c99 -Wall -Wextra -Wconversion -Wundef -pedantic -fsyntax-only both.c".split()
CHASSIS = "name,id,frequency,max_probes\nBrake,0x0A0,200,1\nDoor,0x470,2,6\n"
BODY = "name,id,frequency,max_probes\nWiper,0x310,5,2\nHorn,0x311,1,2\n"


def header(messages, options="--seeds 4"):
    Path("in.csv").write_text(messages)
    command = [os.environ["PROGRAM"], "in.csv", "-o", "table.h", *options.split()]
    subprocess.run(command, stdout=subprocess.DEVNULL, check=True)
    return Path("table.h").read_text()


def include(*headers):
    """Returns the compiler's exit code and messages. A warning alone doesn't make it fail."""
    for at, text in enumerate(headers):
        Path(f"{at}.h").write_text(text)
    Path("both.c").write_text("".join(f'#include "{at}.h"\n' for at in range(len(headers))))
    compiler = subprocess.run(COMPILE, stderr=subprocess.PIPE, text=True)
    return compiler.returncode, compiler.stderr


def expect_clash(*headers):
    code, messages = include(*headers)
    errors = [line for line in messages.splitlines() if "error: " in line]
    assert code != 0 and any("--prefix" in error for error in errors), (messages, *headers)


if shutil.which("cc") is None:
    Path(os.environ["SKIP_FILE"]).write_text("there's no C compiler")
else:
    expect_clash(header(CHASSIS), header(BODY))
