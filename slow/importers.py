#!/usr/bin/env python3
# Checks that a program which imports the package can rely on its claims. Such a program proves the
# package's lemmas again, without proofs/found and with a shorter search, so the package's own
# `stet prove` doesn't show this.
import re
import shutil
import subprocess
import sys
import tempfile
import time
from pathlib import Path

PACKAGE = Path(__file__).resolve().parent.parent
NAMES = "Fixed MathError heading length max_value min_value one rotate rotate_degrees unit zero"

FRAME = """
fn frame(a: Fixed, b: Fixed) -> Fixed {
  claim never allocates
  claim never frees
  claim never panics

  (x, y) = rotate_degrees(a.sin_degrees(), b.cos_degrees(), a)
  (u, v) = rotate(x.sin(), y.cos(), b)
  heading(u, v).add(length(u, v, a)).abs().sqrt().log2().exp2().mul(a).div(b)
}
"""

POWERS = """
fn powers(a: Fixed, b: Fixed) -> (Fixed, Fixed) {
  require a <= b
  claim if succeeds { result.0 <= result.1 }

  proof sixtyfour.exp2_never_decreases(a, b)
  (a.exp2(), b.exp2())
}
"""

READ_BACK = """
fn read_back(a: Fixed) -> Fixed {
  claim succeeds and result == a

  proof sixtyfour.text_reads_back(a)
  Fixed.parse(a.text())
}
"""

# Each of these is some code, and a call of it on two numbers that aren't known until it runs.
RELEASES = {
    "frame": (FRAME, "frame(a, b)"),
    "powers": (POWERS, "powers(min(a, b), max(a, b))"),
    "read_back": (READ_BACK, "(read_back(a), read_back(b))"),
}


def main_of(calls):
    prints = "".join(f'  Console.print("{{{call}}}")\n' for call in calls)
    return f"""
fn main() {{
  [first, second] = Env.args() else {{ return }}
  a = Fixed.from_int(first.to_int() else 0)
  b = Fixed.from_int(second.to_int() else 0)
{prints}}}
"""


def program(code):
    names = [name for name in NAMES.split() if re.search(rf"(?<![.\w]){name}\b", code)]
    return f"import local/sixtyfour {{ {', '.join(names)} }}\n{code}"


def stet(folder, *args):
    run = subprocess.run(["stet", *args], cwd=folder, capture_output=True, text=True)
    if run.returncode != 0:
        print(run.stdout + run.stderr)
    return run.returncode == 0


def passes(empty, name, code, *command):
    folder = shutil.copytree(empty, empty.with_name(name))
    (folder / "src/main.stet").write_text(program(code))
    start = time.monotonic()
    is_ok = stet(folder, *command)
    print(f"{name}: {'ok' if is_ok else 'FAILED'} in {time.monotonic() - start:.0f} s", flush=True)
    return is_ok


def main():
    with tempfile.TemporaryDirectory() as scratch:
        empty = Path(scratch, "empty")
        if not stet(scratch, "new", "empty", "tool", "empty"):
            return 1
        if not stet(empty, "add", PACKAGE, "local/sixtyfour"):
            return 1

        results = [
            passes(empty, name, code + main_of([call]), "release", "--fresh")
            for name, (code, call) in RELEASES.items()
        ]

    return 0 if all(results) else 1


sys.exit(main())
