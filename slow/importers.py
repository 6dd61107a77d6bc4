#!/usr/bin/env python3
# Checks that a program which imports the package can rely on its claims. Such a program proves the
# package's lemmas again, without proofs/found and with a shorter search, so the package's own
# `stet prove` doesn't show this.
import argparse
import re
import shutil
import subprocess
import sys
import tempfile
import time
from pathlib import Path

PACKAGE = Path(__file__).resolve().parent.parent
NAMES = "Fixed MathError heading length max_value min_value one rotate rotate_degrees unit zero"

FRAME = """
fn frame(a: Fixed, b: Fixed) -> Fixed {
  claim never allocates
  claim never frees
  claim never panics

  (x, y) = rotate_degrees(a.sin_degrees(), b.cos_degrees(), a)
  (u, v) = rotate(x.sin(), y.cos(), b)
  heading(u, v).add(length(u, v, a)).abs().sqrt().log2().exp2().mul(a).div(b)
}
"""

POWERS = """
fn powers(a: Fixed, b: Fixed) -> (Fixed, Fixed) {
  require a <= b
  claim if succeeds { result.0 <= result.1 }

  proof sixtyfour.exp2_never_decreases(a, b)
  (a.exp2(), b.exp2())
}
"""

READ_BACK = """
fn read_back(a: Fixed) -> Fixed {
  claim succeeds and result == a

  proof sixtyfour.text_reads_back(a)
  Fixed.parse(a.text())
}
"""

# Each of these is some code, and a call of it on two numbers that aren't known until it runs.
RELEASES = {
    "frame": (FRAME, "frame(a, b)"),
    "powers": (POWERS, "powers(min(a, b), max(a, b))"),
    "read_back": (READ_BACK, "(read_back(a), read_back(b))"),
}

# There's a check for each of those, and for each `pub fn` and `pub proof fn`. The patterns below
# would skip a declaration that they don't fit, so the checks are counted.
CHECK_COUNT = 52

# No importer can name these, and a copy of a recipe or of a true angle wouldn't be the same term.
PRIVATE_WORDS = re.compile(r"recipe\(|is_near_\w+\(|is_at_\w+_exp2\(|is_too_few\(")

# Each matches a declaration that's on one line, or that ends with a brace at the margin.
SPEC = re.compile(r"^(?:pub )?(spec (?:fn|data) ([\w.]+)[^\n]*(?:\}|\{\n.*?\n\}))$", re.M | re.S)
PUBLIC = re.compile(r"^pub (proof )?fn ([\w.]+)\((.*?)\)([^\n]*) \{\n(.*?)\n\}$", re.M | re.S)

# These match a module's list of its parts, and an import of names from another of the package's.
PARTS = re.compile(r"^part (?!of )(.*(?:\n +.*)*)", re.M)
IMPORT = re.compile(r"^import (\.\S+) \{(.*?)\}", re.M | re.S)


def source_of(module):
    """Returns the text of a module and of all its parts."""
    text = (PACKAGE / f"{module}.stet").read_text()
    parts = " ".join(PARTS.findall(text)).replace(",", " ").split()
    return text + "".join(source_of(Path(module).parent / part) for part in parts)


def specs_in_scope(source):
    """Returns the name and the definition of each word that a module declares or imports."""
    specs = [(name, spec) for spec, name in SPEC.findall(source)]
    for module, names in IMPORT.findall(source):
        listed = re.findall(r"\w+", names)
        specs += [(name, spec) for spec, name in SPEC.findall(source_of(module)) if name in listed]
    return specs


def is_used(name, code):
    return re.search(rf"\b{name.split('.')[-1]}(\(| \{{)", code)


def copied_specs(code, specs):
    """Returns the package's definitions of the words that the code uses, as a user would copy."""
    needed = {}
    while True:
        text = code + "".join(needed.values())
        used = {name: spec for name, spec in specs if is_used(name, text)}
        if used == needed:
            return "".join(f"\n{spec}\n" for spec in needed.values())
        needed = used


def without_self(code):
    """Rewrites a method's clauses for a plain function, whose first parameter is `number`.

    An importer can't add a method to Fixed, and only a method has `self`, or `@x` for `self.x`.
    """
    return re.sub(r"\bself\b", "number", code.replace("@", "self."))


def restatements():
    """Yields each public function's name, and one that has the same claims and just calls it."""
    source = source_of("sixtyfour")
    specs = specs_in_scope(source)
    functions = PUBLIC.findall(source)
    assert len(functions) == len(re.findall(r"^pub (proof )?fn ", source, re.M))

    for proof, name, parameters, result, body in functions:
        # A line that's indented further, or that closes a block, continues the one above.
        lines = re.split(r"\n+(?=  [^ }])", body)
        clauses = [
            line
            for line in lines
            if re.match(r"  (spec|require|claim) ", line) and not PRIVATE_WORDS.search(line)
        ]

        arguments = ", ".join(re.findall(r"(\w+):", parameters))
        if parameters.startswith("self"):
            callee = name.replace("Fixed", "self")
        else:
            callee = name if "." in name else f"sixtyfour.{name}"

        head = f"pub {proof}fn restated({parameters.replace('self', 'self: Fixed')}){result}"
        code = "\n" + "\n".join([head + " {", *clauses, f"  {callee}({arguments})", "}\n"])
        code = without_self(code)
        yield name, copied_specs(code, specs) + code


def main_of(call):
    return f"""
fn main() {{
  [first, second] = Env.args() else {{ return }}
  a = Fixed.from_int(first.to_int() else 0)
  b = Fixed.from_int(second.to_int() else 0)
  Console.print("{{{call}}}")
}}
"""


def program(code):
    names = [name for name in NAMES.split() if re.search(rf"(?<![.\w]){name}\b", code)]
    u128 = "import u128 { U128 }\n" if "U128" in code else ""
    return f"{u128}import local/sixtyfour {{ {', '.join(names)} }}\n{code}"


def stet(folder, *args):
    run = subprocess.run(["stet", *args], cwd=folder, capture_output=True, text=True)
    if run.returncode != 0:
        print(run.stdout + run.stderr)
    return run.returncode == 0


def passes(empty, name, code, *command):
    folder = shutil.copytree(empty, empty.with_name(name))
    (folder / "src/main.stet").write_text(program(code))
    start = time.monotonic()
    is_ok = stet(folder, *command)
    print(f"{name}: {'ok' if is_ok else 'FAILED'} in {time.monotonic() - start:.0f} s", flush=True)
    return is_ok


def checks():
    """Yields each check's name, its program and the command that has to pass."""
    for name, (code, call) in RELEASES.items():
        yield name, code + main_of(call), ["release", "--fresh"]
    for name, code in restatements():
        yield name, code + "\nfn main() {}\n", ["prove", "--thorough", "--fresh"]


def main():
    parser = argparse.ArgumentParser(description="Makes a fresh program for each check.")
    parser.add_argument("names", nargs="*", help="run only these checks")
    parser.add_argument("--trust", metavar="TAR", help="import and trust this published release")
    options = parser.parse_args()
    names = options.names
    every_check = list(checks())
    assert len(every_check) == CHECK_COUNT, f"found {len(every_check)} checks"
    chosen = [check for check in every_check if not names or check[0] in names]
    assert not names or len(chosen) == len(names), "no check has that name"
    with tempfile.TemporaryDirectory() as scratch:
        empty = Path(scratch, "empty")
        if not stet(scratch, "new", "empty", "tool", "empty"):
            return 1
        if not stet(empty, "add", Path(options.trust or PACKAGE).resolve(), "local/sixtyfour"):
            return 1
        if options.trust:
            entries = empty / "package.stet"
            entries.write_text(entries.read_text().rstrip() + " trusted\n")

        results = [passes(empty, name, code, *command) for name, code, command in chosen]

    return 0 if all(results) else 1


sys.exit(main())
