#!/usr/bin/env python3
"""Runs the built program, $PROGRAM, on manuals that are far larger than real ones."""
import os
import random
import subprocess
import time


def check(name, lines, example, verdict="accepted", commands=0):
    manual = "\n".join(["x:", *lines, "example of x: " + example])
    began = time.monotonic()
    run = subprocess.run(
        [os.environ["PROGRAM"], "-"], input=manual.encode(), capture_output=True, timeout=50
    )
    exit_code = 0 if verdict == "accepted" else 1
    assert run.returncode == exit_code, (name, run.returncode, run.stderr[:500])
    summary = f"{commands + 1:,} example{'s' if commands else ''}: {commands + 1} {verdict}\n"
    assert run.stdout.endswith(summary.encode()), name
    print(f"{name}: {time.monotonic() - began:.1f} s, {len(run.stdout):,} bytes")


def nested_loops(depth, separator):
    lines = [">>" + "─┬" * depth + "──a──" + "┬─" * depth + "><"]
    for n in range(depth):
        outer = depth - n - 1
        lines.append("   " + "│ " * outer + f"╰─<─{separator}─" + "────" * n + "╯" + " │" * outer)
    return lines


def stepped_loop(steps):
    """A loop whose only arrow is at the far end of its return."""
    stairs = ["   │" + "  " * n + " ╰─╮" for n in range(steps)]
    return ["   ╭,╮", *stairs, "   │" + "  " * steps + " ▲", ">>─┴" + "──" * steps + "a┴─><"]


def tangle(rungs, ties):
    rng = random.Random(1)
    spans = [sorted(rng.sample(range(rungs), 2)) for _ in range(ties)]
    lines = []
    for n in range(rungs):
        left, right = (">>─┬", "┬─><") if n == 0 else ("   ├", "┤") if n < rungs - 1 else ("   ╰", "╯")
        joints = ["┬" if n == a else "┴" if n == b else "┼" if a < n < b else "─" for a, b in spans]
        lines.append(left + ("─<" if n % 3 == 2 else "──") + "─a─".join(["", *joints, ""]) + right)
    return lines


check("a long example", nested_loops(1, "─"), "a " * 200_000)
check("a long track", [">>" + "─a" * 50_000 + "─><"], "a " * 50_000)
check("long quoted text", ['>>-"' + "a," * 50_000 + '"-><'], "a," * 50_000)
check("a long word of brackets", [">>-a" + "[]" * 50_000 + "-><"], "a" + "[]" * 50_000)
check("many comparisons", [">>-" + "a <= b >= " * 20_000 + "c-><"], "a <= b >= " * 20_000 + "c")
check("many optional words", [">>" + "─┬───┬" * 5000 + "─><", "  " + " ╰─a─╯" * 5000], "a " * 20)
check(
    "a tall choice",
    [">>─┬───────┬─><", *[f"   ├─w{n:04}─┤" for n in range(1000)], "   ╰───────╯"],
    "w0999",
)
check("nested loops", nested_loops(200, ","), "a, a, a")
check("nested empty loops", [line.replace("a", "─") for line in nested_loops(200, "─")], "")
check("a return of many steps", stepped_loop(1000), "a, a")
check(
    "many loops with an arrow where they leave",
    [">>" + "─┬─a─┬" * 5000 + "─><", "  " + " │   ▼" * 5000, "  " + " ╰─,─╯" * 5000],
    "a, a " * 5000,
)
check("a tangle", tangle(30, 200), "a " * 201)
check(
    "a long chain of boxes",
    [*[f">>-[d{n}]-><\nd{n}:" for n in range(20_000)], ">>-a-><"],
    "a",
)
check("a long diagram", [">>-a-->", *["```\n\n```\n>--a-->"] * 20_000, "", ">--><"], "a " * 20_001)
check("much prose under names", [">>-a-><", *["The files:\n├── a:\n└── b\n"] * 50_000], "a")
check("a long table", [">>-a-><", "", "|a|b:", "|-|-----:", *["|c|-><", "|d|e:"] * 200_000], "a")
check("many tables", [">>-a-><", *["Options:\n| Type | Default |\n|---|---|\n"] * 50_000], "a")
check("many rows that make no table", [">>-a-><", "", *["|:"] * 200_000, "prose"], "a")
check("deep recursion", [">>─┬─(─[x]─)─┬─><", "   ╰─────────╯"], "(" * 50_000 + ")" * 50_000)
check("ambiguity", [">>─┬─[x]─[x]─┬─><", "   ├─a───────┤", "   ╰─────────╯"], "a " * 300)

# Finding the furthest point has loops of its own, which only a rejected example runs.
empty_loops = [line.replace("a", "─") for line in nested_loops(200, "─")]
check("a stop among empty loops", empty_loops, "a", "rejected")
chain = [f">>-[d{n}]-><\nd{n}:" for n in range(20_000)]
check("a stop inside many boxes", [*chain, ">>-a--b-><"], "a c", "rejected")
check("a stop after many boxes", [*chain, ">>-a-><"], "a c", "rejected")
check("a stop in long quoted text", ['>>-"' + "a," * 50_000 + '"-><'], "a," * 49_999, "rejected")

# This diagram takes the word a, once or more, and no other.
loop_of_a = [*nested_loops(1, "─"), ""]
for name, block, commands in [
    ("a long block", ["Examples:", *["  a;"] * 100_000], 100_000),
    ("many indented blocks", ["Example:\n  a"] * 50_000, 50_000),
    ("many fenced blocks", ["## Examples", *["```\na\n```"] * 50_000], 50_000),
    ("a long statement", ["Examples:", *["  a", "  -- b"] * 200_000, "  ;"], 1),
    ("many backslashes", ["Examples:", *["  a \\"] * 200_000, "  a"], 1),
    ("much output", ["Examples:", "````", *["```"] * 200_000, "$ a", "````"], 1),
    ("many headings with no block", ["## Examples", "Examples:"] * 100_000, 0),
    ("nested headings", [*[" " * n + "Examples:" for n in range(2000)], *[""] * 500_000], 0),
]:
    check(name, [*loop_of_a, *block], "a", commands=commands)

long_command = ["Examples:", *["  a"] * 200_000, "  b;"]
check("a stop in a long command", [*loop_of_a, *long_command], "b", "rejected", commands=1)

check("many colons", [*loop_of_a, "## Examples of " + "a:" * 500_000 + "a"], "a")
check("a long string", [">>-<a>-><"], "'" + "a, ''b " * 500_000 + "'")
check("many strings", [">>─┬─<a>─┬─><", "   ╰──<──╯"], "'a, b' " * 200_000)
check("a long unclosed string", [">>-<a>-><"], "'" + "a, " * 500_000, "not checked")

# These are read twice, since a track's quoted text would open a string.
check("many bare quotes", [">>─┬─\"'\"─┬─><", "   ╰──<──╯"], "' " * 200_000)
check("long unclosed quoted text", [">>-\"'" + "a," * 50_000 + '"-><'], "'" + "a," * 50_000)
many_texts = ["other:", ">>" + "".join(f"-\"'{n}\"" for n in range(20_000)) + "-><", ""]
block = ["Examples of x:", *["  'b c'"] * 50_000]
check("many unclosed texts", [*loop_of_a, *many_texts, *block], "b", "rejected", commands=50_000)
