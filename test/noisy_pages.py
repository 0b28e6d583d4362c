#!/usr/bin/env python3
# Damages made-up pages in three different ways, and checks what the built program makes of them.
# With the argument 22000, the long page is about as large as --max-bytes allows by default.
import os
import random
import subprocess
import sys
import time

rng = random.Random(1)
DIGITS = "०१२३४५६७८९"
TIME_LIMIT = 120  # Seconds for one page.


def letter():
    return rng.choice("कखगघचजटडतथदधनपबभमयरलसह") + rng.choice(["", "", "ा", "ि", "ी", "ु", "े", "ो", "्र"])


VOCABULARY = ["".join(letter() for _ in range(rng.randint(2, 5))) for _ in range(800)]
WEIGHTS = [1 / (rank + 1) for rank in range(len(VOCABULARY))]


def word():
    if rng.random() < 0.03:
        return "".join(rng.choices(DIGITS, k=rng.randint(1, 4)))
    return rng.choices(VOCABULARY, WEIGHTS)[0]


def misread(text):
    at = rng.randrange(len(text))
    wrong = rng.choice(DIGITS) if text[0] in DIGITS else letter()
    return text[:at] + wrong + text[at + 1:]


def damaged(lines):
    out = ""
    for line in lines:
        if rng.random() < 0.02:
            continue
        for text in line:
            roll = rng.random()
            if roll < 0.03:
                out += misread(text) + " "
            elif roll < 0.04:
                out += text
            elif roll < 0.045:
                out += "| " + text + " "
            elif roll > 0.055:
                out += text + " "
        out += "\n" if rng.random() < 0.95 else " "
    return out


def combine(name, readings, exit_code=0):
    """Returns the words of the result, and the number of doubts."""
    open(name, "w").close()
    command = [os.environ["PROGRAM"], "read", "-o", "out", name]
    for reader, text in zip("abc", readings):
        with open(f"{name}.{reader}", "w", encoding="utf-8") as file:
            file.write(text)
        command += ["-r", f"{reader}=cat {name}.{reader}"]
    run = subprocess.run(command, stdout=subprocess.PIPE, text=True, timeout=TIME_LIMIT)
    assert run.returncode == exit_code, f"{name} exited with {run.returncode}"
    with open(f"out/text/{name}.txt", encoding="utf-8") as file:
        words = file.read().split()
    assert set(words) <= set(" ".join(readings).split()), f"{name} has a word that nobody read"
    return words, int(run.stdout.split()[1].replace(",", ""))


def count_errors(words, truth):
    """How many words have to be added or removed, by Myers's algorithm."""
    reach = {1: 0}
    for edits in range(len(words) + len(truth) + 1):
        for k in range(-edits, edits + 1, 2):
            goes_down = k == -edits or (k != edits and reach[k - 1] < reach[k + 1])
            x = reach[k + 1] if goes_down else reach[k - 1] + 1
            while x < len(words) and x - k < len(truth) and words[x] == truth[x - k]:
                x += 1
            reach[k] = x
            if x >= len(words) and x - k >= len(truth):
                return edits


def check_pages(name, page_count, line_count):
    total = errors = best_reader_errors = doubts = unlisted = 0
    for number in range(page_count):
        lines = [[word() for _ in range(rng.randint(3, 12))] for _ in range(line_count)]
        truth = [text for line in lines for text in line]
        readings = [damaged(lines) for _ in range(3)]
        words, page_doubts = combine(f"{name}{number}", readings)
        with open(f"out/doubts/{name}{number}.txt", encoding="utf-8") as file:
            listed = {text for row in file if row[3:5] in ("A)", "B)", "C)") for text in row.split()}
        for text in (set(words) ^ set(truth)) - listed:
            unlisted += 1
            was_seen = any(text in reading.split() for reading in readings)
            assert not (was_seen and text[0] in DIGITS), f"the clerk wasn't asked about {text}"
        total += len(truth)
        doubts += page_doubts
        errors += count_errors(words, truth)
        best_reader_errors += min(count_errors(text.split(), truth) for text in readings)
    print(f"{name}: {total} words, {errors} errors against {best_reader_errors}, {doubts} doubts")
    assert unlisted * 500 < total, f"{unlisted} wrong or missing words aren't on the list"
    assert errors * 3 < best_reader_errors, "the vote should be far better than the best reader"
    assert doubts * 30 < total, "the list should be short"


check_pages("notice", 30, 40)
check_pages("newspaper", 1, 1000)

long_page = [[word() for _ in range(10)] for _ in range(int(sys.argv[1]) if sys.argv[1:] else 1500)]
start = time.monotonic()
combine("long", [damaged(long_page) for _ in range(3)])
print(f"long: {time.monotonic() - start:.1f} s")


def review(name, replies):
    command = [os.environ["PROGRAM"], "review", "--page", name, "out"]
    return subprocess.run(command, input=replies, check=True, stdout=subprocess.PIPE,
                          encoding="utf-8", timeout=TIME_LIMIT).stdout


shown = review("long", f"= {VOCABULARY[0]}\nx\n")
assert shown.count("Saved.") == 1 and shown.endswith("left, 1 set aside\n")

# One question on every line. Work on the whole page for each would run far past the time limit.
rows = [" ".join(line[:8]) for line in long_page]
_, doubts = combine("form", ["".join(f"{row} वडा {ward}ञञञञञ मा\n" for row in rows) for ward in "ङझढ"])
assert doubts == len(rows)
shown = review("form", "all = वडा ढञञञञञ\n")
assert shown.endswith(f"Saved: {doubts:,} passages.\n\n0 doubtful passages left\n")
with open("out/text/form.txt", encoding="utf-8") as file:
    assert file.read().splitlines() == [f"{row} वडा वडा ढञञञञञ मा" for row in rows]

# Only one reader could read this page, so it's one passage. It's all typed, from its end backward.
distinct = [f"क{number}" for number in range(len(long_page) * 18)]
combine("retyped", [" ".join(distinct), "", ""], exit_code=1)
review("retyped", "= " + " // ".join(reversed(distinct)) + "\n")
with open("out/text/retyped.txt", encoding="utf-8") as file:
    assert file.read().splitlines() == distinct[::-1]

# A list of similar names, each missed by one reader, so that no line is agreed by all.
names = [(" ".join(rng.choices(VOCABULARY[:6], k=3)), rng.randrange(3)) for _ in long_page * 3]
combine("names", ["\n".join(name for name, missed in names if missed != reader) for reader in range(3)])

# Readers that print rubbish: nothing in common, one word over and over, and no spaces at all.
combine("unrelated", [" ".join(letter() + letter() for _ in range(5000)) for _ in range(3)])
combine("stuck", ["क " * 20000, "क ख " * 3000, "क"])
combine("unspaced", ["क" * 1_300_000, "ख" * 1_300_000, "छ" * 1_300_000])

# One that's stuck on any kind of thing that the rules look at, until it has nearly filled
# --max-bytes. Work that grew with the square of that would run far past the time limit.
UNITS = ["साता", "एक ा", "क्", "\u0951\u093c", "\u200d", "tenant-", " ।", "\x1b[0m",
         "क ि", " \u200d", "क \u200d ा", "\n₹₹₹"]
for number, unit in enumerate(UNITS):
    stuck = "यो १ " + unit * (4_000_000 // len(unit.encode()))
    combine(f"repeated{number}", [stuck, "यो साता", "यो साता"])
