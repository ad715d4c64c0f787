#!/usr/bin/env python3
# Runs the built program on a long novel whose readers retype far more than they change.
import json, os, random, subprocess, unicodedata
from pathlib import Path


def merge(marks):
    Path("marks").write_text(json.dumps({"writer": "Ana", "marks": marks}))
    command = [os.environ["PROGRAM"], "merge", "story", "marks"]
    return subprocess.run(command, capture_output=True, check=True, timeout=60)


def respelled(part):
    return unicodedata.normalize("NFD", part).replace("\n", "\r\n")


# Replaces one word, and retypes this many words on each side of it.
def suggestion(n, typed, context):
    start, end = starts[n - context], starts[n + context + 1] - 1
    before, after = story[start : starts[n]], story[starts[n + 1] - 1 : end]
    return {"start": start, "end": end, "replace": respelled(before) + typed + respelled(after)}


rng = random.Random(1)
vocabulary = "el la café ñandú llovía mate 🇦🇷 che, nada.".split(" ")
words = [rng.choice(vocabulary) + rng.choice("      \t\n") for _ in range(330_001)]
story = "".join(words)
Path("story").write_bytes(story.encode())
starts = [0]
for word in words:
    starts.append(starts[-1] + len(word))

# The copy is the same as if they had selected only those words, with its joins and its conflicts.
edits = [(rng.randrange(10, len(words) - 10), rng.choice(["té", "bar"])) for _ in range(20_000)]
retyped = merge([suggestion(n, typed, rng.randrange(1, 10)) for n, typed in edits])
exact = merge([suggestion(n, typed, 0) for n, typed in edits])
assert retyped.stdout == exact.stdout
totals = exact.stderr.splitlines()[0]
assert b" 0 demoted" not in totals and b" 0 joined" not in totals
assert retyped.stderr.splitlines()[0] == totals.replace(b" 0 trimmed", b" 20000 trimmed")

# So it is if one reader retypes the whole novel.
middle = len(words) // 2
assert merge([suggestion(middle, "té", middle)]).stdout == merge([suggestion(middle, "té", 0)]).stdout
