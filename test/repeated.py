#!/usr/bin/env python3
# Runs the built program on a story of one repeated word, of which 20,000 marks each delete another.
# They make one long change, which would take minutes if it were read again for each of them.
import json, os, subprocess
from pathlib import Path

WORDS, STEP = 200_000, 10
Path("story").write_text("no " * WORDS + "fin")
marks = [{"start": 3 * n, "end": 3 * n + 3, "replace": ""} for n in range(0, WORDS, STEP)]
Path("marks").write_text(json.dumps({"writer": "Ana", "marks": marks}))

command = [os.environ["PROGRAM"], "merge", "story", "marks"]
ran = subprocess.run(command, capture_output=True, encoding="utf-8", check=True, timeout=60)

covered = WORDS - STEP + 1
change = "{~~" + "no " * covered + "~>" + "no " * (covered - 1) + "~~}"
threads = "".join(f"{{>>#{n + 1} Ana suggests this<<}}" for n in range(len(marks)))
assert ran.stdout == change + threads + "no " * (STEP - 1) + "fin"
assert ran.stderr.startswith("20,000 marks: 20000 widened, 0 divided, 0 demoted, 19999 joined, 0 trimmed\n")
