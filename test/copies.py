#!/usr/bin/env python3
# Runs the built program on 20 marked copies of a long novel, and on their 20,000 marks as JSON.
import json, os, random, subprocess, unicodedata
from pathlib import Path
from totals import expect_mark_count


def merge(*files):
    command = [os.environ["PROGRAM"], "merge", "story", *files]
    return subprocess.run(command, capture_output=True, timeout=120)


rng = random.Random(1)
vocabulary = "el la cafe\u0301 ñandú llovía mate { 🇦🇷 che, nada.\n".split(" ")
words = [f"{rng.choice(vocabulary)} w{n}w " for n in range(150_000)]
Path("story").write_bytes("".join(words).encode())
starts = [0]
for word in words:
    starts.append(starts[-1] + len(word))

readers = [f"r{n}" for n in range(20)]
for reader in readers:
    form, line_end = rng.choice(["NFC", "NFD"]), rng.choice(["\n", "\r\n"])
    copy = [unicodedata.normalize(form, word).replace("\n", line_end) for word in words]
    marks = []
    for n in sorted(rng.sample(range(len(words)), 1000)):
        mark = {"start": starts[n], "end": starts[n + 1], "comment": f"note {n}"}
        mark["replies"] = [{"writer": "Eva", "text": "Sí."}]
        if rng.randrange(2):
            mark["replace"] = rng.choice(["", "mate", "té"])
            copy[n] = "{~~" + copy[n] + "~>" + mark["replace"] + "~~}"
        else:
            copy[n] = "{==" + copy[n] + "==}"
        copy[n] += f"{{>>note {n}<<}}{{>>↳ Eva: Sí.<<}}"
        marks.append(mark)
    Path(f"{reader}.md").write_bytes("".join(copy).encode())
    Path(f"{reader}.json").write_text(json.dumps({"writer": reader, "marks": marks}))

from_copies = merge(*(f"{reader}.md" for reader in readers))
from_json = merge(*(f"{reader}.json" for reader in readers))
assert from_copies.returncode == 0
expect_mark_count(from_copies.stderr.decode(), handed_in=20_000)
assert from_copies.stdout == from_json.stdout
assert from_copies.stderr == from_json.stderr.replace(b".json, mark", b".md, mark")

# A difference at the very end is found there, and takes one short line to say.
edited = Path("r0.md").read_bytes() + b"Fin"
Path("r0.md").write_bytes(edited)
refused = merge("r0.md", "r1.md")
assert (refused.returncode, refused.stdout) == (1, b"") and len(refused.stderr) < 300
assert refused.stderr.startswith(b"onecopy: r0.md, line %d: " % (edited.count(b"\n") + 1))
