#!/usr/bin/env python3
# Runs the built program on a long novel with 20,000 marks, and reads its copy as an editor would.
import json, os, random, re, subprocess
from totals import expect_mark_count

rng = random.Random(1)
vocabulary = "el la cafe\u0301 ñandú llovía mate -- {== ~> <<} {++ --} 🇦🇷 che, nada.\r\n".split(" ")
story = " ".join(f"{rng.choice(vocabulary)} w{n}w" for n in range(150_000))
with open("story.txt", "w", encoding="utf-8", newline="") as file:
    file.write(story)

readers = [f"r{n}" for n in range(20)]
for reader in readers:
    marks = []
    for n in range(1000):
        start = rng.randrange(len(story) - 400)
        mark = {"comment": f"note {reader}.{n}", "replies": [{"writer": "Eva", "text": f"re {n}"}]}
        if n % 8 == 0:
            mark.update(quote="a", occurrence=rng.randrange(1, 50_000))
        elif n % 4 == 0:
            mark["quote"] = f"w{rng.randrange(150_000)}w"
        else:
            mark.update(start=start, end=start + rng.randrange(400 if n % 2 else 30))
        if n % 2 == 0:
            mark["replace"] = rng.choice(["", "mate", "té", "~~}"])
        marks.append(mark)
    with open(f"{reader}.json", "w") as file:
        json.dump({"writer": reader, "marks": marks}, file)

program = os.environ["PROGRAM"]
files = [f"{reader}.json" for reader in readers]
subprocess.run([program, "merge", "story.txt", *files, "-o", "copy.md", "-r", "report.txt"], check=True)
with open("copy.md", encoding="utf-8", newline="") as file:
    copy = file.read()

tag = r"\{\+\+.*?\+\+\}|\{>>.*?<<\}|\{--(.*?)--\}|\{==(.*?)==\}|\{~~(.*?)~>.*?~~\}"
assert re.sub(tag, lambda found: "".join(found.groups("")), copy, flags=re.S) == story
assert subprocess.check_output([program, "reject", "copy.md"]) == story.encode()
assert not re.search(r"(\{(==|--|~~|\+\+)|(==|--|~~|\+\+|<<)\}|~>)\u0301", copy)

thread = r"\{>>#\d+ (r\d+)(?:(?!<<\}).)*?: note \1\.(\d+)<<\}\{>>↳ Eva: re \2<<\}"
threads = re.findall(thread, copy, flags=re.S)
assert sorted(threads) == sorted((reader, str(n)) for reader in readers for n in range(1000))

with open("report.txt", encoding="utf-8") as file:
    expect_mark_count(file.read(), handed_in=20_000)
