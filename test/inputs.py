#!/usr/bin/env python3
# Runs the built program on marks files that go by several names, with real links and pipes.
import itertools, json, os, subprocess
from pathlib import Path

MARKS = json.dumps({"writer": "Ana", "marks": [{"quote": "gato"}]})
OUTPUTS = [Path("copy"), Path("report")]

Path("story").write_text("gato")
Path("folder").mkdir()
for name in ["ana", "folder/ana", "otra"]:
    Path(name).write_text(MARKS)
os.symlink("ana", "soft")
os.link("ana", "hard")
os.symlink("folder", "shortcut")

# Each row has the names of one file. All of the files have the same contents.
FILES = [
    ["ana", "./ana", os.path.abspath("ana"), "folder/../ana", "soft", "hard"],
    ["folder/ana", "shortcut/ana"],
    ["otra"],
    ["/dev/stdin", "/dev/fd/0"],
]
file_of = {name: number for number, names in enumerate(FILES) for name in names}

# Either each file's comment is in the copy once, or a file that's named twice is all that's said.
for count in [1, 2, 3]:
    for names in itertools.product(file_of, repeat=count):
        for output in OUTPUTS:
            output.unlink(missing_ok=True)
        command = [os.environ["PROGRAM"], "merge", "story", *names, "-o", "copy", "-r", "report"]
        ran = subprocess.run(command, input=MARKS, capture_output=True, encoding="utf-8")

        repeated = [a for a, b in itertools.combinations(names, 2) if file_of[a] == file_of[b]]
        assert (ran.returncode, ran.stdout) == (2 if repeated else 0, ""), (names, ran.stderr)
        if repeated:
            assert ran.stderr.startswith(f"onecopy: {repeated[0]} is named twice"), ran.stderr
            assert ran.stderr.count("\n") == 1 and not any(map(Path.exists, OUTPUTS)), names
        else:
            comments = "".join(f"{{>>#{n + 1} Ana<<}}" for n in range(count))
            assert Path("copy").read_text() == "{==gato==}" + comments, names
