#!/usr/bin/env python3
# Names every sort of file as an output of the built program, and looks at what became of the folder.
import itertools, os, subprocess
from pathlib import Path

CONTENTS = [
    "{==Vio==} la casa.\n",
    "\ufeffVio la {~~casa~>torre~~}.\r\n",
    "Vio la casa.\n\n{>>Breve.<<}",
    '{"writer":"Ana","marks":[{"quote":"casa"}]}',
    '{"writer":"Ana","marks":[{"comment":"Breve."}]}',
    '{"writer":"Ana","marks":[{"quote":"casa"},{"quote":"torre"}]}',
    '{"writer":"Ana","marks":[]}',
    "Vio la casa.\n",
    "Vio la {==casa==}{>>#1 Ana<<}.\n",
    "Vio la {==torre==}.\n",
    "Vio la {==casa.\n",
    "Vio la casa.{>>S\udced.<<}\n",
    "",
]


def merge(*arguments):
    command = [os.environ["PROGRAM"], "merge", "story", *arguments]
    return subprocess.run(command, capture_output=True, encoding="utf-8", timeout=60)


def files():
    return {str(path): path.read_bytes() for path in Path().iterdir() if path.is_file()}


def has_marks(name):
    ran = merge(name)
    return ran.returncode == 0 and not ran.stderr.startswith("0 marks")


def expect_refusal(name, *outputs):
    before = files()
    ran = merge("Luis.md", *outputs)
    assert (ran.returncode, ran.stdout) == (2, "") and name in ran.stderr, (outputs, ran)
    assert files() == before, outputs


Path("story").write_text("Vio la casa.\n")
Path("Luis.md").write_text("Vio {--la --}casa.\n")
merged = merge("Luis.md")
OUTPUTS = {"-o": merged.stdout, "-r": merged.stderr}

# By whatever path or link it's named, a file is kept just if handing it in would add marks.
for name, contents in itertools.product(["Ana.md", "Ana.TXT", "ana.json", "ana"], CONTENTS):
    links = {"link": name, "link.md": "link"}
    for link, target in links.items():
        os.symlink(target, link)
    paths = [name, os.path.abspath(name), *links]
    for path, (option, other) in itertools.product(paths, itertools.permutations(OUTPUTS)):
        Path(name).write_bytes(contents.encode(errors="surrogateescape"))
        if any(map(has_marks, paths if path in links else [name])):
            expect_refusal(path, option, path, other, "new")
        else:
            assert merge("Luis.md", option, path, other, "new").returncode == 0, (path, contents)
            assert Path(name).read_text() == OUTPUTS[option]
            os.remove("new")
    for path in [name, *links]:
        os.remove(path)

# Any two names for one new file are refused before it's made.
os.mkdir("folder")
os.symlink(".", "here")
os.symlink("new", "dangling")
NAMES = ["new", "./new", os.path.abspath("new"), "folder/../new", "here/new", "dangling"]
for out, report in itertools.product(NAMES, NAMES):
    expect_refusal(out, "-o", out, "-r", report)

# A pipe isn't an ordinary file, and reading it would wait forever.
os.mkfifo("pipe")
with subprocess.Popen(["timeout", "60", "cat", "pipe"], stdout=subprocess.PIPE) as reader:
    assert merge("Luis.md", "-o", "pipe").returncode == 0
    assert reader.stdout.read().decode() == merged.stdout
