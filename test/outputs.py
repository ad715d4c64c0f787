#!/usr/bin/env python3
# Runs the built program with its streams redirected, which the simulated machine can't do.
import itertools, subprocess
from pathlib import Path

FILES = {
    "story": "el gato\n",
    "marks": '{"writer":"Ana","marks":[{"quote":"gato"}]}',
    "a": "old a\n",
    "b": "old b\n",
}
COPY = "el {==gato==}{>>#1 Ana<<}\n"
REPORT = "1 mark: 0 widened, 0 divided, 0 demoted, 0 joined, 0 trimmed\n"


def run(arguments):
    for name, text in FILES.items():
        Path(name).write_text(text)
    command = f'"$PROGRAM" {arguments}'
    return subprocess.run(command, shell=True, capture_output=True, encoding="utf-8")


def merge(rest):
    return run(f"merge story marks {rest}")


# A stream that's only open for reading fails every write, as one on a full disk does.
assert merge("-o copy 2< /dev/null").returncode == 3

# Saving the report would take away the file that the copy is being printed to.
assert merge("-r both > both").returncode == 2

assert run("reject a >> a").returncode == 2 and Path("a").read_text() == FILES["a"]
assert run("reject a > b").returncode == 0 and Path("b").read_text() == FILES["a"]

# Wherever the outputs are sent, either both arrive, or all that's written is one complaint.
options = [None, "/dev/stdout", "/dev/stderr", *FILES]
redirects = [None, *FILES]
for out, report, stdout, stderr in itertools.product(options, options, redirects, redirects):
    words = zip(["-o", "-r", ">>", "2>>"], [out, report, stdout, stderr])
    rest = " ".join(f"{word} {name}" for word, name in words if name)
    ran = merge(rest)
    found = {name: Path(name).read_text() for name in FILES} | {1: ran.stdout, 2: ran.stderr}

    streams = {"/dev/stdout": stdout or 1, "/dev/stderr": stderr or 2}
    targets = [report or "/dev/stderr", out or "/dev/stdout"]
    places = [streams.get(target, target) for target in targets]
    loses_one = places[0] == places[1] and not all(target in streams for target in targets)
    is_refused = loses_one or "story" in places or "marks" in places

    expected = FILES | {1: "", 2: ""}
    if is_refused:
        errors = streams["/dev/stderr"]
        complaint = found[errors].removeprefix(expected[errors])
        assert complaint.startswith("onecopy: ") and complaint.count("\n") == 1, (rest, found)
        expected[errors] += complaint
    else:
        writes = list(zip(targets, places, [REPORT, COPY]))
        for target, place, text in writes if report else reversed(writes):
            expected[place] = expected[place] + text if target in streams else text
    assert (ran.returncode, found) == (2 if is_refused else 0, expected), (rest, found)
