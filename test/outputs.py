#!/usr/bin/env python3
# Runs the built program with its streams redirected, which the simulated machine can't do.
import subprocess
from pathlib import Path

INPUTS = {"story": "el gato\n", "marks": '{"writer":"Ana","marks":[{"quote":"gato"}]}'}


def merge(rest):
    for name, text in INPUTS.items():
        Path(name).write_text(text)
    command = f'"$PROGRAM" merge story marks {rest}'
    return subprocess.run(command, shell=True, capture_output=True, encoding="utf-8")


# A stream that's only open for reading fails every write, as one on a full disk does.
assert merge("-o copy 2< /dev/null").returncode == 3

# Saving the report would take away the file that the copy is being printed to.
assert merge("-r both > both").returncode == 2
