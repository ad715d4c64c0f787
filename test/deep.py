#!/usr/bin/env python3
# Replies are written by recursion, which no proof bounds. So this checks that the built program
# writes all of a very deep thread, and refuses one that's too deep with a message.
import os, subprocess


def merge(depth):
    replies = '[{"writer":"Eva","text":"y","replies":' * depth + "[]" + "}]" * depth
    with open("marks.json", "w") as file:
        file.write('{"writer":"Ana","marks":[{"quote":"a","replies":' + replies + "}]}")
    command = [os.environ["PROGRAM"], "merge", "story.txt", "marks.json"]
    return subprocess.run(command, capture_output=True, encoding="utf-8")


with open("story.txt", "w") as file:
    file.write("a")

thread = "".join("{>>" + "↳" * depth + " Eva: y<<}" for depth in range(1, 251))
written = merge(250)
assert (written.returncode, written.stdout) == (0, "{==a==}{>>#1 Ana<<}" + thread), written.stderr

refused = merge(100_000)
assert (refused.returncode, refused.stdout) == (1, ""), refused.stderr
assert refused.stderr.startswith("onecopy: marks.json: ") and "deep" in refused.stderr, refused.stderr

# A marked copy has no such limit, but each level takes one more arrow. This one is 6 MB.
thread = "".join("{>>" + "↳" * depth + " Eva: y<<}" for depth in range(1, 2001))
with open("Ana.md", "w", encoding="utf-8") as file:
    file.write("{==a==}" + thread)
command = [os.environ["PROGRAM"], "merge", "story.txt", "Ana.md"]
written = subprocess.run(command, capture_output=True, encoding="utf-8")
assert (written.returncode, written.stdout) == (0, "{==a==}{>>#1 Ana<<}" + thread), written.stderr
