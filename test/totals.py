# A helper for the scripts that check a report's first line.
import re


# Checks the count of marks, where every mark that was handed in has a comment. A trimmed
# suggestion's comment is then one more mark.
def expect_mark_count(report, handed_in):
    first_line = report.splitlines()[0]
    trimmed = int(re.search(r"(\d+) trimmed$", first_line)[1])
    assert first_line.startswith(f"{handed_in + trimmed:,} marks: "), first_line
