"""What the Python scripts here share: running the built program, and making and reading its files.

Each script keeps its own plain version of what it checks.
"""
import collections
import contextlib
import csv
import io
import math
import os
import pathlib
import random
import subprocess
import tempfile

ROOT = pathlib.Path(__file__).resolve().parent.parent
EXAMPLE = ROOT / "example"

Outcome = collections.namedtuple("Outcome", "exit_code stdout stderr")
Table = collections.namedtuple("Table", "rows summary")


def run(catalog, *options, folder="."):
    """`catalog` is a file's name, or a list of bytes to pipe in. `folder` has segments.csv and changes.csv."""
    name, pieces = (catalog, []) if isinstance(catalog, str) else ("-", catalog)
    command = [os.environ["PROGRAM"], name, "--segments", f"{folder}/segments.csv", "--changes", f"{folder}/changes.csv"]
    with tempfile.TemporaryFile() as out, tempfile.TemporaryFile() as err:
        # The program stops reading at a mistake.
        with contextlib.suppress(BrokenPipeError):
            with subprocess.Popen([*command, *options], stdin=subprocess.PIPE, stdout=out, stderr=err) as process:
                process.stdin.writelines(pieces)

        out.seek(0)
        err.seek(0)
        return Outcome(process.returncode, out.read().decode(), err.read().decode())


def table(name, catalog, *options, folder="."):
    """The rows that `--csv` prints, and the summary's lines. The run has to succeed."""
    outcome = run(catalog, "--csv", name, *options, folder=folder)
    assert outcome.exit_code == 0, (outcome.exit_code, outcome.stderr)
    return Table(rows_of(outcome.stdout), outcome.stderr.splitlines())


def rows_of(text):
    return list(csv.DictReader(io.StringIO(text)))


def read_csv(path):
    return rows_of(pathlib.Path(path).read_text(encoding="utf-8"))


def write_csv(path, header, rows):
    """No cell may need quotes."""
    lines = [header, *(",".join(map(str, row)) for row in rows)]
    pathlib.Path(path).write_text("\n".join(lines) + "\n", encoding="utf-8")


def any_tenths(smallest, *, largest=99, slope=1):
    """A magnitude in tenths, drawn by the Gutenberg-Richter law."""
    return min(smallest + int(10 * random.expovariate(slope * math.log(10))), largest)
