"""Runs the built program, $PROGRAM, on a description."""
import os
import subprocess
from contextlib import contextmanager
from pathlib import Path

DESCRIPTION = Path("random.api")


def run_program(source, options=("-o", "site")):
    DESCRIPTION.write_text(source, "utf-8")
    return subprocess.run([os.environ["PROGRAM"], DESCRIPTION, *options],
                          capture_output=True, encoding="utf-8")


@contextmanager
def printing_failures():
    """If a check inside this fails, prints the description that was run last."""
    try:
        yield
    except Exception:
        print(DESCRIPTION.read_text("utf-8"))
        raise
