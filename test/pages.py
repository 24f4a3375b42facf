#!/usr/bin/env python3
"""Runs the built program on random descriptions, and checks the saved pages as a reader gets them."""
import html
import json
import math
import os
import re
import shlex
import subprocess
from pathlib import Path

from descriptions import description_of, random_type, rng
from model import alternatives, is_valid, least_size, names_in, size_of


def sections_of(file_name):
    parts = re.split(r"<h2>(.*?)</h2>", Path("site", file_name).read_text("utf-8"))
    return dict(zip(parts[1::2], parts[2::2]))


def check_examples(types, name, is_request, section):
    texts = map(html.unescape, re.findall(r"<pre>(.*?)</pre>", section, re.S))
    values = [json.loads(shlex.split(text)[-1] if text.startswith("curl") else text)
              for text in texts]
    assert all(is_valid(types, is_request, types[name], value) for value in values), values
    assert size_of(values[0]) == least_size(types, is_request, ("named", name)), values
    for shape in alternatives(types[name]).values():
        assert any(is_valid(types, is_request, shape, value) for value in values), shape


def check_pages(types):
    files = set(os.listdir("site"))
    assert len(files) == 1 + 2 * len(types), files
    for file_name in files:
        assert set(re.findall(r"href='(.*?)'", Path("site", file_name).read_text("utf-8"))) <= files

    for name in types:
        own, operation = sections_of(f"type-{name}.html"), sections_of(f"operation-put{name}.html")
        check_examples(types, name, True, own.get("Examples") or own["In a request"])
        check_examples(types, name, False, own.get("Examples") or own["In a response"])
        check_examples(types, name, True, operation["Request"])
        check_examples(types, name, False, operation["Response 200"])
        users = [user for user in types for named in names_in(types[user]) if named == name]
        assert re.findall(r">(\w+)</a>", own["Used by"]) == [f"put{name}"] * 2 + users


def check(types):
    """Returns whether every type was finite."""
    Path("random.api").write_text(description_of(types), "utf-8")
    run = subprocess.run([os.environ["PROGRAM"], "random.api", "-o", "site"],
                         capture_output=True, encoding="utf-8")
    endless = [name for name in types if least_size(types, False, ("named", name)) == math.inf]
    assert re.findall(r"(\w+) has no finite value", run.stderr) == endless, run.stderr
    assert run.returncode == (1 if endless else 0), run.stderr
    if not endless:
        check_pages(types)
    return not endless


outcomes = []
for _ in range(300):
    type_names = [f"T{number}" for number in range(rng.randint(1, 5))]
    generated = {name: random_type(type_names) for name in type_names}
    try:
        outcomes.append(check(generated))
    except Exception:
        print(description_of(generated))
        raise

assert outcomes.count(True) > 100 and outcomes.count(False) > 30, "too few of one outcome"
