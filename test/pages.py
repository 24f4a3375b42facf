#!/usr/bin/env python3
"""Runs the built program on random descriptions, and checks the saved pages as a reader gets them.

This covers what the proofs don't: the parser, the JSON, the shell quoting and the HTML. A shape is
a tuple whose first item is its kind, and nothing here comes from the program's own code.
"""
import html
import json
import math
import os
import random
import re
import shlex
import subprocess
from pathlib import Path

rng = random.Random(1)
FIELD_NAMES = ["a", "id", "server", "né", "it's <b>", 'q"\\']


def random_range(lowest, highest):
    low = rng.randint(lowest, highest)
    return low, low + rng.choice([0, 1, 20])


def random_shape(names, depth=0):
    kinds = ["int", "number", "text", "bool", "named", "named"]
    kind = rng.choice(kinds + (["list", "record", "record"] if depth < 2 else []))
    if kind in ("int", "number"):
        return (kind, *random_range(-5, 5))
    if kind == "text":
        return (kind, *random_range(0, 20))
    if kind == "list":
        return (kind, *random_range(0, 2), random_shape(names, depth + 1))
    if kind == "record":
        return random_record(names, depth)
    return (kind, rng.choice(names)) if kind == "named" else (kind,)


def random_record(names, depth=0):
    """Each field is (is_server_set, is_optional, shape)."""
    return ("record", {
        name: (rng.random() < 0.3, rng.random() < 0.4, random_shape(names, depth + 1))
        for name in rng.sample(FIELD_NAMES, rng.randint(0, 4))})


def random_type(names):
    kind = rng.choice(["plain", "record", "variant", "tagged"])
    if kind == "plain":
        return random_shape(names)
    if kind == "record":
        return random_record(names)
    content = random_shape if kind == "variant" else random_record
    return (kind, {name: content(names) if rng.random() < 0.8 else None
                   for name in "xyz"[:rng.randint(1, 3)]})


def source_of(shape):
    match shape:
        case ("bool",):
            return "bool"
        case ("named", name):
            return name
        case ("list", low, high, item):
            return f"list({low}..{high}) of {source_of(item)}"
        case ("record", fields):
            return "{ %s }" % ", ".join(
                "server " * server + json.dumps(name, ensure_ascii=False) + "?" * optional
                + ": " + source_of(inner) for name, (server, optional, inner) in fields.items())
        case ("variant" | "tagged", cases):
            return "{ %s }" % ", ".join(
                f"{name}: {source_of(inner)}" if inner else name for name, inner in cases.items())
        case (kind, low, high):
            return f"{kind}({low}..{high})"


def description_of(types):
    headings = {"variant": "variant %s", "tagged": "variant %s by tag"}
    return "".join(
        f"{headings.get(shape[0], 'type %s =') % name} {source_of(shape)}\n"
        f'operation put{name} PUT "/" {{ request: {name}, response 200: {name} }}\n'
        for name, shape in types.items())


def alternatives(shape):
    """Returns each alternative's shape as it's sent, or nothing if the shape isn't a variant."""
    match shape:
        case ("variant", cases):
            return {name: ("record", {name: (False, False, inner)}) if inner else ("exactly", name)
                    for name, inner in cases.items()}
        case ("tagged", cases):
            return {name: ("record", {"tag": (False, False, ("exactly", name)),
                                      **(inner[1] if inner else {})})
                    for name, inner in cases.items()}
    return {}


def is_valid(types, is_request, shape, value):
    def valid(inner, part):
        return is_valid(types, is_request, inner, part)

    match shape:
        case ("bool",):
            return type(value) is bool
        case ("exactly", text):
            return value == text
        case ("int", low, high):
            return type(value) is int and low <= value <= high
        case ("number", low, high):
            return type(value) in (int, float) and low <= value <= high
        case ("text", low, high):
            return type(value) is str and low <= len(value) <= high
        case ("named", name):
            return valid(types[name], value)
        case ("list", low, high, item):
            return (type(value) is list and low <= len(value) <= high
                    and all(valid(item, part) for part in value))
        case ("record", fields):
            allowed = {name: rest for name, (server, *rest) in fields.items()
                       if not (server and is_request)}
            return type(value) is dict and value.keys() <= allowed.keys() and all(
                valid(inner, value[name]) if name in value else optional
                for name, (optional, inner) in allowed.items())
    return any(valid(inner, value) for inner in alternatives(shape).values())


def least_size(types, is_request, shape, outer=()):
    def least(inner):
        return least_size(types, is_request, inner, outer)

    match shape:
        case ("named", name) if name in outer:
            return math.inf
        case ("named", name):
            return least_size(types, is_request, types[name], (*outer, name))
        case ("list", low, _, item):
            return 1 + sum(least(item) for _ in range(low))
        case ("record", fields):
            return 1 + sum(least(inner) for server, optional, inner in fields.values()
                           if not optional and not (server and is_request))
    return min(map(least, alternatives(shape).values()), default=1)


def size_of(value):
    parts = value.values() if type(value) is dict else value if type(value) is list else []
    return 1 + sum(map(size_of, parts))


def sections_of(file_name):
    parts = re.split(r"<h2>(.*?)</h2>", Path("site", file_name).read_text("utf-8"))
    return dict(zip(parts[1::2], parts[2::2]))


def check_examples(types, name, is_request, section):
    texts = map(html.unescape, re.findall(r"<pre>(.*?)</pre>", section, re.S))
    values = [json.loads(shlex.split(text)[-1] if text.startswith("curl") else text)
              for text in texts]
    assert all(is_valid(types, is_request, types[name], value) for value in values), values
    assert size_of(values[0]) == least_size(types, is_request, ("named", name)), values
    for shape in alternatives(types[name]).values():
        assert any(is_valid(types, is_request, shape, value) for value in values), shape


def check_pages(types):
    files = set(os.listdir("site"))
    assert len(files) == 1 + 2 * len(types), files
    for file_name in files:
        assert set(re.findall(r"href='(.*?)'", Path("site", file_name).read_text("utf-8"))) <= files

    for name in types:
        own, operation = sections_of(f"type-{name}.html"), sections_of(f"operation-put{name}.html")
        check_examples(types, name, True, own.get("Examples") or own["In a request"])
        check_examples(types, name, False, own.get("Examples") or own["In a response"])
        check_examples(types, name, True, operation["Request"])
        check_examples(types, name, False, operation["Response 200"])
        users = [user for user in types for _ in range(source_of(types[user]).count(name))]
        assert re.findall(r">(\w+)</a>", own["Used by"]) == [f"put{name}"] * 2 + users


def check(types):
    """Returns whether every type was finite."""
    Path("random.api").write_text(description_of(types), "utf-8")
    run = subprocess.run([os.environ["PROGRAM"], "random.api", "-o", "site"],
                         capture_output=True, encoding="utf-8")
    endless = [name for name in types if least_size(types, False, ("named", name)) == math.inf]
    assert re.findall(r"(\w+) has no finite value", run.stderr) == endless, run.stderr
    assert run.returncode == (1 if endless else 0), run.stderr
    if not endless:
        check_pages(types)
    return not endless


outcomes = []
for _ in range(300):
    type_names = [f"T{number}" for number in range(rng.randint(1, 5))]
    generated = {name: random_type(type_names) for name in type_names}
    try:
        outcomes.append(check(generated))
    except Exception:
        print(description_of(generated))
        raise

assert outcomes.count(True) > 100 and outcomes.count(False) > 30, "too few of one outcome"
