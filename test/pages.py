#!/usr/bin/env python3
"""Runs the built program on random descriptions, and checks the saved pages and the reports."""
import json
import math
import os
import re
import shlex
import subprocess
from pathlib import Path

from descriptions import description_of, random_nest, random_types
from model import least_size, needs_in
from reader import check_figures, check_links, figures_in, sections_of


def check_examples(types, shape, is_request, section):
    figures = [(caption, json.loads(shlex.split(text)[-1] if text.startswith("curl") else text))
               for caption, text in figures_in(section)]
    check_figures(types, shape, is_request, figures)


def check_pages(types):
    check_links(types, {f"put{name}": [("named", name)] * 2 for name in types})
    for name in types:
        own, operation = sections_of(f"type-{name}.html"), sections_of(f"operation-put{name}.html")
        check_examples(types, ("named", name), True, own.get("Examples") or own["In a request"])
        check_examples(types, ("named", name), False, own.get("Examples") or own["In a response"])
        check_examples(types, ("named", name), True, operation["Request"])
        check_examples(types, ("named", name), False, operation["Response 200"])


def check_loops(types, endless, report):
    """Every step that a message shows has to be there, and has to need a type that's endless."""
    reasons = dict(re.findall(r"(\w+) has no finite value, because (.*?)(?:, and no other.*)?$",
                              report, re.M))
    needs = {name: {(place, target) for place, target in needs_in(types[name], name)
                    if target in endless} for name in endless}
    for name, reason in reasons.items():
        if reason.startswith("of the loop "):
            steps = reason.removeprefix("of the loop ").split(" -> ")
            owners = [step[:2] for step in steps]
            assert len(steps) > 1 and owners[0] == steps[-1] == name, reason
            assert all((place, target) in needs[place[:2]]
                       for place, target in zip(steps, owners[1:]))
        else:
            place, head = reason.split(" leads into the loop that's shown for ")
            reached = {target for own, target in needs[name] if own == place}
            for _ in endless:
                reached |= {target for source in reached for _, target in needs[source]}
            assert head in reached and reasons[head].startswith("of the loop "), reason


def check(types):
    """Returns whether every type was finite."""
    operations = [f'operation put{name} PUT "/" {{ request: {name}, response 200: {name} }}\n'
                  for name in types]
    Path("random.api").write_text(description_of(types) + "".join(operations), "utf-8")
    run = subprocess.run([os.environ["PROGRAM"], "random.api", "-o", "site"],
                         capture_output=True, encoding="utf-8")
    endless = [name for name in types if least_size(types, False, ("named", name)) == math.inf]
    assert re.findall(r"(\w+) has no finite value", run.stderr) == endless, run.stderr
    assert run.returncode == (1 if endless else 0), run.stderr
    check_loops(types, endless, run.stderr)
    if not endless:
        check_pages(types)
    return not endless


outcomes = []
for generate in [random_types] * 600 + [random_nest] * 200:
    generated = generate()
    try:
        outcomes.append(check(generated))
    except Exception:
        print(description_of(generated))
        raise

assert outcomes.count(True) > 350 and outcomes.count(False) > 60, "too few of one outcome"
