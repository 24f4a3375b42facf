#!/usr/bin/env python3
"""Runs the built program on random descriptions, and checks the saved pages and the reports."""
import html
import re
from pathlib import Path

from descriptions import description_of, random_nest, random_tangle, random_types
from model import Deprecated, endless_in, fields_in, needs_in, types_as_shown
from program import printing_failures, run_program
from reader import check_figures, check_links, figures_in, sections_of, values_in


def check_examples(types, shape, is_request, section):
    check_figures(types, shape, is_request, values_in(section))


def check_tables(name, shape):
    rows = re.findall(r"<code>([^<]*)</code> <small>([^<]*)</small>",
                      Path("site", f"type-{name}.html").read_text("utf-8"))
    assert [(html.unescape(field), note.endswith(", deprecated")) for field, note in rows] == [
        (field, type(field) is Deprecated) for field in fields_in(shape)], rows


def check_pages(types):
    check_links(types, {f"put{name}": [("named", name)] * 2 for name in types})
    for name in types:
        check_tables(name, types[name])
        own, operation = sections_of(f"type-{name}.html"), sections_of(f"operation-put{name}.html")
        check_examples(types, ("named", name), True, own.get("Examples") or own["In a request"])
        check_examples(types, ("named", name), False, own.get("Examples") or own["In a response"])
        check_examples(types, ("named", name), True, operation["Request"])
        check_examples(types, ("named", name), False, operation["Response 200"])


def is_real(types, is_request, reasons, name):
    """Every step that a message shows has to be there, and has to need a type that's endless."""
    endless = endless_in(types, is_request)
    needs = {own: {(place, target) for place, target in needs_in(is_request, types[own], own)
                   if own in endless and target in endless} for own in types}
    place, _, loop = reasons[name].partition(" the loop ")
    if loop.startswith("that's shown for "):
        loop = reasons[loop.removeprefix("that's shown for ")].partition(" the loop ")[2]
    steps = loop.split(" -> ")
    owners = [step[:2] for step in steps]
    assert len(steps) > 1 and owners[0] == steps[-1], reasons
    if not all((step, target) in needs[step[:2]] for step, target in zip(steps, owners[1:])):
        return False
    if place == "of":
        return owners[0] == name

    reached = {target for own, target in needs[name] if f"{own} leads into" == place}
    for _ in endless:
        reached |= {target for source in reached for _, target in needs[source]}
    return owners[0] in reached


def check_loops(types, report):
    reasons = dict(re.findall(r"(\w+) has no finite value, because (.*?)(?:, and no other.*)?$",
                              report, re.M))
    for name in reasons:
        assert is_real(types, True, reasons, name) or is_real(types, False, reasons, name), report
    loops = [frozenset(reason.partition(" the loop ")[2].split(" -> ")[:-1])
             for reason in reasons.values() if " -> " in reason]
    assert len(set(loops)) == len(loops), report


def run_with_operations(types):
    operations = [f'operation put{name} PUT "/" {{ request: {name}, response 200: {name} }}\n'
                  for name in types]
    return run_program(description_of(types) + "".join(operations))


def check_left_out(types):
    """The examples have to stay just the same if the fields that they leave out are deleted."""
    def all_figures():
        return {page: figures_in(page.read_text("utf-8")) for page in Path("site").iterdir()}

    before = all_figures()
    assert run_with_operations(types_as_shown(types)).returncode == 0
    assert all_figures() == before


def check(types):
    """Returns whether every type was finite."""
    run = run_with_operations(types)
    endless = sorted({*endless_in(types, True), *endless_in(types, False)})
    assert re.findall(r"(\w+) has no finite value", run.stderr) == endless, run.stderr
    assert run.returncode == (1 if endless else 0), run.stderr
    check_loops(types, run.stderr)
    if not endless:
        check_pages(types)
        if types_as_shown(types) != types:
            check_left_out(types)
    return not endless


outcomes = []
for generate in [random_types] * 600 + [random_nest] * 200 + [random_tangle] * 400:
    with printing_failures():
        outcomes.append(check(generate()))

assert outcomes.count(True) > 350 and outcomes.count(False) > 60, "too few of one outcome"
