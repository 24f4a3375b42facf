#!/usr/bin/env python3
"""Patches each type of random descriptions, and checks what's refused and what the pages show."""
import html
import re
from collections import Counter

from descriptions import description_of, random_nest, random_record, random_types, rng
from model import (Deprecated, are_finite, as_shown, has_early_null, is_valid, least_size,
                   patch_fields, size_of, types_as_shown)
from program import printing_failures, run_program
from reader import check_links, sections_of, values_in

seen = Counter()


def run_with_patches(types, patched):
    operations = [
        f'operation change{name} {rng.choice(["PATCH", "POST", "GET"])} "/" '
        f'{{ request: patch of {name} }}\n' for name in patched]
    return run_program("".join(operations) + description_of(types))


def check_refusals(types):
    """Operations come first, so a report's line says which one it's about."""
    run = run_with_patches(types, types)
    reports = dict(re.findall(r"^random.api:(\d+):\d+: (.*)", run.stderr, re.M))
    assert run.returncode == (1 if reports else 0), run.stderr
    for line, name in enumerate(types, 1):
        fields, report = patch_fields(types, name), reports.pop(str(line), None)
        if fields:
            assert report is None, report
        else:
            assert "patch" in report and name in report, report
            seen["no record" if fields is None else "nothing to set"] += 1
    assert not reports, run.stderr


def outer_rows(section):
    """Returns the name and the note of each field in the outermost table."""
    rows, depth = [], 0
    pattern = r"(</?table>)|<code>([^<]*)</code> <small>([^<]*)</small>"
    for tag, name, note in re.findall(pattern, section):
        depth += {"<table>": 1, "</table>": -1, "": 0}[tag]
        if not tag and depth == 1:
            rows.append((html.unescape(name), note))
    return rows


def check_page(types, name):
    fields = patch_fields(types, name)
    section = sections_of(f"operation-change{name}.html")["Request"]
    assert f"href='type-{name}.html'" in section and "at least one of these fields" in section
    rows = outer_rows(section)
    assert [field for field, _ in rows] == list(fields), rows
    assert all(note.startswith("optional") for _, note in rows), rows
    current = [field for field in fields if type(field) is not Deprecated]
    assert [field for field, note in rows if not note.endswith(", deprecated")] == current, rows

    figures = values_in(section)
    assert [caption for caption, _ in figures] in (
        ["Example"], ["Smallest example", "Fuller example"]), figures
    smallest, fuller = figures[0][1], figures[-1][1]
    sizes = {field: least_size(types, True, shape) for field, shape in fields.items()}
    first = min(current or fields, key=sizes.get)
    assert list(smallest) == [first] and size_of(smallest[first]) == sizes[first], smallest
    assert list(fuller) == (current or [first]), fuller
    for field, value in [*smallest.items(), *fuller.items()]:
        assert is_valid(types, True, fields[field], value), value
        assert is_valid(types_as_shown(types), True, as_shown(fields[field]), value), value

    record = name
    while types[record][0] == "named":
        record = types[record][1]
    assert not has_early_null(types, True, ("named", record), fuller), fuller
    seen["through a name"] += record != name
    seen["not the first field"] += first != next(iter(fields))
    seen["one example"] += len(figures) == 1
    seen["all deprecated"] += not current
    seen["some deprecated"] += 0 < len(current) < len(fields)
    seen["deprecated is smallest"] += sizes[first] > min(sizes.values())


def check(types):
    check_refusals(types)
    patched = [name for name in types if patch_fields(types, name)]
    run = run_with_patches(types, patched)
    assert run.returncode == 0, run.stderr
    check_links(types, {f"change{name}": [("named", name)] for name in patched})
    for name in patched:
        check_page(types, name)


while seen["descriptions"] < 400:
    generated = rng.choice([random_types, random_nest])()
    generated["Record"] = random_record([*generated, "Record"])
    generated["Alias"] = ("named", rng.choice(list(generated)))
    if are_finite(generated):
        with printing_failures():
            check(generated)
        seen["descriptions"] += 1

assert all(seen[kind] >= 20 for kind in [
    "no record", "nothing to set", "through a name", "not the first field", "one example",
    "all deprecated", "some deprecated"]) and seen["deprecated is smallest"], seen
