"""Reads the pages in the folder `site`, and checks their examples against model.py."""
import html
import json
import os
import re
import shlex
from pathlib import Path

from model import (alternatives, as_shown, has_early_null, is_valid, least_size, most_size,
                   names_in, size_of, types_as_shown)


def sections_of(file_name):
    parts = re.split(r"<h2>(.*?)</h2>", Path("site", file_name).read_text("utf-8"))
    return dict(zip(parts[1::2], parts[2::2]))


def figures_in(section):
    """Returns each example's caption and text."""
    found = re.findall(r"<figcaption>([^<]*)</figcaption><pre>([^<]*)</pre>", section)
    assert len(found) == section.count("<pre>"), section
    return [tuple(map(html.unescape, figure)) for figure in found]


def value_in(text):
    """Returns a figure's JSON, which is its body if it's a command."""
    if text.endswith("\nJSON"):
        return json.loads(text.partition("<<'JSON'\n")[2].removesuffix("\nJSON"))
    return json.loads(shlex.split(text)[-1] if text.startswith("curl") else text)


def values_in(section):
    """Returns each example's caption and value."""
    return [(caption, value_in(text)) for caption, text in figures_in(section)]


def check_figures(types, shape, is_request, figures):
    """Each figure is a caption and a value."""
    cases = alternatives(types[shape[1]]) if shape[0] == "named" else {}
    captions = [f"Alternative {name}" for name in cases]
    assert [caption for caption, _ in figures] in (
        ["Example", *captions], ["Smallest example", "Fuller example", *captions]), figures
    assert all(is_valid(types, is_request, shape, value) for _, value in figures), figures
    assert size_of(figures[0][1]) == least_size(types, is_request, shape), figures
    shown = types_as_shown(types)
    assert all(is_valid(shown, is_request, as_shown(shape), value) for _, value in figures), figures
    if most_size(shown, is_request, as_shown(shape)) > size_of(figures[0][1]):
        assert figures[1:] and figures[1][0] == "Fuller example", figures
        assert size_of(figures[1][1]) > size_of(figures[0][1]), figures
    assert not any(has_early_null(types, is_request, shape, value)
                   for caption, value in figures if caption != "Smallest example"), figures
    for caption, case in zip(captions, cases.values()):
        assert is_valid(types, is_request, case, dict(figures)[caption]), figures


def check_links(types, operations):
    """`operations` has the shapes of each one's parameters and bodies."""
    def links_in(text):
        return re.findall(r"href='(.*?)'", text)

    shapes = {f"operation-{name}.html": own for name, own in operations.items()}
    shapes |= {f"type-{name}.html": [shape] for name, shape in types.items()}
    assert set(os.listdir("site")) == {"index.html", *shapes}
    assert links_in(Path("site", "index.html").read_text("utf-8")) == list(shapes)
    for page in shapes:
        assert set(links_in(Path("site", page).read_text("utf-8"))) <= {"index.html", *shapes}, page

    for name in types:
        users = [page for page, own in shapes.items() for shape in own
                 for named in names_in(shape) if named == name]
        assert links_in(sections_of(f"type-{name}.html")["Used by"]) == users, name
