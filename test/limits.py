#!/usr/bin/env python3
"""Pads random examples until the largest is exactly at a limit, and then to one more."""
import re
from collections import Counter

from descriptions import description_of, random_nest, random_types, rng
from model import are_finite, code_points_of, size_of
from program import printing_failures, run_program
from reader import figures_in, sections_of, value_in

# Each limit's measure, and a shape that adds one to that for each unit of its length.
LIMITS = {
    "100,000 JSON values": (100_000, size_of, "list(%d..) of int"),
    "1,000,000 code points": (1_000_000, code_points_of, "text(%d..)"),
}

# Each place's source, and its page.
PLACES = {
    "type": ("type Padded = { %s }", "type-Padded.html"),
    "alternative": ("variant Padded { small, large: { %s } }", "type-Padded.html"),
    "request": ('operation Padded PUT "/" { request: { %s } }', "operation-Padded.html"),
    "response": ('operation Padded GET "/" { response 200: { %s } }', "operation-Padded.html"),
}
seen = Counter()


def padded_examples(page):
    texts = [text for section in sections_of(page).values() for _, text in figures_in(section)]
    return [value_in(text) for text in texts if '"pad"' in text]


def check(types):
    limit_name, place = rng.choice(list(LIMITS)), rng.choice(list(PLACES))
    (limit, measure, padding), (declaration, page) = LIMITS[limit_name], PLACES[place]
    mark = rng.choice(["", "?"])

    def run_padded(length):
        fields = f"x: T0, pad{mark}: {padding % length}"
        return run_program(f"{declaration % fields}\n{description_of(types)}")

    assert run_padded(20).returncode == 0
    sizes = [measure(value) for value in padded_examples(page)]
    room = limit - max(sizes)
    assert run_padded(20 + room).returncode == 0
    assert [measure(value) - room for value in padded_examples(page)] == sizes

    # A fuller example only takes an addition from deep down if that leaves it within the limits.
    over = run_padded(21 + room)
    if over.returncode == 0:
        assert not mark and place != "alternative"
        assert max(measure(value) for value in padded_examples(page)) <= limit
        seen["addition left out"] += 1
    else:
        assert over.returncode == 1
        assert re.fullmatch(rf"random.api:1:\d+: an example for Padded is too large: "
                            rf"the limit is {limit_name}\n", over.stderr), over.stderr
        seen[place, limit_name] += 1


while seen.total() < 120:
    generated = rng.choice([random_types, random_nest])()
    if are_finite(generated):
        with printing_failures():
            check(generated)

assert len(seen) == len(PLACES) * len(LIMITS) + 1, seen
