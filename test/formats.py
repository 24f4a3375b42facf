#!/usr/bin/env python3
"""Damages samples of each format. Exactly those that the model rejects have to be refused."""
import re

from descriptions import CHARACTERS, FORMATTED, literal, rng
from model import has_format
from program import run_program


def damaged(text):
    for _ in range(rng.randint(1, 2)):
        at = rng.randint(0, len(text))
        added = rng.choice(["", rng.choice("0123456789"), rng.choice(CHARACTERS + "-_,|^TZ")])
        text = text[:at] + added + text[at + rng.choice([0, 1, 1, 3]):]
    return text


for name, valid in FORMATTED.items():
    samples = [damaged(rng.choice(valid)) for _ in range(5000)]
    lines = [f"type T{at} = {name} e.g. {literal(sample)}\n" for at, sample in enumerate(samples)]
    run = run_program("".join(lines), options=())
    refused = set(map(int, re.findall(r":(\d+):\d+: this sample isn't a value", run.stderr)))
    wrong = {sample for line, sample in enumerate(samples, 1)
             if has_format(name, sample) == (line in refused)}
    assert not wrong, (name, sorted(wrong)[:20])
    assert run.returncode == 1 and 200 < len(refused) < 4800, "too few of one outcome"
