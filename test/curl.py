#!/usr/bin/env python3
"""Pastes random operations' commands into a shell, and checks what curl really sends."""
import itertools
import json
import math
import os
import re
import shutil
import socket
import subprocess
import sys
from collections import Counter
from pathlib import Path
from urllib.parse import parse_qs, unquote

from descriptions import (description_of, literal, random_range, random_scalar, random_shape,
                          random_text, random_types, rng, source_of)
from model import alternatives, are_finite, is_valid
from program import printing_failures, run_program
from reader import check_figures, check_links, figures_in, sections_of, values_in

if not shutil.which("curl"):
    Path(os.environ["SKIP_FILE"]).write_text("curl isn't installed")
    sys.exit()

NAMES = {
    "path": ["id", "a b", "é"],
    "query": ["id", "a&b=c", "q[]", "é #"],
    "header": ["Y", "x-it's", "$`a`", "Accept", "User-Agent", "Host", "content-type",
               "Authorization", "Connection", "Cookie", "Expect", "Accept-Encoding"],
}
LABELS = ["application/json", "APPLICATION/Json  ; charset=utf-8", "a/b+JSON", "a/b+json;c=d",
          "text/csv", "text/csv; a=b+json", "application/json5", "text/json"]
listener = socket.create_server(("127.0.0.1", 0))
listener.settimeout(20)
REAL_VALUES = {"Accept": "application/json", "Host": f"127.0.0.1:{listener.getsockname()[1]}"}
seen = Counter()


def declared(types, shape):
    name = f"P{len(types)}"
    types[name] = shape
    return ("named", name)


def random_parameter(types, location):
    """Returns (is_optional, shape), and adds any type that it names to `types`."""
    shape = random_scalar()
    if rng.random() < 0.2:
        cases = [random_text(rng.randint(1, 2)) for _ in range(rng.randint(1, 3))]
        shape = declared(types, ("variant", dict.fromkeys(cases)))
    is_optional = location != "path" and rng.random() < 0.5
    if location == "query" and rng.random() < 0.4:
        shape = ("list", *random_range(0, 2), shape)
        is_optional = is_optional or not shape[1]
    return is_optional, declared(types, shape) if rng.random() < 0.2 else shape


def random_content_type(types):
    """Returns (is_optional, shape), like random_parameter."""
    label = rng.choice(LABELS)
    shape = rng.choice([
        ("text", None, None), ("text", rng.randint(0, 1), None), ("exactly", label),
        ("sampled", ("text", None, None), label),
        declared(types, ("variant", dict.fromkeys(rng.sample(LABELS, 2))))])
    return rng.random() < 0.5, declared(types, shape) if rng.random() < 0.3 else shape


def resolved(types, shape):
    return resolved(types, types[shape[1]]) if shape[0] == "named" else shape


def can_be_sent(types, location, shape):
    match resolved(types, shape):
        case ("exactly", text) | ("sampled", _, str(text)):
            return {"path": text not in ("", ".", ".."), "query": True,
                    "header": text == text.strip(" ")}[location]
        case ("text", _, 0):
            return location != "path"
        case other:
            return all(can_be_sent(types, location, case) for case in alternatives(other).values())


def is_json(label):
    return bool(re.fullmatch(r"(application/json|[^;]*\+json) *(;.*)?", label, re.I | re.A))


def label_for(types, shape):
    """Returns the Content-Type that a body would be sent with, or "" if it would be invented."""
    match resolved(types, shape):
        case ("text", None, None):
            return "application/json"
        case ("exactly", text) | ("sampled", _, str(text)):
            return text
        case ("variant", cases):
            return next(iter(cases))
    return ""


def run_operation(types, method, parameters, request, response):
    path = "".join(f"/p-{{{name}}}" for location, name in parameters if location == "path")
    lines = [f"{location} {literal(name)}{'?' * is_optional}: {source_of(shape)}"
             for (location, name), (is_optional, shape) in parameters.items()]
    lines += [f"request: {source_of(request)}"] if request else []
    lines += [f"response 200: {source_of(response)}" if response else "response 200"]
    user = rng.choice(["", "", "ann@", "ann:pw@"])
    return run_program("\n".join([
        f'service "S" at "http://{user}127.0.0.1:{listener.getsockname()[1]}/v1/"',
        f'operation call {method} "/a%20b{path}" {{', *lines, "}",
        description_of(types)]))


def sent_by(command):
    """Returns the method, the target, the values of each header and the body."""
    environment = {"PATH": os.environ["PATH"], "CURL_HOME": ".", "HOME": "."}
    Path("pasted.sh").write_text(command, "utf-8")
    with subprocess.Popen(["sh", "pasted.sh"], env=environment, stdin=subprocess.DEVNULL,
                          stdout=subprocess.DEVNULL, stderr=subprocess.DEVNULL) as shell:
        connection, _ = listener.accept()
        connection.settimeout(20)
        with connection, connection.makefile("rb") as stream:
            method, target, _ = stream.readline().decode("ascii").split(" ")
            headers = {}
            while line := stream.readline().decode().removesuffix("\r\n"):
                name, value = line.split(":", 1)
                headers.setdefault(name.lower(), []).append(value.strip(" \t"))
            body = stream.read(int(headers.get("content-length", [0])[0]))
            connection.sendall(b"HTTP/1.1 204 No Content\r\nConnection: close\r\n\r\n")
    assert shell.returncode == 0, command
    return method, target, headers, body


def is_valid_text(types, shape, text):
    """A parameter has no quotes, so its text is read as a string, and failing that as JSON."""
    return is_valid(types, True, shape, text) or bool(
        re.fullmatch(r"true|false|-?\d+(\.\d+)?(e[+-]\d+)?", text)
        and is_valid(types, True, shape, json.loads(text)))


def check_parameters(types, parameters, target, headers, is_fuller):
    path, _, query = target.partition("?")
    in_path = [name for location, name in parameters if location == "path"]
    segments = re.fullmatch("/v1/a%20b" + r"/p-([\w.~%-]+)" * len(in_path), path).groups()
    given = {("path", name): [unquote(text)] for name, text in zip(in_path, segments)}
    pairs = parse_qs(query, keep_blank_values=True, strict_parsing=True) if query else {}
    given |= {("query", name): texts for name, texts in pairs.items()}
    assert given.keys() <= parameters.keys(), target

    for (location, name), (is_optional, shape) in parameters.items():
        texts = (headers.get(name.lower(), []) if location == "header"
                 else given.get((location, name), []))
        shape = resolved(types, shape)
        _, low, high, item = shape if shape[0] == "list" else ("list", 1, 1, shape)
        if texts or not is_optional or (is_fuller and high != 0):
            assert (low or 1) <= len(texts) <= (math.inf if high is None else high), (name, texts)
            assert all(is_valid_text(types, item, text) for text in texts), (name, texts)
            seen[location] += 1
        if location == "header" and name in REAL_VALUES and shape == ("text", None, None):
            assert texts == [REAL_VALUES[name]], (name, texts)
            seen[name] += 1


def check(types):
    names = list(types)
    method = rng.choice(["GET", "HEAD", "POST", "PUT", "PATCH", "DELETE", "OPTIONS"])
    request = random_shape(names) if method != "HEAD" and rng.random() < 0.7 else None
    response = random_shape(names) if method != "HEAD" else None
    parameters = {(location, name): random_parameter(types, location)
                  for location, choices in NAMES.items()
                  for name in rng.sample(choices, rng.randint(0, 3))}

    content_type = ("header", "content-type")
    if rng.random() < 0.4:
        parameters[content_type] = random_content_type(types)
    for name in REAL_VALUES:
        if rng.random() < 0.1:
            parameters["header", name] = (rng.random() < 0.5, ("text", None, None))

    # Some have the type of another, since a fuller example treats a second use differently.
    for key, other in itertools.permutations(parameters, 2):
        if key[0] == other[0] and rng.random() < 0.2:
            is_optional, shape = parameters[other]
            parameters[key] = parameters[other] = (is_optional, declared(types, shape))

    # Exactly those that can't be sent are refused, and the others are then tried without them.
    refused = [key for key, (_, shape) in parameters.items()
               if not can_be_sent(types, key[0], shape)
               or (request and key == content_type and not is_json(label_for(types, shape)))]
    if refused:
        run = run_operation(types, method, parameters, request, response)
        assert run.returncode == 1
        assert re.findall(r"\d: (.*) needs a sample", run.stderr) == [name for _, name in refused]
        seen.update("refused label" if key == content_type else f"refused {key[0]}"
                    for key in refused)
        parameters = {key: rest for key, rest in parameters.items() if key not in refused}
    run = run_operation(types, method, parameters, request, response)
    assert run.returncode == 0, run.stderr
    shapes = [shape for _, shape in parameters.values()] + [request, response]
    check_links(types, {"call": [shape for shape in shapes if shape]})

    sections, bodies = sections_of("operation-call.html"), []
    assert figures_in(sections["Request"])
    for caption, command in figures_in(sections["Request"]):
        sent_method, target, headers, body = sent_by(command)
        assert sent_method == method and bool(body) == bool(request), command
        is_fuller = caption in ("Example", "Fuller example")
        check_parameters(types, parameters, target, headers, is_fuller)
        if request:
            bodies.append((caption, json.loads(body)))
            _, shape = parameters.get(content_type, (True, ("text", None, None)))
            [label] = headers["content-type"]
            assert is_json(label) and label == label_for(types, shape), command
            seen["own label"] += label != "application/json"
    if request:
        check_figures(types, request, True, bodies)
        seen[f"{request[0]} body"] += 1
    if response:
        check_figures(types, response, False, values_in(sections["Response 200"]))


def check_large_body(request):
    run = run_operation({}, "POST", {}, request, ("bool",))
    assert run.returncode == 0, run.stderr
    figures = figures_in(sections_of("operation-call.html")["Request"])
    check_figures({}, request, True, [
        (caption, json.loads(sent_by(command)[3])) for caption, command in figures])


check_large_body(("list", 5000, None, ("record", {"id": (None, False, ("format", "uuid"))})))
for size in [60_000, 99_999, 100_001, 128 * 1024 - 1, 128 * 1024, 500_000]:
    start = random_text(5000)
    padding = size - len(literal(start).encode())
    check_large_body(("exactly", start + "x" * padding))

KINDS = [*NAMES, *REAL_VALUES, "refused path", "refused header", "refused label", "own label",
         "named body", "list body", "record body"]
while seen["operations"] < 300 or any(seen[kind] < 5 for kind in KINDS):
    assert seen["operations"] < 1000, seen
    generated = random_types()
    if are_finite(generated):
        with printing_failures():
            check(generated)
        seen["operations"] += 1
