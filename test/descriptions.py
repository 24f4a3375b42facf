"""Random descriptions, as the shapes of model.py and as source."""
import json
import random

rng = random.Random(1)
FIELD_NAMES = ["a", "id", "server", "né", "it's <b>", 'q"\\']


def random_range(lowest, highest):
    low = rng.randint(lowest, highest)
    return low, low + rng.choice([0, 1, 20])


def random_shape(names, depth=0):
    kinds = ["int", "number", "text", "bool", "named", "named"]
    kind = rng.choice(kinds + (["list", "record", "record"] if depth < 2 else []))
    if kind in ("int", "number"):
        return (kind, *random_range(-5, 5))
    if kind == "text":
        return (kind, *random_range(0, 20))
    if kind == "list":
        return (kind, *random_range(0, 2), random_shape(names, depth + 1))
    if kind == "record":
        return random_record(names, depth)
    return (kind, rng.choice(names)) if kind == "named" else (kind,)


def random_record(names, depth=0):
    """Each field is (is_server_set, is_optional, shape)."""
    return ("record", {
        name: (rng.random() < 0.3, rng.random() < 0.4, random_shape(names, depth + 1))
        for name in rng.sample(FIELD_NAMES, rng.randint(0, 4))})


def random_type(names):
    kind = rng.choice(["plain", "record", "variant", "tagged"])
    if kind == "plain":
        return random_shape(names)
    if kind == "record":
        return random_record(names)
    content = random_shape if kind == "variant" else random_record
    return (kind, {name: content(names) if rng.random() < 0.8 else None
                   for name in "xyz"[:rng.randint(1, 3)]})


def source_of(shape):
    match shape:
        case ("bool",):
            return "bool"
        case ("named", name):
            return name
        case ("list", low, high, item):
            return f"list({low}..{high}) of {source_of(item)}"
        case ("record", fields):
            return "{ %s }" % ", ".join(
                "server " * server + json.dumps(name, ensure_ascii=False) + "?" * optional
                + ": " + source_of(inner) for name, (server, optional, inner) in fields.items())
        case ("variant" | "tagged", cases):
            return "{ %s }" % ", ".join(
                f"{name}: {source_of(inner)}" if inner else name for name, inner in cases.items())
        case (kind, low, high):
            return f"{kind}({low}..{high})"


def description_of(types):
    headings = {"variant": "variant %s", "tagged": "variant %s by tag"}
    return "".join(
        f"{headings.get(shape[0], 'type %s =') % name} {source_of(shape)}\n"
        f'operation put{name} PUT "/" {{ request: {name}, response 200: {name} }}\n'
        for name, shape in types.items())
