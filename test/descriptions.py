"""Random descriptions, as the shapes of model.py and as source."""
import json
import random
from decimal import Decimal

from model import Deprecated

rng = random.Random(1)
FIELD_NAMES = ["a", "id", "server", "client", "fixed", "deprecated", "né", "it's <b>", 'q"\\']
MARKS = [None] * 4 + ["server", "client"] * 2 + ["fixed"]
CHARACTERS = "ab1 .;:@%&+=/?#$`!*'\"\\<>{}[]é\u00a0\u2028😀"
FORMATTED = {
    "date": ["2024-02-29", "0001-12-31"],
    "timestamp": ["1999-12-31T23:59:59Z", "2024-02-29t09:30:00.25+05:30"],
    "uuid": ["3F2B8C1E-7a4d-4e9b-9c56-0d1e2f3a4b5c"],
    "email": ["a@b", "o'neil+{a&b}.c@mail-1.example"],
    "url": ["http://10.0.0.1", "http://[::1]:80/", "https://ann@a.example/b%20c;d?e=f&g=$h#i"],
}


def random_range(lowest, highest):
    low = rng.randint(lowest, highest)
    return tuple(end if rng.random() < 0.7 else None for end in (low, low + rng.choice([0, 1, 20])))


def random_inside(low, high, lowest):
    """Returns a whole number that's at an end of the range, or near one."""
    low = lowest if low is None else low
    return rng.choice([low, low + 3 if high is None else high])


def random_text(length):
    return "".join(rng.choices(CHARACTERS, k=length))


def random_scalar():
    kind = rng.choice(["bool", "int", "number", "text", "text", "format", "exactly"])
    if kind == "exactly":
        return (kind, random_text(rng.randint(0, 4)))
    if kind == "bool":
        shape, sample = (kind,), False
    elif kind == "format":
        shape = (kind, rng.choice(list(FORMATTED)))
        sample = rng.choice(FORMATTED[shape[1]])
    elif kind == "text":
        shape = (kind, *random_range(0, 20))
        sample = random_text(random_inside(*shape[1:], 0))
    else:
        ends = random_range(-5, 5)
        scale = rng.choice([1, 1, 10**17] if kind == "int" else [1, 0.1, 1e-9, 1e30])
        shape = (kind, *(None if end is None else end * scale for end in ends))
        sample = random_inside(*ends, -9) * scale
    return ("sampled", shape, sample) if rng.random() < 0.4 else shape


def random_shape(names, depth=0):
    kinds = ["scalar"] * 4 + ["named"] * 2 + ["nullable"]
    kind = rng.choice(kinds + (["list", "record", "record"] if depth < 2 else []))
    if kind == "nullable":
        return (kind, random_shape(names, depth))
    if kind == "list":
        return (kind, *random_range(0, 2), random_shape(names, depth + 1))
    if kind == "record":
        return random_record(names, depth)
    return (kind, rng.choice(names)) if kind == "named" else random_scalar()


def random_record(names, depth=0):
    """Each field is (mark, is_optional, shape)."""
    return ("record", {
        Deprecated(name) if rng.random() < 0.25 else name:
            (rng.choice(MARKS), rng.random() < 0.4, random_shape(names, depth + 1))
        for name in rng.sample(FIELD_NAMES, rng.randint(0, 4))})


def random_type(names):
    kind = rng.choice(["plain", "record", "variant", "tagged"])
    if kind == "plain":
        return random_shape(names)
    if kind == "record":
        return random_record(names)
    content = random_shape if kind == "variant" else random_record
    return (kind, {name: content(names) if rng.random() < 0.8 else None
                   for name in "xyz"[:rng.randint(1, 3)]})


def random_types():
    names = [f"T{number}" for number in range(rng.randint(1, 5))]
    return {name: random_type(names) for name in names}


def random_nest():
    """Returns types that each hold later ones, so that what's optional tends to lie deep."""
    names = [f"T{number}" for number in range(rng.randint(3, 6))]
    types = {}
    for at, name in enumerate(names[:-1]):
        first, second = (("named", rng.choice(names[at + 1:at + 3])) for _ in range(2))
        fields = {"a": (None, False, first), "b": (rng.choice(MARKS), False, second)}
        types[name] = rng.choice([
            first, ("list", rng.randint(1, 2), None, first), ("record", fields), ("nullable", first),
            ("variant", {"x": first, "y": second}), ("variant", {"x": first, "y": ("bool",)})])
    return types | {names[-1]: random_type(names)}


def random_tangle():
    """Returns records that need each other, so that their loops tend to differ by side."""
    names = [f"T{number}" for number in range(rng.randint(2, 6))]
    return {name: ("record", {
        field: (rng.choice([None, "server", "client", "client"]), False, ("named", rng.choice(names)))
        for field in "ab"[:rng.randint(1, 2)]}) for name in names}


def literal(value):
    if type(value) is float:  # The language has no exponents.
        return format(Decimal(repr(value)), "f")
    return "" if value is None else json.dumps(value, ensure_ascii=False)


def source_of(shape):
    match shape:
        case ("bool",):
            return "bool"
        case ("named" | "format", name):
            return name
        case ("exactly", text):
            return literal(text)
        case ("sampled", inner, sample):
            return f"{source_of(inner)} e.g. {literal(sample)}"
        case ("nullable", inner):
            return f"nullable {source_of(inner)}"
        case ("list", low, high, item):
            return f"{source_of(('list', low, high))} of {source_of(item)}"
        case ("record", fields):
            return "{ %s }" % ", ".join(
                "deprecated " * (type(name) is Deprecated) + (f"{mark} " if mark else "")
                + literal(name) + "?" * optional + ": " + source_of(inner)
                for name, (mark, optional, inner) in fields.items())
        case ("variant" | "tagged", cases):
            return "{ %s }" % ", ".join(
                literal(name) + (f": {source_of(inner)}" if inner else "")
                for name, inner in cases.items())
        case (kind, None, None):
            return kind
        case (kind, low, high):
            return f"{kind}({literal(low)}..{literal(high)})"


def description_of(types):
    headings = {"variant": "variant %s", "tagged": "variant %s by tag"}
    return "".join(
        f"{headings.get(shape[0], 'type %s =') % name} {source_of(shape)}\n"
        for name, shape in types.items())
