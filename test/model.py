"""What the scripts take a description to mean. Nothing here comes from the program's own code.

A shape is a tuple whose first item is its kind. An open end of a range is None.
"""
import math


def alternatives(shape):
    """Returns each alternative's shape as it's sent, or nothing if the shape isn't a variant."""
    match shape:
        case ("variant", cases):
            return {name: ("record", {name: (False, False, inner)}) if inner else ("exactly", name)
                    for name, inner in cases.items()}
        case ("tagged", cases):
            return {name: ("record", {"tag": (False, False, ("exactly", name)),
                                      **(inner[1] if inner else {})})
                    for name, inner in cases.items()}
    return {}


def is_valid(types, is_request, shape, value):
    def valid(inner, part):
        return is_valid(types, is_request, inner, part)

    match shape:
        case ("bool",):
            return type(value) is bool
        case ("exactly", text):
            return value == text
        case ("int", low, high):
            return type(value) is int and low <= value <= high
        case ("number", low, high):
            return type(value) in (int, float) and low <= value <= high
        case ("text", low, high):
            return type(value) is str and low <= len(value) <= high
        case ("named", name):
            return valid(types[name], value)
        case ("list", low, high, item):
            return (type(value) is list and low <= len(value) <= high
                    and all(valid(item, part) for part in value))
        case ("record", fields):
            allowed = {name: rest for name, (server, *rest) in fields.items()
                       if not (server and is_request)}
            return type(value) is dict and value.keys() <= allowed.keys() and all(
                valid(inner, value[name]) if name in value else optional
                for name, (optional, inner) in allowed.items())
    return any(valid(inner, value) for inner in alternatives(shape).values())


def least_size(types, is_request, shape, outer=()):
    def least(inner):
        return least_size(types, is_request, inner, outer)

    match shape:
        case ("named", name) if name in outer:
            return math.inf
        case ("named", name):
            return least_size(types, is_request, types[name], (*outer, name))
        case ("list", low, _, item):
            return 1 + sum(least(item) for _ in range(low))
        case ("record", fields):
            return 1 + sum(least(inner) for server, optional, inner in fields.values()
                           if not optional and not (server and is_request))
    return min(map(least, alternatives(shape).values()), default=1)


def size_of(value):
    parts = value.values() if type(value) is dict else value if type(value) is list else []
    return 1 + sum(map(size_of, parts))
