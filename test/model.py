"""What the scripts take a description to mean. Nothing here comes from the program's own code.

A shape is a tuple whose first item is its kind. An open end of a range is None.
"""
import datetime
import ipaddress
import math
import re

HEX = "[0-9a-fA-F]"
WORD = r"[\w!#$%&'*+/=?^`{|}~-]+"
LABEL = r"[a-zA-Z0-9](?:[a-zA-Z0-9-]{0,61}[a-zA-Z0-9])?"
PLAIN = rf"[\w.~!$&'()*+,;=:-]|%{HEX}{HEX}"
CLOCK = r"(?:[01]\d|2[0-3]):[0-5]\d"
FORMATS = {
    "date": r"(?P<date>\d{4}-\d\d-\d\d)",
    "timestamp": rf"(?P<date>\d{{4}}-\d\d-\d\d)[Tt]{CLOCK}:[0-5]\d(\.\d+)?([Zz]|[+-]{CLOCK})",
    "uuid": "-".join(HEX * count for count in (8, 4, 4, 4, 12)),
    "email": rf"(?=.{{1,64}}@)(?=.{{1,254}}$){WORD}(\.{WORD})*@{LABEL}(\.{LABEL})*",
    "url": rf"https?://(({PLAIN})*@)?(?P<host>[\w-]+(\.[\w-]+)*|\[[\w:.]+\])(:(?P<port>\d*))?"
           rf"(/({PLAIN}|[@/])*)?(\?({PLAIN}|[@/?])*)?(#({PLAIN}|[@/?])*)?",
}


class Deprecated(str):
    """The name of a field that's deprecated."""


def has_format(name, text):
    """Leaves out leap seconds, which no script writes."""
    match = re.fullmatch(FORMATS[name], text, re.ASCII)
    if not match:
        return False
    parts = match.groupdict("")
    try:
        if "date" in parts:  # Python has no year 0, and the calendar repeats every 400 years.
            year, month, day = map(int, parts["date"].split("-"))
            datetime.date(2000 + year % 400, month, day)
        if re.fullmatch(r"\[.*|(.*\.)?(\d+|0[xX][0-9a-fA-F]*)", parts.get("host", "")):
            host = parts["host"]
            ipaddress.IPv6Address(host[1:-1]) if host[0] == "[" else ipaddress.IPv4Address(host)
    except ValueError:
        return False
    return int(parts.get("port") or 0) <= 65535


def is_between(low, number, high):
    return (low is None or low <= number) and (high is None or number <= high)


def is_sent(mark, is_request):
    return mark != ("server" if is_request else "client")


def alternatives(shape):
    """Returns each alternative's shape as it's sent, or nothing if the shape isn't a variant."""
    match shape:
        case ("variant", cases):
            return {name: ("record", {name: (None, False, inner)}) if inner else ("exactly", name)
                    for name, inner in cases.items()}
        case ("tagged", cases):
            return {name: ("record", {"tag": (None, False, ("exactly", name)),
                                      **(inner[1] if inner else {})})
                    for name, inner in cases.items()}
    return {}


def as_shown(shape):
    """Returns the shape without the deprecated fields that a valid value can do without."""
    match shape:
        case ("list" | "nullable", *_, inner):
            return (*shape[:-1], as_shown(inner))
        case ("record", fields):
            return ("record", {name: (mark, optional, as_shown(inner))
                               for name, (mark, optional, inner) in fields.items()
                               if not (optional and type(name) is Deprecated)})
        case ("variant" | "tagged" as kind, cases):
            return (kind, {name: as_shown(inner) for name, inner in cases.items()})
    return shape


def types_as_shown(types):
    return {name: as_shown(shape) for name, shape in types.items()}


def is_valid(types, is_request, shape, value):
    def valid(inner, part):
        return is_valid(types, is_request, inner, part)

    match shape:
        case ("bool",):
            return type(value) is bool
        case ("exactly", text):
            return value == text
        case ("format", name):
            return type(value) is str and has_format(name, value)
        case ("sampled", inner, sample):
            return valid(inner, value) and value == sample
        case ("int", low, high):
            return type(value) is int and is_between(low, value, high)
        case ("number", low, high):
            return type(value) in (int, float) and is_between(low, value, high)
        case ("text", low, high):
            return type(value) is str and is_between(low, len(value), high)
        case ("named", name):
            return valid(types[name], value)
        case ("nullable", inner):
            return value is None or valid(inner, value)
        case ("list", low, high, item):
            return (type(value) is list and is_between(low, len(value), high)
                    and all(valid(item, part) for part in value))
        case ("record", fields):
            allowed = {name: rest for name, (mark, *rest) in fields.items()
                       if is_sent(mark, is_request)}
            return type(value) is dict and value.keys() <= allowed.keys() and all(
                valid(inner, value[name]) if name in value else optional
                for name, (optional, inner) in allowed.items())
    return any(valid(inner, value) for inner in alternatives(shape).values())


def least_size(types, is_request, shape, outer=()):
    def least(inner):
        return least_size(types, is_request, inner, outer)

    match shape:
        case ("named", name) if name in outer:
            return math.inf
        case ("named", name):
            return least_size(types, is_request, types[name], (*outer, name))
        case ("nullable", _):
            return 1
        case ("list", low, _, item):
            return 1 + sum(least(item) for _ in range(low or 0))
        case ("record", fields):
            return 1 + sum(least(inner) for mark, optional, inner in fields.values()
                           if not optional and is_sent(mark, is_request))
    return min(map(least, alternatives(shape).values()), default=1)


def endless_in(types, is_request):
    return [name for name in types if least_size(types, is_request, ("named", name)) == math.inf]


def are_finite(types):
    return not endless_in(types, True) and not endless_in(types, False)


def is_only_null(types, shape, outer=()):
    match shape:
        case ("named", name):
            return name in outer or is_only_null(types, types[name], (*outer, name))
        case ("nullable", inner):
            return is_only_null(types, inner, outer)
    return False


def most_size(types, is_request, shape, outer=()):
    """Leaves out values with a list that's longer than it needs to be to show an item."""
    def most(inner):
        return most_size(types, is_request, inner, outer)

    match shape:
        case ("named", name) if name in outer:
            return 1 if is_only_null(types, shape) else math.inf
        case ("named", name):
            return most_size(types, is_request, types[name], (*outer, name))
        case ("nullable", inner):
            return most(inner)
        case ("list", low, high, item):
            return 1 if high == 0 else 1 + (low or 1) * most(item)
        case ("record", fields):
            return 1 + sum(most(inner) for mark, _, inner in fields.values()
                           if is_sent(mark, is_request))
    return max(map(most, alternatives(shape).values()), default=1)


def has_early_null(types, is_request, shape, value, levels=5, outer=()):
    """Whether there's a null within a fuller example's depth, other than to end a recursion."""
    def early(inner, part, left=levels, names=outer):
        return has_early_null(types, is_request, inner, part, left, names)

    def is_counted(own):
        return is_counted(own[1]) if own[0] == "nullable" else own[0] in (
            "record", "variant", "tagged")

    if levels == 0:
        return False
    match shape:
        case ("named", name):
            return name not in outer and early(types[name], value, names=(*outer, name))
        case ("nullable", inner) if value is None and not is_valid(types, is_request, inner, None):
            return True
        case ("nullable", inner):
            return early(inner, value)
        case ("list", _, _, item):
            return any(early(item, part, levels - 1) for part in value)
        case ("record", fields):
            return sum(is_counted(types[name]) for name in outer) <= 2 and any(
                early(fields[name][2], part, levels - 1) for name, part in value.items())
    return any(is_valid(types, is_request, inner, value) and early(inner, value)
               for inner in alternatives(shape).values())


def patch_fields(types, name):
    """Returns the shape of each field that a patch may set, or None if the type isn't a record."""
    match types[name]:
        case ("named", other):
            return patch_fields(types, other)
        case ("record", fields):
            return {field: inner for field, (mark, _, inner) in fields.items()
                    if mark not in ("server", "fixed")}
    return None


def size_of(value):
    parts = value.values() if type(value) is dict else value if type(value) is list else []
    return 1 + sum(map(size_of, parts))


def code_points_of(value):
    """Counts those in texts and in field names."""
    if type(value) is str:
        return len(value)
    parts = [*value, *value.values()] if type(value) is dict else value
    return sum(map(code_points_of, parts)) if type(parts) is list else 0


def names_in(shape):
    """Returns the name at each place in the shape that names a type."""
    match shape:
        case ("named", name):
            return [name]
        case ("list", _, _, inner) | ("nullable", inner):
            return names_in(inner)
        case ("record", fields):
            return [name for _, _, inner in fields.values() for name in names_in(inner)]
    return [name for inner in alternatives(shape).values() for name in names_in(inner)]


def fields_in(shape):
    """Returns the name of each field that's written in the shape, however deep."""
    match shape:
        case ("list" | "nullable", *_, inner):
            return fields_in(inner)
        case ("record", fields):
            return [own for name, (_, _, inner) in fields.items()
                    for own in [name, *fields_in(inner)]]
    return [name for inner in alternatives(shape).values() for name in fields_in(inner)]


def needs_in(is_request, shape, place):
    """Returns the places that this side has to fill with a named type, each with that name."""
    match shape:
        case ("named", name):
            return [(place, name)]
        case ("list", low, _, item):
            return needs_in(is_request, item, f"{place}[]") if low else []
        case ("record", fields):
            return [need for name, (mark, optional, inner) in fields.items()
                    if not optional and is_sent(mark, is_request)
                    for need in needs_in(is_request, inner, f"{place}.{name}")]
    return [(f"{place}.{name}", target) for name, inner in alternatives(shape).items()
            for _, target in needs_in(is_request, inner, "")]
