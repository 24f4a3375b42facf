# Notes

## Rules that must always hold
1. An example that I copy is valid for its type.
2. No request example has a field that only the server sets, and no response example has one that
   only the client sends, however deep.
3. Every alternative of a variant has an example.
4. No valid value is smaller than the smallest example, except a patch that sets a deprecated field
   while it may set one that isn't.
5. A type is reported as having no finite value exactly when it has none in a request or none in a
   response. It's reported once, and I'm shown a loop that's real on that side.
6. Every link leads to a page, and a type's page lists every place that names the type.
7. A run never replaces or removes a file that the command didn't write, and never removes a page
   that I've edited.
8. No example on a page is over the limits, and none within them is refused as too large.
9. A command that sends a body always labels it as JSON.
10. A patch that I copy sets at least one field. It sets none of its record's `server` or `fixed`
    fields, and none of its deprecated ones while it may set another.
11. I can still look up a deprecated field, and every table of fields that lists it says that it's
    deprecated.
12. A mark that I write at the end of a field's line never goes to another field.

## Other rules

### Descriptions
- Only a field can have a mark, which may be on a line above it, even that of its record's `{`. The
  same mark twice counts as two. A field or an alternative may be named `deprecated`, or after a
  mark.
- A number is written in plain digits, so `1e5`, `1_000` and `1,000` are refused, as is `0...5`. The
  ends of a `number`'s range are rounded to the nearest double.
- An `email` has RFC 5321's usual form and limits on length, with no quotes and no `[address]`. A
  `url` is an RFC 3986 http or https address, whose host is an IP address or a dotted name of
  letters, digits, `-` and `_`. Both have to be ASCII, as does the service's address. A `timestamp`
  needs its T, and Z or an offset such as +02:00.
- Two types, or two operations, can't have names that differ only in case, since files are named
  after them.
- With no `service` line, the title is "API" and the address is https://api.example.com.
- So that the stack can't overflow, a type that's written over 1,000 levels deep is refused, as is
  an example over 4,096 deep, where each name on the way counts as a level.

### Examples
- "Smallest" counts JSON values, so texts and numbers are plausible ones, and not the shortest. A
  tie between alternatives goes to the first.
- A fuller example fills in five levels of JSON and two nested named records or variants.
  - A `type A = nullable { … }` counts as a named record, and so does a patch's record. A named
    list, or a name for one, doesn't, so it's filled in inside the second.
  - Each named type is filled in once, or a variant once for each alternative. A use inside the
    second that gains nothing, such as a name for a third record, doesn't count as that time.
  - Elsewhere it has smallest values. But within that depth it only has `null` where a type is
    inside itself or has no other value. That goes for a type's second use and the items that pad a
    list too, so a long list of a large nullable type can be "too large".
  - If the result is no larger than the smallest, then optional fields, an item for an empty list, a
    larger alternative or a larger value for a `null` are added to the smallest, at any depth. If
    that would break a limit, they're left out, and nothing is refused.
- An example is built as if its records' optional deprecated fields weren't there. Nothing else is
  left out, or chosen differently, to avoid a required one.
- A parameter's example is its value alone, so its name doesn't count toward a limit. Of the types
  and operations whose examples are too large, a run reports the first, with operations before
  types.

### Types with no finite value
- A field that the server sets is required in a response unless it has `?`, so a loop through one
  leaves its type with no finite value, unless it also goes through a `client` field.
- One type with no finite value stops all pages. Parameters' types, and the records that patches
  name, are only checked once there's none.
- Each loop is spelled out once, and the other types that lead into it refer to it. Types that all
  need each other may have further loops, which show once the first is mended.
- A type that's endless on both sides is shown its loop in a response. If others lead into a
  different loop of its in a request, that one is spelled out for the first of them.

### Parameters and commands
- A parameter is a scalar or a variant of bare names. In a query it may be a list of those, which
  repeats its name, and which has to be optional if it can be empty.
- A parameter's sample has to arrive as it's written. So in a path it can't be empty, `.` or `..`,
  and in a header it can't begin or end with a space. A header's text is sent as UTF-8.
- A path has no `.` or `..` segment, each `%` in it begins a whole escape, and its parameters' names
  have no braces.
- Content-Length and Transfer-Encoding are refused as parameters.
- Even the smallest request has an optional Accept, Host or User-Agent, since leaving one out would
  send another value. That goes for Content-Type if there's a body, and for Authorization if the
  service's address has a user.
- A Content-Type that's a variant is sent as its first alternative, so only that one has to be JSON.
  Any range that's written counts as one, so `text(0..)` isn't sent as application/json.
- A body of over 100,000 bytes is in a here-document, since it may not fit in curl's arguments.

### Pages
- Where the fuller example equals the smallest, a page shows it once, as "Example". A type's page
  has separate examples for requests and responses only where they differ.
- "Used by" lists the places that name a type, and not those that reach it through another type. It
  doesn't say which of them are deprecated.
- The command knows its pages by their opening comment, and by their being the page that the file's
  name says: the index, or that very type's or operation's. So a copy that's kept under any other
  name stays, and case only makes no difference on a disk that ignores it. If something else has a
  page's name, it saves nothing. Such other files are otherwise left alone, and aren't named.
- If only the case of a type's or an operation's name changes, then on a disk that ignores case its
  page still exists, and is replaced even if it's edited. On any other disk, the old one is gone.
- A run doesn't say which pages it replaced or removed, even if they came from another description.
  A page that it keeps is left just as it is, so that page's links may lead nowhere.
- Each page is replaced whole, but a run that's stopped may leave a mix of old and new pages.
