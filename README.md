# refpages

refpages writes a web service's reference pages, with examples that a reader can copy. You describe
the service's operations and types in a text file. It writes a linked HTML page for each, and
invents valid requests and responses to show there.

## A first run

The file examples/notes.api describes a service with one operation and one type:

    service "Notes" at "https://api.notes.example"

    /// Adds a note.
    operation addNote POST "/notes" {
      request: Note
      response 201: Note
    }

    type Note = {
      server id: int(1..)   # only the server sets it
      title: text(1..80)
      tags?: list of text   # optional
    }

From the top of this project, build the program and run it on that file:

    stet build
    tmp/main examples/notes.api --out tmp/site

It prints `Wrote 3 pages to tmp/site`, and you can then open tmp/site/index.html. The page for
addNote begins with the smallest example of a request, which is one with the fewest JSON values:

    curl -X POST https://api.notes.example/notes \
      -H 'Content-Type: application/json' \
      --data '{
      "title": "example title"
    }'

A fuller example follows, which has `tags` too. The response has two examples as well, and only
those have the `id` that the server sets. This is its fuller one:

    {
      "id": 1,
      "title": "example title",
      "tags": [
        "example tags"
      ]
    }

A type's page has its own examples, and shows where the type is used. For a larger description, with
recursive types and variants, try examples/bookshop.api.

Without `--out`, the program only checks the description. It exits with 1 for mistakes in the
description, with 2 for a wrong option or a file that it can't read, and with 3 if the pages
couldn't be saved.

## Describing a service

    # A comment. Lines that begin with /// go on the page, and an empty one ends a paragraph.
    service "Notes" at "https://api.notes.example/v1"

    /// Adds a note to a book.
    operation addNote POST "/books/{book}/notes" {
      path book: int(1..)
      query notify?: bool
      header Authorization: text e.g. "Bearer YOUR_TOKEN"
      request: Note
      response 201: Note
      response 404
    }

    type Note = {
      server id: uuid      # only the server sets it
      title: text(1..80)
      content?: Content    # optional
    }

    variant Content { parts: list(1..) of Content, words: text, blank }

| A type | Its values |
|-|-|
| `bool`, `int`, `number`, `text` | JSON's own. An `int` has 64 bits, and a `number` is a double |
| `int(1..9)`, `number(..0.5)`, `text(3..)` | Those in a range, which includes its ends. A text's counts code points |
| `date`, `timestamp`, `uuid`, `email`, `url` | Text in that format |
| `"v2"` | That text alone |
| `list of T`, `list(1..5) of T` | An array |
| `{ a: T, b?: T, server c: T, "any name": T }` | An object. Commas are optional |
| `nullable T` | Those of T, and `null`. A parameter can't be null or hold a null |
| `Note` | Those of a `type` or a `variant`, declared before or after |

`e.g. VALUE`, after a type from the first three rows, replaces the invented value. It has to be
valid.

Alternatives on one line need commas between them, and a name with a space needs quotes. A type's or
an operation's name may have at most 200 characters. No type may be named `nullable` or `patch`.

A Content is sent as `{"words": "…"}` or as `"blank"`. To put the alternative's name in a field, as
in `{"kind": "circle", "radius": 1.5}`, write
`variant Shape by kind { circle: { radius: number }, dot }`. Each alternative has an example on its
variant's page, and wherever a body is declared as just that variant.

A body is JSON. If an operation has a `request`, a `header Content-Type` that's `text` with no range
or sample is sent as `application/json`. Any other has to be sent as that, or as a value that ends
in `+json`, ignoring case and anything such as `; charset=utf-8`. A response of 100 to 199, 204, 205
or 304 can't have a body, and nor can any response of a HEAD operation.

In any operation, a `header Accept` that's `text` with no range or sample is sent as
`application/json`. Such a `header Host` is sent as the host and any port of the service's address,
without any user. A header's name may be in any case, and its type may be a name for `text`.

A type that has no finite value in a request, or none in a response, is a mistake. It's reported
with the loop responsible:

    farm.api:1:6: Egg has no finite value, because of the loop Egg.hen -> Hen.egg -> Egg
    farm.api:2:6: Hen has no finite value, because Hen.egg leads into the loop that's shown for Egg

### One record for creating, reading and changing

    type User = { server id: uuid, fixed login: text, client password: text, bio: nullable text }
    operation addUser POST "/users" { request: User, response 201: User }
    operation changeUser PATCH "/me" { request: patch of User, response 200: User }

A field may have one mark, which goes before its name. A mark or `deprecated` on the line where the
previous field ends is a mistake, unless its own field's name follows on that line.

Where a field is sent, it's required unless it has `?` or is a patch's own field.

| Mark | In a request | In a response | In a patch |
|-|-|-|-|
| none | yes | yes | yes |
| `server` | no | yes | no |
| `client` | yes | no | yes |
| `fixed` | yes | yes | no |

A smallest example has `null` for a nullable type. A fuller one has a value there, within its first
five levels of JSON and two nested named records or variants, except where a type is inside itself.

`patch of User` stands only directly after `request:`, and names a record, directly or through other
names. It's an object with at least one of the fields that a patch allows, so there has to be one.
Each field's value is whole, so a nested record keeps its required fields, `fixed` ones too. The
smallest example sets the field with the smallest value, or the first on a tie, and the fuller one
sets them all. Both pass over deprecated fields:

    {"password": "example password"}
    {"password": "example password", "bio": "example bio"}

### Deprecated fields

    type User = { server id: uuid, name: text, deprecated nick?: text, deprecated server karma?: int }

`deprecated` goes before a field of any record, and before its mark if it has one. A parameter or an
alternative can't be deprecated. Tables still list the field, as in "optional, deprecated", and its
type is checked like any other. Examples leave it out, at any depth, and it then doesn't count
toward their limits. So a request for this User, or a patch of it, is just:

    {"name": "example name"}

An example only has a deprecated field where it would be wrong without it:

- The field has no `?`, so it's still required. A patch doesn't require its own fields.
- All that a patch may set is deprecated. Both its examples then set the field with the smallest
  value.

## Running it again

A run brings the folder up to date, and it replaces or removes only its own earlier pages.

A page whose type or operation is gone is only removed if it's exactly as a run wrote it, under that
name. A checksum on its last line shows that. A page that has been edited stays, and each run names
it on standard error and still succeeds. There are two limits:

- Pages from before there were checksums can't be told from edited ones. So if their type or
  operation is gone, they stay and are named too, until you remove them.
- The index, and a page whose type or operation exists, are replaced whether or not you've edited
  them. (If an edit to its opening or its title means that it's no longer known as that page, the
  run saves nothing.)

## Limits

An example of a type, a body or a parameter may have at most 100,000 JSON values, and at most
1,000,000 code points in its texts and field names together. If a page would show a larger one,
that's a mistake, and so is a `text` whose range begins above 1,000,000, wherever it stands. `null`
counts as one value. There's no limit on all the examples together, so many large ones can fill
memory.

A line of a description ends with LF or CR LF. A lone CR is just white space, so it doesn't end a
comment.

A `timestamp` can't be after the year 9999 in UTC.

A query with thousands of items can make a curl command too long to run, even within the limits
above.

## What's proved, and what's tested

Stet proves some rules for every possible description, and `stet prove` checks those proofs. The
rest is tested on examples and on random descriptions, by `stet test --scripts`.

The proofs start from the description as the program has read it, and reading it is only tested.
They say what holds if a run doesn't crash or run out of memory.

### Proved

- **Every example is valid.** It has every required field, and each number, text and list is in its
  range. A request has no `server` field, and a response no `client` field, at any depth.
- **The smallest example is the smallest.** No valid value of its type has fewer JSON values.
- **Samples are judged correctly.** An `e.g.` sample passes its check exactly if it's in its range
  and has its format. What counts as a date, a timestamp, a UUID or a URL's outline is taken from
  Stet's libraries.
- **Deprecated fields are left out** of examples, at any depth, if they have `?`. A patch's own
  fields follow the next rule instead.
- **A patch's examples are valid patches.** Each sets at least one field of its record, to a value
  that's valid in a request, and sets no `server` or `fixed` field. If some fields that it may set
  aren't deprecated, the smallest example sets just the one of those with the smallest value, and
  the fuller one sets just those. If all are deprecated, each example sets one field, and in the
  smallest example that's the one with the smallest value.
- **The right types are reported as having no finite value.** They're exactly those that have none
  in a request or none in a response. The search for them always ends, and can only crash by running
  out of stack.
- **No JSON example is over the limits.** Each is measured on every run, and it's proved that the
  measure is exact and that those on the pages have passed it.
- **Examples aren't refused needlessly.** Building one always ends. A smallest example is refused
  exactly if it's over a limit or over 4,096 levels deep. Any other is only refused if it's over a
  limit, or if a generous estimate of its size or depth is. That estimate skips the fields that are
  left out. Making the pages only fails if some example is refused.
- **Each type and operation has a page that shows its examples.**
  - On a type's page, those under "In a request" or "In a response" are valid there, and those under
    "Examples" are valid in both.
  - On an operation's page, each response's body has its examples. Each example of the request's
    body has a command that ends with that JSON, in a here-document or, if it's under 128 KiB, after
    `--data`.
  - Each alternative has an example under its own caption, on its variant's page and wherever a body
    is declared as just that variant.
- **A run that succeeds has saved every page,** if it was given `--out`.
- **A run looks at a file before it replaces or removes it.** The file has to begin with the comment
  that opens every page. To be removed, it also has to end with the checksum of the rest of it,
  unless it's taken for a page that's being replaced on a disk that ignores case. Another program
  could still write to the file after that look.

### Only tested

- The description is read correctly. That includes which fields are marked or deprecated, that a
  mark after its field is refused, that each `e.g.` sample is checked and used, and that no two
  fields or pages have the same name.
- Each mistake is reported once, with its line and column, and a loop that's shown is real.
- No description makes the program crash. That includes that every example on a page is among those
  that were checked before any page was made.
- A smallest example has `null` wherever it can, and a fuller one has a value in its place.
- A fuller example has the right optional fields and items, and it's larger than the smallest
  whenever there's something to add.
- A type's examples are just what they'd be if the fields that they leave out were deleted.
- The right patches are refused, and looking up a patch's record always ends. A tie for the smallest
  patch goes to the first field, and the fuller patch sets that same field if all are deprecated.
- An example that stops a run as too large is one that a page would have shown, and the refusal
  takes little time and memory. A fuller example is accepted right up to the limits, and a parameter
  in a command is within them.
- An example's text is well-formed JSON, and a number with a fraction reads back the same. The
  proofs about pages take both as given.
- A command has the right method, path, query, headers and shell quoting, and the right parameters
  are refused. That a body's declared Content-Type is JSON is also checked on every command that's
  made.
- The rest of each page is right: the descriptions, the tables of fields and what they call
  deprecated, the links and the lists of uses. It has no other examples than those above.
- Old pages are removed, and people's copies of them aren't. An edit changes a page's 64-bit
  checksum, and a page that's kept is named.
- A disk that ignores case is recognized and handled, and two runs at once take turns.

### Where to look

The proofs' own definitions are apart from the code that they check. src/validity.stet and
src/scalar_validity.stet say what "valid" means, and src/deprecation.stet says what an example
leaves out. src/patch_validity.stet defines a patch, src/json_text.stet a value's JSON,
src/limits.stet the estimate of an example's size, and src/page_contents.stet what a page has to
show.

The scripts in test/ need Python 3.10, and compare the built program with a model of their own.
pages.py checks the pages and the loops of random descriptions, patches.py their patches, and
formats.py damaged samples. limits.py pads random examples to exactly each limit, and to one more.
curl.py runs random operations' commands in a shell, and checks what arrives at a server on this
machine. It's skipped if there's no curl.
