# refpages

Writes a web service's reference as linked HTML pages, one for each operation and type, with
examples that a reader can copy: a smallest one, a fuller one, and one for each alternative of a
variant. Requests are curl commands. A type's page shows where the type is used.

    stet build                                      # writes tmp/main
    tmp/main examples/bookshop.api --out tmp/site   # then open tmp/site/index.html
    tmp/main examples/bookshop.api                  # only checks the description

It exits with 1 for mistakes in the description, with 2 for a wrong option or a file that it can't
read, and with 3 if the pages couldn't be saved. It replaces or removes only its own earlier pages.

A page whose type or operation is gone is only removed if it's exactly as a run wrote it, under that
name. The checksum on its last line shows that. A page that has been edited stays, and each run
names it on standard error and still succeeds. There are two limits:

- Pages from before there were checksums can't be told from edited ones. So if their type or
  operation is gone, they stay and are named too, until you remove them.
- The index, and a page whose type or operation exists, are replaced whether or not you've edited
  them. (If an edit to its opening or its title means that it's no longer known as that page, the
  run saves nothing.)

## Describing a service

    # A comment. Lines that begin with /// go on the page, and an empty one ends a paragraph.
    service "Notes" at "https://api.notes.example/v1"

    /// Adds a note to a book.
    operation addNote POST "/books/{book}/notes" {
      path book: int(1..)
      query notify?: bool
      header Authorization: text e.g. "Bearer YOUR_TOKEN"
      request: Note
      response 201: Note
      response 404
    }

    type Note = {
      server id: uuid      # only the server sets it
      title: text(1..80)
      content?: Content    # optional
    }

    variant Content { parts: list(1..) of Content, words: text, blank }

| A type | Its values |
|-|-|
| `bool`, `int`, `number`, `text` | JSON's own. An `int` has 64 bits, and a `number` is a double |
| `int(1..9)`, `number(..0.5)`, `text(3..)` | Those in a range, which includes its ends. A text's counts code points |
| `date`, `timestamp`, `uuid`, `email`, `url` | Text in that format |
| `"v2"` | That text alone |
| `list of T`, `list(1..5) of T` | An array |
| `{ a: T, b?: T, server c: T, "any name": T }` | An object. Commas are optional |
| `nullable T` | Those of T, and `null`. A parameter can't be null or hold a null |
| `Note` | Those of a `type` or a `variant`, declared before or after |

`e.g. VALUE`, after a type from the first three rows, replaces the invented value. It has to be valid.

Alternatives on one line need commas between them, and a name with a space needs quotes. A type's or
an operation's name may have at most 200 characters. No type may be named `nullable` or `patch`.

A Content is sent as `{"words": "…"}` or as `"blank"`. To put the alternative's name in a field, as
in `{"kind": "circle", "radius": 1.5}`, write `variant Shape by kind { circle: { radius: number }, dot }`.

A body is JSON. If an operation has a `request`, a `header Content-Type` that's `text` with no range
or sample is sent as `application/json`. Any other has to be sent as that, or as a value that ends
in `+json`, ignoring case and anything such as `; charset=utf-8`. A response of 100 to 199, 204, 205
or 304 can't have a body, and nor can any response of a HEAD operation.

In any operation, a `header Accept` that's `text` with no range or sample is sent as
`application/json`. Such a `header Host` is sent as the host and any port of the service's address,
without any user. A header's name may be in any case, and its type may be a name for `text`.

A type that has no finite value in a request, or none in a response, is a mistake. It's reported with
the loop responsible:

    farm.api:1:6: Egg has no finite value, because of the loop Egg.hen -> Hen.egg -> Egg
    farm.api:2:6: Hen has no finite value, because Hen.egg leads into the loop that's shown for Egg

An example of a type, a body or a parameter may have at most 100,000 JSON values, and at most
1,000,000 code points in its texts and field names together. If a page would show a larger one, that's
a mistake, and so is a `text` whose range begins above 1,000,000, wherever it stands. `null` counts
as one value. There's no limit on all the examples together, so many large ones can fill memory.

### One record for creating, reading and changing

    type User = { server id: uuid, fixed login: text, client password: text, bio: nullable text }
    operation addUser POST "/users" { request: User, response 201: User }
    operation changeUser PATCH "/me" { request: patch of User, response 200: User }

A field may have one mark, which goes before its name. A mark or `deprecated` on the line where the
previous field ends is a mistake, unless its own field's name follows on that line.

Where a field is sent, it's required unless it has `?` or is a patch's own field.

| Mark | In a request | In a response | In a patch |
|-|-|-|-|
| none | yes | yes | yes |
| `server` | no | yes | no |
| `client` | yes | no | yes |
| `fixed` | yes | yes | no |

A smallest example has `null` for a nullable type. A fuller one has a value there, within its first
five levels of JSON and two nested named records or variants, except where a type is inside itself.

`patch of User` stands only directly after `request:`, and names a record, directly or through other
names. It's an object with at least one of the fields that a patch allows, so there has to be one.
Each field's value is whole, so a nested record keeps its required fields, `fixed` ones too. The
smallest example sets the field with the smallest value, or the first on a tie, and the fuller one
sets them all. Both pass over deprecated fields:

    {"password": "example password"}
    {"password": "example password", "bio": "example bio"}

### Deprecated fields

    type User = { server id: uuid, name: text, deprecated nick?: text, deprecated server karma?: int }

`deprecated` goes before a field of any record, and before its mark if it has one. A parameter or an
alternative can't be deprecated. Tables still list the field, as in "optional, deprecated", and its
type is checked like any other. Examples leave it out, at any depth, and it then doesn't count toward
their limits. So a request for this User, or a patch of it, is just:

    {"name": "example name"}

An example only has a deprecated field where it would be wrong without it:

- The field has no `?`, so it's still required. A patch doesn't require its own fields.
- All that a patch may set is deprecated. Both its examples then set the field with the smallest value.

## Limits

- A line ends with LF or CR LF. A lone CR is just white space, so it doesn't end a comment.
- A `timestamp` can't be after the year 9999 in UTC.
- A query of thousands of items can make a command too long for the shell to run.

## What's proved, and what's tested

The proofs start from the description as it was parsed. src/validity.stet and
src/scalar_validity.stet say what "valid" means, src/deprecation.stet what an example leaves out,
src/patch_validity.stet what a patch is, and src/page_contents.stet what a page has to show.

### Proved

- **Samples.** The check of an `e.g.` sample passes exactly if it's in its range and has its format.
  Each invented sample is valid too. The definitions of a date, a timestamp, a UUID and a URL's
  outline are those of Stet's libraries.
- **Examples.** Every example is valid for its type, and has every required field. One that's built
  for a request has no `server` field, and one for a response no `client` field, at any depth. No
  valid value of a type has fewer JSON values in it than the smallest example.
- **Deprecated fields.** Examples leave out every deprecated field that has `?`, at any depth. One
  with no `?` is still required, so it stays. A patch's own fields follow the next rule instead.
- **Patches.** A patch's example sets at least one field of the record that it names, and no `server`
  or `fixed` one. Each value is valid in a request. While it may set a field that isn't deprecated,
  it sets none that is: the smallest example sets just the one of those with the smallest value, and
  the fuller one sets them all. Otherwise each sets one field, and the smallest example's is the one
  with the smallest value.
- **Finite values.** If a description parses, the types that are reported as having no finite value
  are exactly those that have none in a request or none in a response. Finding those types always
  ends, and doesn't panic unless the stack runs out. Finding the loop to show is only tested.
- **Limits.** Each example is measured against both limits on every run. It's proved that the measure
  is exact, and that each JSON example below under "Pages" has passed it.
- **No needless refusal.** A smallest example is refused exactly if it's over a limit or over 4,096
  levels deep. Any other is only refused if it's over a limit, or if a generous estimate of its size
  or depth is (src/limits.stet). The estimate skips fields that are left out. Making the pages only
  fails if some example is refused, but it's only tested that a page would have shown that example.
  Building an example always ends, though that doesn't rule out a panic, or running out of memory.
- **Pages.** Each type and operation has a page, which shows its examples as JSON.
  - On a type's page, those under "In a request" or "In a response" are valid there, and those under
    "Examples" are valid in both.
  - On an operation's page, each response's body has its examples. A request's body has a command for
    each of its examples, which ends with that JSON: in a here-document or, if it's under 128 KiB,
    after `--data`.
  - Each alternative has an example under its own caption, on its variant's page and wherever a body
    is declared as just that variant.
- **Files.** A run with `--out` that succeeds has saved every page. A name is only saved to if it was
  seen to be free, or to hold a file that begins with the command's opening comment. A file is only
  removed if it was seen to begin so, and has just been seen to end with the checksum of the rest of
  it. The one exception to the checksum is a page that's taken to be replaced, since the disk ignores
  case, and telling that is only tested. Another program could still write there after the look.

### Only tested

- Reading the description. That includes which fields are marked or deprecated, that a mark after
  its field is refused, that each `e.g.` sample is checked and used, and that no two fields or pages
  have the same name.
- That a report is printed once, with its line and column, and that the loop in it is real.
- Which patches are refused, that following a patch's name to its record ends, and that a tie for
  the smallest patch goes to the first field.
- Which field the fuller patch sets if all are deprecated, and that a type's examples are just what
  they'd be if the fields that they leave out were deleted.
- That a smallest example has `null` wherever it can, and a fuller one a value in its place.
- That no description makes the program panic.
- That a fuller example is accepted right up to the limits, that a parameter in a command is within
  them, and that a refusal takes little time and memory.
- Which optional fields and items a fuller example has, and that it's larger than the smallest
  whenever there's something to add.
- That the text which src/json_text.stet defines for a value is well-formed JSON, and that a number
  with a fraction reads back the same. The proof about a page's JSON takes both as given.
- A command's method, path, query and headers, its shell quoting, and which parameters are refused.
  That a body's declared Content-Type is JSON is also checked on every command that's made.
- The rest of each page: the descriptions, the tables of fields and what they call deprecated, the
  links, the lists of uses, and that it has no other examples than those above.
- That old pages are removed and people's copies of them aren't, that an edit changes a page's 64-bit
  checksum, and that a page which is kept is named.
- That a disk which ignores case is handled, and that two runs at once take turns.

The scripts in test/ need Python 3.10, and compare the built program with a model of their own.
pages.py checks the pages and the loops of random descriptions, patches.py their patches, and
formats.py damaged samples. limits.py pads random examples to exactly each limit, and to one more.
curl.py runs random operations' commands in a shell, and checks what arrives at a server on this
machine. It's skipped if there's no curl.
