# refpages

Writes a web service's reference as linked HTML pages, one for each operation and type, with
examples that a reader can copy: a smallest one, a fuller one, and one for each alternative of a
variant. Requests are curl commands. A type's page shows where the type is used.

    stet build                                      # writes tmp/main
    tmp/main examples/bookshop.api --out tmp/site   # then open tmp/site/index.html
    tmp/main examples/bookshop.api                  # only checks the description

It exits with 1 for mistakes in the description, with 2 for a wrong option or a file that it can't
read, and with 3 if the pages couldn't be saved. It replaces or removes only its own earlier pages.

## Describing a service

    # A comment. Lines that begin with /// go on the page, and an empty one ends a paragraph.
    service "Notes" at "https://api.notes.example/v1"

    /// Adds a note to a book.
    operation addNote POST "/books/{book}/notes" {
      path book: int(1..)
      query notify?: bool
      header Authorization: text e.g. "Bearer YOUR_TOKEN"
      request: Note
      response 201: Note
      response 404
    }

    type Note = {
      server id: uuid      # only the server sets it
      title: text(1..80)
      content?: Content    # optional
    }

    variant Content { parts: list(1..) of Content, words: text, blank }

| A type | Its values |
|-|-|
| `bool`, `int`, `number`, `text` | JSON's own. An `int` has 64 bits, and a `number` is a double |
| `int(1..9)`, `number(..0.5)`, `text(3..)` | Those in a range, which includes its ends. A text's counts code points |
| `date`, `timestamp`, `uuid`, `email`, `url` | Text in that format |
| `"v2"` | That text alone |
| `list of T`, `list(1..5) of T` | An array |
| `{ a: T, b?: T, server c: T, "any name": T }` | An object. Commas are optional |
| `Note` | Those of a `type` or a `variant`, declared before or after |

`e.g. VALUE`, after a type from the first three rows, replaces the invented value. It has to be valid.

A Content is sent as `{"words": "…"}` or as `"blank"`. To put the alternative's name in a field, as
in `{"kind": "circle", "radius": 1.5}`, write `variant Shape by kind { circle: { radius: number }, dot }`.

A type that has no finite value is a mistake, and is reported with the loop responsible:

    farm.api:1:6: Egg has no finite value, because of the loop Egg.hen -> Hen.egg -> Egg
    farm.api:2:6: Hen has no finite value, because Hen.egg leads into the loop that's shown for Egg

## What's proved, and what's tested

These are proved for the types as they were parsed, and for each example that's built, before it's
turned into text. src/validity.stet says what "valid" means.

- Every example is valid for its type, and has every required field.
- An example that's built for a request has no field that only the server sets, at any depth.
- A variant gets an example for each of its alternatives.
- No valid value has fewer JSON values in it than the smallest example.
- A type for which no finite value is found has none.

These are only tested:

- The check of one number or text against its range or format, which the proofs take as given.
- That every other type does get its examples, and that the loop in a report is real.
- Reading the description, and writing the JSON, the curl commands and the HTML, including which
  examples go under which heading, the links and the lists of uses. test/pages.py, which needs
  Python 3.10, checks the saved pages of random descriptions with a validator of its own.
- That other files in the folder are left alone, and that two runs at once take turns.
