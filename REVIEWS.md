# Reviews

Every bug and question below has since been mended or settled. README.md and NOTES.md say what holds.

## 2027-01-07, at 90a00fc

No bug was found. The cases under "For the owner to decide" are all as README.md or NOTES.md says,
but could hurt a user.

### What I tried

- 3,000 random descriptions with marks, `deprecated`, null, recursion and patches, against a checker
  of my own: validity on each side, the smallest size, which types are endless, the fuller patch's
  fields, and that deleting the optional deprecated fields changes no type's examples.
- `deprecated` in each place and as each kind of name, CRLF, odd numbers, ranges and formats, and
  parameters that need quoting.
- The bookshop cut short, with a byte missing, and with `deprecated` put in, at every offset. None
  panicked.
- A folder with copies, links, and pages that were cut short or edited, eight runs into one folder at
  once, a description from a pipe, and a page as the description.
- Large inputs. 1,000 records of 30 fields, each with a patch, take 10 s and 450 MB. A variant of
  10,000 alternatives and a loop of 20,000 types take under a second. Lists that nest 3,960 deep
  take 100 s, but 100 deep take 0.04 s, so no real service would notice.

### For the owner to decide

The worst is first. The first three are the open questions in NOTES.md.

1. **The first patch that a reader sees can be nothing but a deprecated field.** This happens when
   a plain field has been replaced by a record or a list, and no other plain field may be patched.

       type User = { emails: list(1..) of email, deprecated email?: email }
       operation change PATCH "/me" { request: patch of User, response 204 }

   The "Smallest example" sends `{"email": "ada@example.com"}`, and the author isn't warned. The
   ticket says that patches leave deprecated fields out, and `{"emails": ["ada@example.com"]}` would
   be valid. But it also says that what's proved stays proved, which includes that no patch is smaller.
   Which should give way?

2. **A deprecated field with no `?` is in every example of its record.**
   `type User = { name: text, deprecated nick: text }` shows
   `{"name": "example name", "nick": "example nick"}`. That's the only valid answer, but an author who
   just adds the word to an old field isn't told that readers will still copy it. Should that be a
   mistake, or a warning?

3. **If all that a patch may set is deprecated, its examples set a deprecated field,** which then
   counts toward the limits. So this is refused, with "an example for change is too large":

       type Report = { server id: uuid, deprecated rows?: list(100000..) of int }
       operation change PATCH "/r" { request: patch of Report, response 204 }

4. **`deprecated` on a line of its own, above an alternative, is published as an alternative.**

       variant Pay {
         card
         deprecated
         cheque
       }

   This succeeds, and offers `"deprecated"` as a value to send. In a record, the same layout
   deprecates the next field. The ticket calls `deprecated` before an alternative a mistake, but also
   keeps the pages of every description that was accepted, as this one was. Should it get a warning?

5. **"Used by" lists a deprecated field without saying so.** With
   `type User = { deprecated home?: Address }`, Address's page has the row "User, field home". The
   ticket asks that every table that lists the field says that it's deprecated. Is this table one?

6. **A run drops hand edits, and another description's pages, without a word.** A paragraph added to
   type-Book.html is gone after the next run. A second description with the same `--out` removes all
   of the first one's pages, as does an empty file, and the run only says how many it wrote. Should
   it say what it removed?

7. **There's no limit on all the examples together.** `type Rows = list(99999..) of int` and 400
   other names for it, 7 KB in all, take 10 s and 200 MB just to check, and that grows with each name.
   This matters if descriptions come from strangers.

## 2027-01-07, at a1e322b

This looked where the review above didn't. It found one small bug, in which the example is still valid.

### What I tried

- What a fuller example fills in, by hand against NOTES.md, with types named and written in place.
- A mark after its field, `///` lines, CR line ends, `#` in quotes, and the wording of loop reports.
- About 50 borderline dates, timestamps, UUIDs and addresses as samples.
- Every character that a quoted text allows, as a field's name and its sample, on the page and through
  bash and dash. That, 5,000 random doubles and a record 1,200 deep all read back as the same JSON.
- Each way to spell `--out`, a linked folder, names that aren't UTF-8, and a pipe or a dangling link
  in the folder. 75 runs that were sent SIGINT, SIGTERM or SIGKILL left no damaged page or stray file.
- Large services. 10,000 operations take 18 s, a recursive variant of 300 alternatives in 50
  operations 11 s, and an enumeration of 8,000 that 300 records use 9 s. None took over 120 MB.

### Bugs

1. **A fuller example doesn't fill in a named list that's inside its second named record.**

       type Order = { customer?: Customer }
       type Customer = { tags: Tags }
       type Tags = list of text

   Order's fuller example should have an item in `tags`. NOTES.md says that it "fills in five levels
   of JSON and two nested named records or variants", and "each named type once". This is Tags's first
   use, it's at the third level, and it's no record or variant. With `tags: list of text` written in
   place, the page does show `{"customer": {"tags": ["example tags"]}}`.

   The program shows `{"customer": {"tags": []}}`. Likewise, with
   `type Tags = list(1..) of { name: text, color?: text }` it leaves out `color`, which it shows if
   that list is written in place.

### For the owner to decide

The worst is first. Each follows from README.md or NOTES.md, but could hurt a user.

1. **A mark at the end of a field's line goes to the next field, with no warning.**

       type User = {
         id: uuid server
         name: text
       }

   A request for this is `{"id": "3f2b8c1e-…"}`, with the server's field and without `name`. In the same
   way, `password: text client` leaves the password in responses, and `nick?: text deprecated` keeps
   nick in the examples and drops the optional field below it. A `///` in that place is refused, because
   it would describe the next field. Should a mark or `deprecated` be refused there too?

2. **A hand-written page that began as a copy is deleted.** I saved the bookshop's type-Book.html as
   type-Webhook.html, with each "Book" changed to "Webhook". The next run removed it without a word,
   taking it for the page of a type that's gone. Its opening comment does warn of that, but rule 7 says
   that a file which the command didn't write is never removed. Should an edited page be kept?

3. **Even the smallest request can have headers that a server is likely to refuse.**
   `operation a GET "/" { header Accept?: text, header Host?: text }` has just one command, which sends
   `Accept: example Accept` and `Host: example Host`. Those are valid as `text`, but are no media type
   and no host. What curl sends by itself would be valid too. Should these be left out if they're plain `text`?

4. **If lines end in a lone CR, a comment hides all that follows it.** `# Bookshop`, CR, `type A = int`,
   CR succeeds as an empty description, so the run removes every page but the index. Without the
   comment, such a file is read in full. Should a lone CR be a mistake?

5. **A valid timestamp for "never" is refused west of Greenwich.**
   `type A = timestamp e.g. "9999-12-31T23:59:59-05:00"` gets "this sample isn't a value of its type",
   though RFC 3339 allows it. README.md leaves the definition to Stet's library, which ends with the year 9999.

6. **A command with a very long query can't be run,** though it's within the limits. With
   `query id: list(4000..) of uuid`, the shell says "Argument list too long". A real service is unlikely
   to require so many.
