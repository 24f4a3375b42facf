# Reviews

## 2027-01-07, at 90a00fc

No bug was found. The cases under "For the owner to decide" are all as README.md or NOTES.md says,
but could hurt a user.

### What I tried

- 3,000 random descriptions with marks, `deprecated`, null, recursion and patches, against a checker
  of my own: validity on each side, the smallest size, which types are endless, the fuller patch's
  fields, and that deleting the optional deprecated fields changes no type's examples.
- `deprecated` in each place and as each kind of name, CRLF, odd numbers, ranges and formats, and
  parameters that need quoting.
- The bookshop cut short, with a byte missing, and with `deprecated` put in, at every offset. None
  panicked.
- A folder with copies, links, and pages that were cut short or edited, eight runs into one folder at
  once, a description from a pipe, and a page as the description.
- Large inputs. 1,000 records of 30 fields, each with a patch, take 10 s and 450 MB. A variant of
  10,000 alternatives and a loop of 20,000 types take under a second. Lists that nest 3,960 deep
  take 100 s, but 100 deep take 0.04 s, so no real service would notice.

### For the owner to decide

The worst is first. The first three are the open questions in NOTES.md.

1. **The first patch that a reader sees can be nothing but a deprecated field.** This happens when
   a plain field has been replaced by a record or a list, and no other plain field may be patched.

       type User = { emails: list(1..) of email, deprecated email?: email }
       operation change PATCH "/me" { request: patch of User, response 204 }

   The "Smallest example" sends `{"email": "ada@example.com"}`, and the author isn't warned. The
   ticket says that patches leave deprecated fields out, and `{"emails": ["ada@example.com"]}` would
   be valid. But it also says that what's proved stays proved, which includes that no patch is smaller.
   Which should give way?

2. **A deprecated field with no `?` is in every example of its record.**
   `type User = { name: text, deprecated nick: text }` shows
   `{"name": "example name", "nick": "example nick"}`. That's the only valid answer, but an author who
   just adds the word to an old field isn't told that readers will still copy it. Should that be a
   mistake, or a warning?

3. **If all that a patch may set is deprecated, its examples set a deprecated field,** which then
   counts toward the limits. So this is refused, with "an example for change is too large":

       type Report = { server id: uuid, deprecated rows?: list(100000..) of int }
       operation change PATCH "/r" { request: patch of Report, response 204 }

4. **`deprecated` on a line of its own, above an alternative, is published as an alternative.**

       variant Pay {
         card
         deprecated
         cheque
       }

   This succeeds, and offers `"deprecated"` as a value to send. In a record, the same layout
   deprecates the next field. The ticket calls `deprecated` before an alternative a mistake, but also
   keeps the pages of every description that was accepted, as this one was. Should it get a warning?

5. **"Used by" lists a deprecated field without saying so.** With
   `type User = { deprecated home?: Address }`, Address's page has the row "User, field home". The
   ticket asks that every table that lists the field says that it's deprecated. Is this table one?

6. **A run drops hand edits, and another description's pages, without a word.** A paragraph added to
   type-Book.html is gone after the next run. A second description with the same `--out` removes all
   of the first one's pages, as does an empty file, and the run only says how many it wrote. Should
   it say what it removed?

7. **There's no limit on all the examples together.** `type Rows = list(99999..) of int` and 400
   other names for it, 7 KB in all, take 10 s and 200 MB just to check, and that grows with each name.
   This matters if descriptions come from strangers.
