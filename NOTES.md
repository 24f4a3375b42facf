# Notes

## Open questions
- SPEC.md gives no format for a description. The program reads a small language of its own, which
  README.md describes, and writes HTML pages with JSON examples. Should it read OpenAPI too?

## Rules that must always hold
1. An example that I copy is valid for its type.
2. A request that I copy has no field that only the server sets, however deep.
3. Every alternative of a variant has an example.
4. No valid value is smaller than the smallest example.
5. A type is reported as having no finite value exactly when it has none, and I'm shown the loop.
6. Every link leads to a page, and a type's page lists every place that names the type.
7. A file that the command didn't write is never replaced or removed.
