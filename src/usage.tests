import ./parser

test "every place that can name a type is found" {
  usage = Usage(parser.parse(`
    type T = int
    type Alias = T
    type Many = list of T
    type Record = { a: T, server b?: list of { c: T } }
    variant V by kind { v: { d: T }, w }
    operation op POST "/{p}" {
      path p: T, query q?: list of T, header h: T
      request: { e: T }, response 200: T
    }
    `))
  expect usage.of("T") == [
    Use { user: :operation("op"), place: "path p" },
    Use { user: :operation("op"), place: "query q, list items" },
    Use { user: :operation("op"), place: "header h" },
    Use { user: :operation("op"), place: "request, field e" },
    Use { user: :operation("op"), place: "response 200" },
    Use { user: :data_type("Alias"), place: "another name for it" },
    Use { user: :data_type("Many"), place: "list items" },
    Use { user: :data_type("Record"), place: "field a" },
    Use { user: :data_type("Record"), place: "field b[].c" },
    Use { user: :data_type("V"), place: "alternative v, field d" },
  ]
  expect usage.of("Record") == []
}

test "a type is found behind nullable" {
  usage = Usage(parser.parse(`
    type T = int
    type Maybe = nullable T
    type Record = nullable { a: list of nullable T }
    operation op GET "/" { response 200: nullable T }
    `))
  expect usage.of("T").map(use => use.place) == ["response 200", "it or null", "field a[]"]
}
