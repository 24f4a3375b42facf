test "a label is JSON by its media type alone, in any case" {
  rest = each("", ";", "; charset=utf-8", "  ;a=b;c", ";a=b+json")
  expect is_json_label("{each("application/json", "Application/JSON", "image/a+Json")}{rest}")
  expect not is_json_label(
    "{each("", "json", "text/json", "application/jsonl", "a/b+json-seq", "xapplication/json")}{rest}"
  )
}
