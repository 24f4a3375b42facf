// Returns those of the words in `texts` that have the format, or that lack it.
fn accepted(format: Format, texts: Str) -> List<Str> {
  texts.words().filter(text => format.has(text))
}

fn refused(format: Format, texts: Str) -> List<Str> {
  texts.words().filter(text => not format.has(text))
}

test "e-mail addresses" {
  expect refused(:email, `a@b o'neil+tag@mail-1.example a.{b}/c@EXAMPLE.com`) == []
  expect accepted(:email, `<>@,, <a>@b a,b@c é@b @b .a@b a.@b a..b@c a@b@c`) == []
  expect accepted(:email, `a@ a@b,c a@.b a@b. a@b..c a@-b a@b-.c a@b_c a@é`) == []
  expect not Format.email.has("a b@c")
}

test "an e-mail address has RFC 5321's limits on length" {
  extra = each(0, 1)
  expect Format.email.has("a".repeat(64 + extra) + "@b") == (extra == 0)
  expect Format.email.has("a@" + "b".repeat(63 + extra)) == (extra == 0)
  expect Format.email.has("a".repeat(1 + extra) + "@" + "b.".repeat(125) + "cc") == (extra == 0)
}

test "web addresses" {
  expect refused(:url, `http://a http://127.0.0.1/ http://[::1]:80`) == []
  expect Format.url.has("https://ann:pw@my_host.example:8080/a%20b;c/?d=/?&e#f?")
  expect not Format.url.has("http://a/b c")
  expect accepted(:url, `
    https://: http://?<> http:// http:///a http://,, http://a..b http://é ftp://a //a
    http://a:x http://a:65536 http://1.2.3.256 http://[a http://[a]
    http://a/<b> http://a/{b} http://a/[b] http://a?b|c http://a/é http://a/%2 http://a?%zz
    http://a#b#c http://a@b@c http://{a}@b http://[a]@b
    `)
    == []
}

test "timestamps" {
  day = "2024-02-29"
  expect Format.timestamp.has(day + each("T09:30:00Z", "t09:30:00.25z", "T23:59:59-02:30"))
  expect not Format.timestamp.has(day + each("", " 09:30:00Z", "T09:30Z", "T09:30:00.Z"))
  expect not Format.timestamp.has(day + each("T24:00:00Z", "T09:30:60Z"))
  expect not Format.timestamp.has(day + "T09:30:00" + each("", "+02", "+0200", "+24:00"))
}

test "dates and UUIDs" {
  expect accepted(:date, "2023-02-29 2024-5-17 20240517 2024-05-17Z") == []
  expect Format.uuid.has("3F2B8C1E-7A4D-4E9B-9C56-0D1E2F3A4B5C")
  expect not Format.uuid.has("3f2b8c1e7a4d4e9b9c560d1e2f3a4b5c")
  expect not Format.uuid.has("3f2b8c1e-7a4d-4e9b-9c56-0d1e2f3a4b5g")
}
