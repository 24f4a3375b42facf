// The formats that a text may be declared to have.
import time
import url
import uuid
import ./scalar_validity { has_format, is_http_url, is_mailbox, is_sub_domain, is_url_component }

pub table Format | title: Str             | sample: Str {
  date           | "date (YYYY-MM-DD)"    | "2024-05-17"
  timestamp      | "timestamp (RFC 3339)" | "2024-05-17T09:30:00Z"
  uuid           | "UUID"                 | "3f2b8c1e-7a4d-4e9b-9c56-0d1e2f3a4b5c"
  email          | "e-mail address"       | "ada@example.com"
  url            | "web address"          | "https://example.com/page"
}

pub fn Format.has(self, text: Str) -> Bool {
  claim result == has_format(self, text)

  match self {
    :date => time.Date.parse(text) is not none
    :timestamp => is_timestamp(text)
    :uuid => uuid.parse(text) is not none
    :email => is_email(text)
    :url => is_web_address(text)
  }
}

// time.parse also accepts a space for the T, and offsets such as +02 and +0200. RFC 3339 doesn't.
fn is_timestamp(text: [u8]) -> Bool {
  time.parse(text) is not none
    and text.get(10) is some('T' | 't')
    and (text.last() is some('Z' | 'z') or text.get(text.size - 6) is some('+' | '-'))
}

const mailbox_bytes =
  ascii_set_where(c => c.is_letter() or c.is_digit() or "!#$%&'*+-/=?^_`\{|}~".has(c))

// RFC 5321's usual form, with no quotes before the @ and no IP address after it.
fn is_email(text: [u8]) -> Bool {
  claim result == is_mailbox(text)

  (user, some(domain)) = text.cut('@') else return false
  text.size <= 254
    and user.size <= 64
    and user.split('.').all(word => not word.is_empty() and word.all(c => mailbox_bytes.has(c)))
    and domain.split('.').all(label => is_domain_label(label))
}

fn is_domain_label(label: [u8]) -> Bool {
  claim result == is_sub_domain(label)

  1 <= label.size <= 63
    and label.all(c => c.is_letter() or c.is_digit() or c == '-')
    and label.first() != '-'
    and label.last() != '-'
}

// What RFC 3986 allows in a path, a query or a fragment.
const address_bytes =
  ascii_set_where(c => c.is_letter() or c.is_digit() or "-._~!$&'()*+,;=:@%/?".has(c))

fn is_web_address(text: Str) -> Bool {
  claim result == is_http_url(text)

  if not text.starts_with("https://") and not text.starts_with("http://") { return false }
  parts = url.parse(text) else return false
  host = parts.raw_host else return false
  (host.starts_with("[") or is_host_name(host))
    and is_percent_encoded(parts.path)
    and is_percent_encoded(parts.query else "")
    and is_percent_encoded(parts.fragment else "")
}

fn is_host_name(host: [u8]) -> Bool {
  host.split('.').all(label => {
    not label.is_empty() and label.all(c => c.is_letter() or c.is_digit() or c is '-' | '_')
  })
}

// url.parse lets through what browsers do, such as braces, which curl would take for a pattern.
fn is_percent_encoded(part: [u8]) -> Bool {
  claim result == is_url_component(part)

  part.all(c => address_bytes.has(c)) and part.percent_decode() is not none
}
