// What it means for one number or text to be valid, written from README.md and the RFCs. Only
// claims use this, and it shares no code with the check that the program runs.
import time
import url
import uuid
import ./formats { Format }
import ./scalars { Kind }
import ./values { Atom }

pub spec fn is_value_of(kind: Kind, atom: Atom) -> Bool {
  match kind {
    :boolean => atom is :boolean(_)
    :integer(range) => atom is :integer(number)
      and not (range.low is some(low) and number < low)
      and not (range.high is some(high) and number > high)
    :number(range) => atom is :number(number)
      and number.is_finite()
      and not (range.low is some(low) and number < low)
      and not (range.high is some(high) and number > high)
    :text(length) => atom is :text(text)
      and utf8_chars(text).size >= length.low
      and not (length.high is some(high) and utf8_chars(text).size > high)
    :formatted(format) => atom is :text(text) and has_format(format, text)
    :exactly(wanted) => atom is :text(text) and text == wanted
  }
}

pub spec fn has_format(format: Format, text: [u8]) -> Bool {
  match format {
    :date => time.parsed_date(text) is not none
    :timestamp => is_rfc_3339(text)
    :uuid => uuid.is_uuid_text(text)
    :email => is_mailbox(text)
    :url => is_http_url(text)
  }
}

// The T is required, and an offset is Z or has the form +hh:mm (RFC 3339, section 5.6).
pub spec fn is_rfc_3339(text: [u8]) -> Bool {
  time.is_valid_timestamp(text)
    and text.size > 10
    and text[10] is 'T' | 't'
    and (text[text.size - 1] is 'Z' | 'z' or text[text.size - 6] is '+' | '-')
}

// Dot-string "@" Domain (RFC 5321, sections 4.1.2 and 4.5.3.1).
pub spec fn is_mailbox(text: [u8]) -> Bool {
  (user, some(domain)) = text.cut('@') else return false
  text.size <= 254
    and user.size <= 64
    and (every word in user.parts('.') { is_mailbox_word(word) })
    and every label in domain.parts('.') { is_sub_domain(label) }
}

// Printable ASCII, apart from RFC 5322's special characters.
pub spec fn is_mailbox_word(word: [u8]) -> Bool {
  word.size > 0 and every c in word {
    '!' <= c <= '~'
      and c is not '(' | ')' | '<' | '>' | '[' | ']' | ':' | ';' | '@' | '\\' | ',' | '.' | '"'
  }
}

pub spec fn is_sub_domain(label: [u8]) -> Bool {
  0 < label.size < 64
    and every at, c in label { is_alphanumeric(c) or (c == '-' and 0 < at < label.size - 1) }
}

// An RFC 3986 URI whose scheme is http or https, and whose host is a name or an IP address.
pub spec fn is_http_url(text: [u8]) -> Bool {
  (text.starts_with("http://") or text.starts_with("https://"))
    and url.is_reference(text)
    and text.url_host() is some(host)
    and (host.starts_with("[") or every label in host.parts('.') { is_host_label(label) })
    and is_url_component(text.url_path())
    and is_url_component(text.url_query() else [])
    and is_url_component(text.url_fragment() else [])
}

pub spec fn is_host_label(label: [u8]) -> Bool {
  label.size > 0 and every c in label { is_alphanumeric(c) or c == '-' or c == '_' }
}

// Each % begins an escape, and no character is left that needs one.
pub spec fn is_url_component(part: [u8]) -> Bool {
  part.percent_decoded(false) is not none and every c in part {
    '!' <= c <= '~'
      and c is not '"' | '#' | '<' | '>' | '[' | '\\' | ']' | '^' | '`' | '{' | '|' | '}'
  }
}

pub spec fn is_alphanumeric(c: u8) -> Bool { c is 'a'..='z' | 'A'..='Z' | '0'..='9' }

// What a reader must never be handed: an address that ends early wherever it's pasted.
pub proof fn an_address_is_one_word(format: Format, text: Str) {
  require format is :email | :url
  claim if format.has(text) { is_one_word(text) }

  if format == :email and is_mailbox(text) and text.bytes.cut('@') is (user, some(domain)) {
    dotted_words_are_one(user)
    dotted_words_are_one(domain)
  }
}

pub spec fn is_one_word(text: [u8]) -> Bool {
  every c in text { '!' <= c <= '~' and c is not '<' | '>' | '"' }
}

proof fn dotted_words_are_one(text: [u8]) {
  require every part in text.parts('.') { is_one_word(part) }
  claim is_one_word(text)
  decreases text.size

  if text.cut('.') is (first, some(rest)) { dotted_words_are_one(rest) }
}
