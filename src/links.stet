// Which URLs a letter may link to. Escaping keeps any URL inside its href, but others lead
// nowhere, open another program or are run as code.

pub const rule = "begin with https://, http://, mailto: or tel:, have more after that, "
  + "and have no space, tab or line break inside it"

const beginnings: List<Text> = ["https://", "http://", "mailto:", "tel:"]

// Reading a record turns each tab or line break into a space, so a URL with no space in it is
// still as the record gave it.
pub fn may_link_to(url: Str) -> Bool {
  claim result == is_allowed(url)

  begins_well(url) and not has_space(url)
}

fn begins_well(url: Str) -> Bool {
  claim result == has_known_scheme(url)

  beginnings.any(it => url.size > it.size and url.bytes.starts_with_no_case_ascii(it))
}

fn has_space(url: Str) -> Bool {
  claim result == any point in utf8_chars(url) { is_white_space(point) }

  for c in url.chars {
    if c.is_space() { return true }
  }

  false
}

pub spec fn is_allowed(url: [u8]) -> Bool {
  has_known_scheme(url) and every point in utf8_chars(url) { not is_white_space(point) }
}

// Unicode's White_Space, which has the tab and every line break.
spec fn is_white_space(point: Int) -> Bool {
  point is 9..=13 | 0x20 | 0x85 | 0xa0 | 0x1680 | 0x2000..=0x200a | 0x2028 | 0x2029 | 0x202f
    | 0x205f | 0x3000
}

spec fn has_known_scheme(url: [u8]) -> Bool {
  goes_on_from(url, "https://")
    or goes_on_from(url, "http://")
    or goes_on_from(url, "mailto:")
    or goes_on_from(url, "tel:")
}

spec fn goes_on_from(url: [u8], lower: [u8]) -> Bool {
  begins(url, lower) and url.size > lower.size
}

// True if the URL begins with these letters, in either case.
spec fn begins(url: [u8], lower: [u8]) -> Bool {
  url.size >= lower.size and every at in 0..lower.size { url[at].lower_ascii() == lower[at] }
}

// **No script gets by.** The URL standard drops the spaces and controls before a URL, and any
// tab or line break in it, and then reads its scheme.
pub proof fn what_a_browser_runs_is_not_allowed(lead: [u8], url: [u8]) {
  require every byte in lead { byte <= ' ' }
  require has_script_scheme(without_breaks(url))
  claim not is_allowed(lead + url)
}

spec fn has_script_scheme(url: [u8]) -> Bool {
  begins(url, "javascript:") or begins(url, "vbscript:") or begins(url, "data:")
}

spec fn without_breaks(url: [u8]) -> [u8] { url.filter(byte => byte is not '\t' | '\n' | '\r') }
