// Which addresses a letter may link to. Escaping keeps any address inside its href, but others lead
// nowhere, open another program or are run as code.

pub const rule = "begin with https://, http://, mailto: or tel:, have more after that, "
  + "and have no space, tab or line break inside it"

const beginnings: List<Text> = ["https://", "http://", "mailto:", "tel:"]

// Reading a record turns each tab or line break into a space, so an address with no space in it is
// still as the record gave it.
pub fn may_link_to(address: Str) -> Bool {
  claim result == is_allowed(address)

  begins_well(address) and not has_space(address)
}

fn begins_well(address: Str) -> Bool {
  claim result == has_known_scheme(address)

  beginnings.any(it => address.size > it.size and address.bytes.starts_with_no_case_ascii(it))
}

fn has_space(address: Str) -> Bool {
  claim result == any point in utf8_chars(address) { is_white_space(point) }

  for c in address.chars {
    if c.is_space() { return true }
  }

  false
}

pub spec fn is_allowed(address: [u8]) -> Bool {
  has_known_scheme(address) and every point in utf8_chars(address) { not is_white_space(point) }
}

// Unicode's White_Space, which has the tab and every line break.
spec fn is_white_space(point: Int) -> Bool {
  point is 9..=13 | 0x20 | 0x85 | 0xa0 | 0x1680 | 0x2000..=0x200a | 0x2028 | 0x2029 | 0x202f
    | 0x205f | 0x3000
}

spec fn has_known_scheme(address: [u8]) -> Bool {
  goes_on_from(address, "https://")
    or goes_on_from(address, "http://")
    or goes_on_from(address, "mailto:")
    or goes_on_from(address, "tel:")
}

spec fn goes_on_from(address: [u8], lower: [u8]) -> Bool {
  begins(address, lower) and address.size > lower.size
}

// True if the address begins with these letters, in either case.
spec fn begins(address: [u8], lower: [u8]) -> Bool {
  address.size >= lower.size
    and every at in 0..lower.size { address[at].lower_ascii() == lower[at] }
}

// **No script gets by.** The URL standard drops the spaces and controls before an address, and any
// tab or line break in it, and then reads its scheme.
pub proof fn what_a_browser_runs_is_not_allowed(lead: [u8], address: [u8]) {
  require every byte in lead { byte <= ' ' }
  require has_script_scheme(without_breaks(address))
  claim not is_allowed(lead + address)
}

spec fn has_script_scheme(address: [u8]) -> Bool {
  begins(address, "javascript:") or begins(address, "vbscript:") or begins(address, "data:")
}

spec fn without_breaks(address: [u8]) -> [u8] {
  address.filter(byte => byte is not '\t' | '\n' | '\r')
}
