// Which addresses a letter mustn't link to. Escaping keeps an address inside its href, but a
// browser still runs some as code, or reads them as a page of their own.

pub spec fn is_allowed(address: [u8]) -> Bool {
  goes_on_from(address, "https://")
    or goes_on_from(address, "http://")
    or goes_on_from(address, "mailto:")
    or goes_on_from(address, "tel:")
}

spec fn goes_on_from(address: [u8], lower: [u8]) -> Bool {
  begins(address, lower) and address.size > lower.size
}

pub spec fn is_script(address: [u8]) -> Bool { has_script_scheme(visible_in(address)) }

spec fn visible_in(address: [u8]) -> [u8] { address.filter(byte => '!' <= byte <= '~') }

spec fn has_script_scheme(address: [u8]) -> Bool {
  begins(address, "javascript:") or begins(address, "vbscript:") or begins(address, "data:")
}

// True if the address begins with these letters, in either case.
spec fn begins(address: [u8], lower: [u8]) -> Bool {
  address.size >= lower.size
    and every at in 0..lower.size { address[at].lower_ascii() == lower[at] }
}

// A browser skips some spaces and controls in a scheme, and a mail program may skip more. So only
// ASCII's visible characters count.
pub fn runs_as_script(address: Str) -> Bool {
  claim result == is_script(address)

  visible = address.bytes.filter(byte => '!' <= byte <= '~')
  start = visible.first_items("javascript:".size).lower_ascii()
  start.starts_with("javascript:") or start.starts_with("vbscript:") or start.starts_with("data:")
}

// **No script gets by.** The URL standard drops the spaces and controls before an address, and any
// tab or line break in it, and then reads its scheme.
pub proof fn what_a_browser_runs_is_a_script(lead: [u8], address: [u8]) {
  require every byte in lead { byte <= ' ' }
  require has_script_scheme(without_breaks(address))
  claim is_script(lead + address)

  cleaned = without_breaks(address)
  prove visible_in(lead) == []
  breaks_are_not_visible(address)

  // The prover needs only the longest, but the reason is the same for each.
  scheme_stays(cleaned, "javascript:")
  scheme_stays(cleaned, "vbscript:")
  scheme_stays(cleaned, "data:")
}

spec fn without_breaks(address: [u8]) -> [u8] {
  address.filter(byte => byte is not '\t' | '\n' | '\r')
}

proof fn breaks_are_not_visible(address: [u8]) {
  claim visible_in(without_breaks(address)) == visible_in(address)

  if address.size > 0 { breaks_are_not_visible(address[..address.size - 1]) }
}

proof fn scheme_stays(address: [u8], scheme: [u8]) {
  require every byte in scheme { '!' <= byte <= '~' }
  claim if begins(address, scheme) { begins(visible_in(address), scheme) }

  if begins(address, scheme) {
    start = address[..scheme.size]
    prove visible_in(start) == start
  }
}

// **No link to pay is lost,** whatever follows its scheme.
pub proof fn a_link_to_pay_is_no_script(address: [u8]) {
  require begins(address, "https:") or begins(address, "http:") or begins(address, "mailto:")
  claim not is_script(address)
}
