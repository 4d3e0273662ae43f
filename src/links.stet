// Which addresses a letter mustn't link to. Escaping keeps an address inside its href, but a
// browser still runs some as code, or reads them as a page of their own.

// A browser skips some spaces and controls in a scheme, and a mail program may skip more. So only
// ASCII's visible characters count.
pub fn runs_as_script(address: Str) -> Bool {
  visible = address.bytes.filter(byte => '!' <= byte <= '~')
  start = visible.first_items("javascript:".size).lower_ascii()
  start.starts_with("javascript:") or start.starts_with("vbscript:") or start.starts_with("data:")
}
