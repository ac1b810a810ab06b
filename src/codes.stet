// The names by which things are matched. Each has one spelling, and any other is refused, since a
// code that silently matched nothing would get the wrong tax.

const in_district_code = ascii_set_where(c => c is 'A'..='Z' | '0'..='9' | '-')

fn is_code(text: Str, allowed: AsciiSet) -> Bool {
  1 <= text.size <= 64 and text.bytes.all(byte => allowed.has(byte))
}

pub type DistrictCode = Text
  where is_code(it, in_district_code), "must be 1 to 64 capital letters, digits or hyphens"
