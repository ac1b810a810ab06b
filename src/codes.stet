// The names by which things are matched. Each has one spelling, and any other is refused, since a
// code that silently matched nothing would get the wrong tax.

const in_district_code = ascii_set_where(c => c is 'A'..='Z' | '0'..='9' | '-')
const in_postal_code = ascii_set_where(c => c is 'A'..='Z' | '0'..='9')
const in_category = ascii_set_where(c => c is 'a'..='z' | '0'..='9' | '-')
const in_reference = ascii_set_where(c => c is 'A'..='Z' | 'a'..='z' | '0'..='9' | '-' | '_')

fn is_code(text: Str, allowed: AsciiSet) -> Bool {
  1 <= text.size <= 64 and text.bytes.all(byte => allowed.has(byte))
}

pub type DistrictCode = Text
  where is_code(it, in_district_code), "must be 1 to 64 capital letters, digits or hyphens"

// It has no hyphen, so that 10001-1234 is refused, and isn't taken for an area with no tax.
pub type PostalCode = Text
  where is_code(it, in_postal_code), "must be 1 to 64 capital letters or digits"

// A kind of product, such as "groceries".
pub type Category = Text
  where is_code(it, in_category), "must be 1 to 64 small letters, digits or hyphens"

// The client's own name for an order or a return.
pub type Reference = Text
  where is_code(it, in_reference), "must be 1 to 64 letters, digits, hyphens or underscores"
