// The name by which people refer to a district, a teacher, a position or a credential, such as an
// employee number. It can go in a URL as it is.
pub type Code = Text where is_code(it), "must be 1 to 64 letters, digits, hyphens or underscores"

fn is_code(text: Str) -> Bool {
  1 <= text.size <= 64 and text.bytes.all(c => c.is_letter() or c.is_digit() or c is '-' | '_')
}

pub type Name = Text where is_name(it), "must be 1 to 200 characters, and not blank"

fn is_name(text: Str) -> Bool { not text.is_blank() and text.char_count() <= 200 }
