const label_bytes = ascii_set_where(c => c is 'a'..='z' | 'A'..='Z' | '0'..='9' | '-' | '_')

// What the court writes on an item, a room or a seal, such as "CR-2027-14-A".
pub type Label = Text where is_label(it), "must be 1 to 64 letters, digits, hyphens or underscores"

fn is_label(text: Str) -> Bool {
  1 <= text.size <= 64 and text.bytes.all(c => label_bytes.has(c))
}

expect is_label("CR-2027_a") and is_label("a".repeat(64))
expect not is_label(each("", "a b", "a/b", "..", "é"))
expect not is_label("a".repeat(65))
