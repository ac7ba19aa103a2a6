// The names that staff give to buildings, printers and cartridge models.

// These appear in paths, so they're kept to characters that need no escaping.
pub type Id = Text where is_id(it), "must be 1 to 64 letters, digits, dashes or underscores"

fn is_id(text: Str) -> Bool {
  1 <= text.size <= 64
    and text.bytes.all(b => b.is_letter() or b.is_digit() or b == '-' or b == '_')
}

expect is_id("TN-2420_xl")
expect not is_id(each("", "..", "a/b", "a b", "é"))
expect is_id("a".repeat(64)) and not is_id("a".repeat(65))
