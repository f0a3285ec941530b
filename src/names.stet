// The kinds of text that callers send.

const code_characters = ascii_set("abcdefghijklmnopqrstuvwxyz0123456789-_")

// What a component, a plan or an elevator is known by. It has one spelling, and fits in a path.
pub type Code = Text where is_code(it), "must be 1 to 40 of a-z, 0-9, - and _"

pub type Name = Text where it.size <= 200 and not it.is_blank(), "must have 1 to 200 bytes of text"

pub type Remarks = Text
  where it.size <= 4_000 and not it.is_blank(), "must have 1 to 4,000 bytes of text"

fn is_code(text: Str) -> Bool {
  1 <= text.size <= 40 and text.bytes.all(byte => code_characters.has(byte))
}

expect is_code("door-belt_2")
expect not is_code("") and not is_code("Door") and not is_code("a/b")
