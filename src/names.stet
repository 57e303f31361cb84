// The names that the vendor gives to agreements and factories. They appear in paths.

const name_characters = ascii_set("abcdefghijklmnopqrstuvwxyz0123456789-")

pub type Name = Text
  where 1 <= it.size <= 64 and it.bytes.all(byte => name_characters.has(byte)),
    "must be 1 to 64 lower-case letters, digits and hyphens"
