// The names of agreements and factories, which the vendor chooses, and those of chips and units.

const name_characters = ascii_set("abcdefghijklmnopqrstuvwxyz0123456789-")

pub type Name = Text
  where 1 <= it.size <= 64 and it.bytes.all(byte => name_characters.has(byte)),
    "must be 1 to 64 lower-case letters, digits and hyphens"

// A chip's identifier or a unit's serial number, as a station or a caller spells it.
pub type Marking = Text
  where is_marking(it),
    "must be 1 to 64 ASCII characters with no spaces, and have a letter or a digit",
    not has_dot_segment(it), "can't have . or .. as a part between slashes or semicolons"

fn is_marking(text: Str) -> Bool {
  text.size <= 64
    and text.bytes.all(byte => byte is '!'..='~')
    and text.bytes.any(byte => byte.is_letter() or byte.is_digit())
}

const separators = ascii_set(`/\;`)

// The server refuses an address that has one, so no auditor could ask for such a history.
fn has_dot_segment(text: Str) -> Bool {
  text.split_in(separators).any(part => part == "." or part == "..")
}

// Stations disagree about the case of hexadecimal, and that mustn't make one chip into two.
pub fn usual_spelling(marking: Str) -> Text { marking.upper_ascii() }
