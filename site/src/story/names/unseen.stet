// The characters that can't be seen in a name, and which of them are dropped when it's typed.
import unicode

// These draw nothing, or an empty space, though Unicode doesn't list them as ignorable.
const blanks = "\u{2800}\u{fff9}\u{fffa}\u{fffb}\u{fffc}\u{13441}\u{13442}\u{16fe4}\u{1d159}"

// A space isn't one of these, since it parts two words.
pub fn shows_nothing(c: Char) -> Bool {
  unicode.is_default_ignorable(c)
    or (unicode.category(c) == :control and not c.is_space())
    or blanks.chars.any(it => it == c)
}

pub fn can_be_seen(name: Str) -> Bool {
  name.chars.any(c => not c.is_space() and not shows_nothing(c))
}

fn sets_direction(c: Char) -> Bool {
  Int(c) is 0x61c | 0x200e | 0x200f | 0x202a..=0x202e | 0x2066..=0x2069
}

// The name that's judged and shown when this is typed.
pub fn tidied(typed: Str) -> Text {
  unicode.trim(unicode.split_where(typed, c => sets_direction(c)).join(""))
}
