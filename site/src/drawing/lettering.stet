// How large a name can be written in the family tree.
import unicode

// What a column leaves for a name, in hundredths of the font size.
const room = 520

// At this size, two lines hold any twelve letters.
const smallest = 65

// The size at which a name fits its column, as a percentage of the usual one.
pub fn name_size(name: Str) -> Int {
  var width = 0
  for letter in unicode.graphemes(name) { width += likely_width(letter) }
  if width <= room { 100 } else { max(smallest, 100 * room / width) }
}

// The font depends on the device, so these are on the generous side.
fn likely_width(letter: Str) -> Int {
  match unicode.nfd(letter)[0] {
    'f' | 'i' | 'j' | 'l' | 't' | 'I' | ' ' | '-' | '.' => 38
    'm' | 'w' | 'M' | 'W' => 105
    'A'..='Z' => 82
    'a'..='z' | '0'..='9' => 62
    else => 105
  }
}

expect ["Bea", "Cornelius", "Wilhelminett", "WWWWWWWWWWWW"].map(it => name_size(it))
  == [100, 98, 75, 65]
