// When two names count as the same, and which of two comes first.
import unicode
import ./unseen { shows_nothing }

// Two names count as the same if this gives the same for both.
pub fn sameness_key(name: Str) -> Text {
  shown = unicode.split_where(name, c => shows_nothing(c)).join("")
  straight = unicode.split_where(shown, c => c is '‘' | '’' | 'ʼ').join("'")
  unicode.name_key(unicode.words(straight).join(" "))
}

pub spec fn is_unlike(name: Str, names: [Text]) -> Bool {
  every it in names { sameness_key(it) != sameness_key(name) }
}

pub fn is_among(name: Str, names: [Text]) -> Bool {
  claim result == not is_unlike(name, names)

  key = sameness_key(name)
  names.any(it => sameness_key(it) == key)
}

// Names are put in order by this, which has to differ from `sameness_key`. That one straightens
// apostrophes, among other things, so it would move "O’Neil" ahead of "Olive" in trees that are
// already in albums. A page's tree never changes.
pub fn sorting_key(name: Str) -> Text { unicode.name_key(name) }
