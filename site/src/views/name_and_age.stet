import ../drawing/sitter { Sitter }

// Such as "Bea, 18". The <bdi> keeps a name that runs from right to left from taking the age with
// it.
pub view NameAndAge(who: Sitter) {
  <bdi>{who.name()}</bdi> ", {who.portrait.age}"
}
