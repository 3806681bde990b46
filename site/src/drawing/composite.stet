// The family face: a portrait of nobody, made from every portrait in the album.
import ../rules/album { Album }
import ../rules/bones { Bones, Brows, Jaw, Nose }
import ../rules/habits { Expression, Lines }
import ../rules/page { Portrait }
import ../rules/person { Hair, Person, Profile, Sex }
import ./sitter { Sitter }

const age = 55

pub fn family_face(book: Album) -> Sitter {
  portraits = book.pages.flat_map(it => it.portraits())
  people = portraits.map(it => book.person(it.person))

  // Its years are divided among the expressions as the portraits are.
  var lines = Lines()
  for worn in Expression.all {
    lines =
      lines.deepened(worn, age * portraits.count(it => it.expression == worn) / portraits.size)
  }

  features = Bones {
    nose: commonest(Nose.all, people.map(it => it.bones.nose)),
    jaw: commonest(Jaw.all, people.map(it => it.bones.jaw)),
    brows: commonest(Brows.all, people.map(it => it.bones.brows)),
  }

  profile =
    average_profile(people.map(it => it.profile), book.pages[book.pages.size - 1].year - age)
  expression = commonest(Expression.all, portraits.map(it => it.expression))
  Sitter {
    id: 0,
    person: Person { id: 0, profile, bones: features, origin: :arrived(:adopted_by([])) },
    portrait: Portrait { person: 0, age, home: :house, expression, lines },
    pursuit: none,
  }
}

fn average_profile(profiles: [Profile], born: Int) -> Profile {
  Profile {
    name: "Nobody",
    sex: commonest(Sex.all, profiles.map(it => it.sex)),
    born,
    lifespan: age,
    skin: profiles.sum(it => it.skin) / profiles.size,
    hair: commonest(Hair.all, profiles.map(it => it.hair)),
    taste: profiles[0].taste,
  }
}

fn commonest<T: Equal + Copy>(kinds: [T], seen: [T]) -> T {
  kinds.max_by(kind => seen.count(it => it == kind)) else panic("there's always a kind")
}
