import json
import ./samples { man, profile, sharp, soft }

// Ada and Ben have Cora, who has Eve with Dan and adopts Fay.
fn three_generations() -> Family {
  var family = Family()
  ada = family.welcome(profile("Ada", 1860), sharp, :founder)
  ben = family.welcome(man("Ben", 1860), soft, :partner_of(ada))
  first = Birth { mother: ada, father: ben, nose: :mother, jaw: :father, brows: :mother }
  cora = family.add_baby(profile("Cora", 1885), first)
  dan = family.welcome(man("Dan", 1885), soft, :partner_of(cora))
  second = Birth { mother: cora, father: dan, nose: :mother, jaw: :mother, brows: :father }
  _ = family.add_baby(profile("Eve", 1910), second)
  _ = family.welcome(profile("Fay", 1912), sharp, :adopted_by([cora, dan]))
  family
}

fn member_called(name: Str) -> Person {
  three_generations().people.first_where(it => it.profile.name == name) else panic("they're in it")
}

fn names_on_trail(start: Str, bone: Bone) -> Text {
  family = three_generations()
  family.bone_trail(member_called(start).id, bone)
    .map(id => family.people[id].profile.name)
    .join(" ")
}

test "a baby has each bone from the side that gave it" {
  expect member_called("Cora").bones == Bones { nose: :hawk, jaw: :round, brows: :winged }
  expect member_called("Eve").bones == Bones { nose: :hawk, jaw: :round, brows: :arched }
}

test "a bone is followed through the parent who gave it, even if the other has one like it" {
  expect names_on_trail("Eve", :nose) == "Eve Cora Ada"
  expect names_on_trail("Eve", :jaw) == "Eve Cora Ben"
  expect names_on_trail("Eve", :brows) == "Eve Dan"
}

test "an adopted child's nose isn't traced to a mother who happens to have the same one" {
  expect names_on_trail("Fay", :nose) == "Fay"
}

test "a saved family is refused unless each baby's birth parents are a couple" {
  saved = json.encode(three_generations())
  expect json.try_decode<Family>(saved) == three_generations()

  // Each of these would give Eve the bones that she has.
  eve = `"mother":2,"father":3,"nose":"mother","jaw":"mother","brows":"father"`
  for parents in [
    `"mother":2,"father":1,"nose":"mother","jaw":"mother","brows":"father"`,
    `"mother":3,"father":2,"nose":"father","jaw":"father","brows":"mother"`,
  ] {
    expect json.try_decode<Family>(saved.replace(eve, parents)) is none
  }
}
