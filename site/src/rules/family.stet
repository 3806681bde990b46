// Everyone who has ever been in the family, and how bones pass between them.
import json { Json }
import ./bones { Bone, Bones }
import ./person { Arrival, Birth, Id, Person, Profile, can_have_baby }

pub type Family { pub readonly people: List<Person> }
  claim every id, member in @people { member.id == id }
  // Whoever is born into the family has each bone of a birth parent, who was in it before them.
  claim every id, member in @people {
    if member.origin is :born(birth) {
      birth.mother < id
        and birth.father < id
        and every bone in Bone.all { member.bones.shares(@people[birth.giver(bone)].bones, bone) }
    }
  }
  // Their birth parents are two people, a woman and a man, who are each other's partners.
  claim every member in @people {
    if member.origin is :born(birth) {
      birth.mother != birth.father and can_have_baby(@people[birth.mother], @people[birth.father])
    }
  }

pub Family is Json

pub fn Family.new() -> Family { Family { people: [] } }

// The family as it was when it had only this many people.
pub fn Family.first(self, count: Size) -> Family {
  require count <= @people.size
  claim result.people == @people[..count]

  Family { people: @people[..count] }
}

pub fn Family.age(self, id: Id, year: Int) -> Int { year - @people[id].profile.born }

pub fn Family.welcome(edit self, profile: Profile, features: Bones, arrival: Arrival) -> Id {
  claim result == old @people.size
  claim @people
    == old @people + [Person { id: result, profile, bones: features, origin: :arrived(arrival) }]

  id = @people.size
  @people.push(Person { id, profile, bones: features, origin: :arrived(arrival) })
  id
}

pub fn Family.add_baby(edit self, profile: Profile, birth: Birth) -> Id {
  require birth.mother < @people.size and birth.father < @people.size
  require can_have_baby(@people[birth.mother], @people[birth.father])
  claim result == old @people.size and @people.size == result + 1
  claim @people[..result] == old @people and @people[result].origin == :born(birth)
  claim @people[result].profile == profile

  id = @people.size
  inherited = Bones {
    nose: @people[birth.giver(:nose)].bones.nose,
    jaw: @people[birth.giver(:jaw)].bones.jaw,
    brows: @people[birth.giver(:brows)].bones.brows,
  }

  @people.push(Person { id, profile, bones: inherited, origin: :born(birth) })
  id
}

// Follows a bone back from `start` to the first person in the family who had it.
pub fn Family.bone_trail(self, start: Id, bone: Bone) -> List<Id> {
  require start < @people.size
  claim result.size > 0 and result[0] == start
  claim every id in result {
    id < @people.size and @people[id].bones.shares(@people[start].bones, bone)
  }

  claim every i in 1..result.size { @people[result[i - 1]].has_birth_parent(result[i]) }
  claim every i in 1..result.size {
    @people[result[i - 1]].origin is :born(birth) and result[i] == birth.giver(bone)
  }

  claim @people[result[result.size - 1]].origin is :arrived(_)

  // An adopted child is never told that a bone came from anyone in the family.
  claim if @people[start].is_adopted() { result.size == 1 }
  claim terminates

  var trail: List<Id> = [start], id = start
  while @people[id].origin is :born(birth) {
    invariant trail.size > 0 and trail[trail.size - 1] == id

    id = birth.giver(bone)
    trail.push(id)
  }

  trail
}
