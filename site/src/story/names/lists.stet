// The names that invented people and their families are given.
import ../../rules/person { Sex }
import ./comparing { is_unlike, sameness_key }

// Each list runs from the names of the 1850s to those of the 2020s.
const womens_names = """
  Ilse Augusta Hedwig Ottilie Agnes Bertha Cordelia Maud Philippa Adela Clara Edith Flora Greta
  Hattie Ida Lotte Mabel Nell Olive Pearl Rosa Mina Thea Vera Winnie Alma Bea Cecily Dora Esther
  Frieda Gloria Hazel Irene Joan Lena Marta Nora Paula Rita Sylvia Tess Ursula Wanda Yvonne Anita
  Carmen Dana Elena Farah Gail Heidi Imogen Jill Kiran Leila Mei Nadia Priya Robyn Sasha Tamsin
  Uma Willa Yara Zoe Amara Bryn Cleo Esme Freya Isla Juno Luna Maya Noor Wren
  """

const mens_names = """
  Anton Ambrose Cornelius Ezra Gustav Horace Ignatz Leopold Silas Albert Bruno Conrad Emil Felix
  Hugo Isaac Julius Klaus Lionel Moritz Otto Percy Rufus Stefan Victor Walter Arthur Basil Cyril
  Desmond Ernest Frank Gordon Harold Ivan Jack Kurt Louis Martin Neville Oscar Peter Ray Sidney
  Tomas Vince Wes Andre Carlos Dev Eric Gavin Hassan Ian Joel Kenji Luis Marcus Nico Omar Pavel
  Ravi Sam Toby Yusuf Zack Arlo Bodhi Caleb Eli Finn Idris Jude Kai Leo Milo Noah Remy
  """

const surnames =
  "Marlowe Voss Halloran Brandt Castell Lindqvist Okoro Pemberton Novak Duval Amory Rook"

pub fn surname(seed: u32) -> Text {
  all = surnames.words().list()
  all[Int(seed) % all.size]
}

// The free name that best suits the year of birth, or one that's a few places `ahead` of its time.
pub fn first_name(sex: Sex, born: Int, taken: [Text], ahead: Int = 0) -> Text {
  claim is_unlike(result, taken)

  all = (if sex == :female { womens_names } else { mens_names }).words().list()
  in_fashion = (born - 1855) * all.size / 185 + ahead
  nearest_first = List.filled_by(all.size, i => i).sorted_by(i => (i - in_fashion).abs())
  keys = Set.of(taken.map(it => sameness_key(it)))
  for i in nearest_first {
    if not keys.has(sameness_key(all[i])) { return all[i] }
  }

  // A reader can use up a whole list by renaming people.
  for initial in "ABCDEFGHIJKLMNOPQRSTUVWXYZ".chars {
    for i in nearest_first {
      name = "{all[i]} {initial}"
      if not keys.has(sameness_key(name)) { return name }
    }
  }

  panic("that's over 2,000 names, and an album's portraits can only use 504")
}
