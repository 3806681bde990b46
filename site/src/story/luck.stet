// The dice behind whatever is left to chance. An album's seed always throws them the same way.
import random { Rng }
import ../rules/album { Album }
import ../rules/person { Id }

pub type Occasion = suitors | child | suggestion

// Each person has dice of their own for each occasion, so that changing one person's choice doesn't
// change what happens to another.
pub fn dice_for(seed: u32, book: Album, id: Id, occasion: Occasion) -> Rng {
  random.stream(seed, (book.next_year() * 1000 + id) * Occasion.all.size + Int(occasion))
}
