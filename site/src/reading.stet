// The story that's being told, and the page at which its album lies open.
import ./story/story { Story }

// Everyone's first album is of the same family. Later ones are drawn at random.
const first_seed = 22

pub var tale = Story(first_seed)
pub live book = @tale.album
pub live latest: Size = @book.pages.size - 1

// This is none while the album is open at its latest page.
var earlier_page: Size? = none
pub live number: Size = min(@earlier_page else @latest, @latest)

pub fn open(wanted: Size) {
  @earlier_page = if wanted < @latest { wanted } else { none }
}

pub fn leaf(pages: Int) { open(max(0, @number + pages)) }
