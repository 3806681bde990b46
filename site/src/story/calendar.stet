// How many pages an album has, and which of them are reunions. Pages are numbered from 0.

// That's from 1890 to 2025.
pub const page_count = 28

const pages_between_reunions = 3

pub fn is_reunion(page_number: Int) -> Bool {
  page_number > 0 and page_number % pages_between_reunions == 0
}

pub fn reunion_after(page_number: Size) -> Size {
  (page_number / pages_between_reunions + 1) * pages_between_reunions
}
