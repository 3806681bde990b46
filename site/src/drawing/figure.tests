import ../story/story { Story }
import ./sitter { sitters_on }

test "every figure is drawn at the album's end just as it was when its page was new" {
  var tale = Story(u32(each(0..5))), drawn = List<List<List<Mark>>>()
  while not tale.is_over() {
    tale.turn_page()
    drawn.push(sitters_on(tale.album, tale.album.pages.size - 1).map(figure))
  }

  for i, figures in drawn { expect sitters_on(tale.album, 7 + i).map(figure) == figures }
}
