import ./color { rgb }
import ./creases { creases }
import ./expression { eyes, mouth }
import ./marks { Mark, both_sides, oval, wash }
import ./sitter { Sitter }
import ./skull { ears, head, nose }

pub fn face(who: Sitter) -> List<Mark> {
  cheeks = both_sides(wash(oval(26.0, 18.0, 9.0, 7.0), rgb(0xe0524a), opacity: 0.16))
  ears(who) + head(who) + cheeks + creases(who.portrait) + eyes(who) + mouth(who) + [nose(who)]
}
