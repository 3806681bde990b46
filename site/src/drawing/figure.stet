import ./clothes { body }
import ./face { face }
import ./hair { hairdo }
import ./marks { Mark, between }
import ./props { props }
import ./sitter { Sitter }

// A whole person, with the origin between their eyes.
pub fn figure(who: Sitter) -> List<Mark> {
  locks = hairdo(who)
  tools = if who.pursuit is some(pursuit) { props(pursuit, who.skin()) } else { List<Mark>() }

  // A child's shoulders are narrower, and closer to their head.
  shoulders = body(who).map(it => it.placed(0.0, 0.0, scale: between(0.62, 1.0, who.growth())))
  locks.behind + shoulders + face(who) + locks.front + tools
}
