# The Family Face

A family album that you steer from 1920 to 2025. Children inherit a nose, a jaw and brows from their birth parents, but copy their expression from whoever raises them, and each expression slowly creases the face that wears it. Every picture is drawn in SVG from those facts.

It's written in Stet, whose pages are experimental. It has been tried only in Chromium.

    stet run --watch                 # serves it at http://127.0.0.1:8080 (needs Node 22.15 or later)
    stet prove --thorough
    stet test --thorough --scripts   # some tests need Chromium
    stet release                     # writes the site to site/dist

## How to use it

- **Plan the next five years** on the right-hand page. Choose what each adult does, drag people between the four homes, and decide who finds a partner, has a baby or adopts. The family fills in its own ideas first, so you can also just turn the page. A turn can't be undone.
- **Touch a face** to see how it has aged, and which expressions it grew up with.
- **At a reunion,** every fifteen years, touch a nose, a jaw, a brow, a mouth or a crease to follow it back. By keyboard, use the names under the photograph, and then the buttons beside the close-up.
- **There are seven things to find.** To start with, try moving the old conductor in with his adopted grandchild.

The album is saved in the browser. Everyone's first is of the Amorys, and "Start another album" replaces it with a random family.

## The rules, and how each is checked

| Rule | Proved | Only tested |
|-|-|-|
| Inherited features trace only to birth parents. | Whoever is born into the family has each bone of a birth parent. A bone's trail goes from child to birth parent at every step, keeps the same shape, and ends only at someone whose birth parents aren't in the album. An adopted child's leads to nobody. | That the birth parents on record are the couple who planned the baby. Which parent is followed when both have the same shape. |
| Learned expressions trace only to people who shared a home. | At every step of an expression's trail, the two lived in one home on the same page, as child and adult, while the adult wore it. Nobody passes it on before they've learned it. | That a child's expression always has a trail, and that it names the adult who was seen most. |
| A child copies the expression seen most during childhood. | On every page that's added, everyone under 20 wears an expression that they've seen for at least as many hours as any other. | How a tie is settled. The percentages and forecasts. |
| Earlier photographs never change. | No operation on an album, including turning its page, changes a page or a person that's already in it. | That an old page is drawn the same later, and after a reload. |
| Everyone's age agrees with the page's year. | Pages are five years apart from 1890, and each portrait's age is its page's year less the year of birth. | The ages in the captions. |
| Repeated expressions crease a face. | Given an adult's last portrait, the next has five more years of the expression that was worn, and the same of every other. | Finding that last portrait, and drawing the creases. |

The proofs are about calls that return, and none is about what a view draws. Page tests read back the captions, notes, forecasts, trails and lit features. A saved album is checked for the rules on bones and ages when it's read, but not for the one on copying, so editing a save by hand can break that.

## What the brief left open

- Childhood is the first fifteen years. A child sees only the adults of their home, and each for as many hours a day as that adult's pursuit leaves: one for a sailor, and eight for someone who's taking it easy. A grown brother or sister counts as an adult.
- In a tie, a child keeps the expression that they have. If that isn't among the tied ones, the order is grin, smirk, frown, grimace, squint, wonder.
- Someone chooses a pursuit from the first page on which they're 15 or more. An adult wears their pursuit's expression, or their deepest habit if they're taking it easy.
- The whole of a childhood counts toward the expression that it ends with, so one that a child dropped leaves no lines. Age alone draws none.
- Children can't live without an adult. A baby starts in the home of whoever had or adopted it, and adoption is at birth, from outside the family.
- A single person of 18 to 69 can find a partner, a woman of 18 to 42 whose partner is a man can have a baby, and anyone of 21 to 50 can adopt. At most 18 people are alive at once, and nobody dies before 70.

## The code

It's all in site/src.

| | |
|-|-|
| rules/ | The family, the album and the trails, with their claims. Start at album.stet. |
| story/ | Plans, invented people, the opening pages, the notes and the things to find. |
| drawing/ | Plain functions from a portrait to a list of strokes. |
| reading.stet, looking.stet | The page's state. |
| app.stet, views/ | The markup. |

Of Stet's own parts it uses the look, icons, dialog, menus, tabs, toasts and extra/sortable. These were left:

- **extra/tree_view,** since a trail is one line of portraits, with no branches to open.
- **extra/zoomable,** since touching a face already opens a close-up whose features can be touched.
- **extra/undo,** since undoing a turn would change a photograph.
- **widgets/shortcuts** and **widgets/tooltips,** since the page has no shortcuts of its own, and its hints are written out so that they work on a phone.
