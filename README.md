# The Family Face

A family album that you steer from 1920 to 2025. Children inherit a nose, a jaw and brows from their birth parents, but copy their expression from whoever raises them, and each expression slowly creases the face that wears it. Every picture is drawn in SVG from those facts.

It's written in Stet, whose pages are experimental. It has been tried only in Chromium.

    stet run --watch                 # serves it at http://127.0.0.1:8080 (needs Node 22.15 or later)
    stet prove --thorough
    stet test --thorough --scripts   # some tests need Chromium
    stet release                     # writes the site to site/dist

## How to use it

- **Plan the next five years** on the right-hand page. Choose what each adult does, drag people between the four homes, and decide who finds a partner, has a baby or adopts. The family fills in its own ideas first, so you can also just turn the page. Whatever has the keyboard's focus there is kept in view. A turn can't be undone, so the button ignores a click or a tap that comes within a second of one on whatever was in its place, such as "Return to 1920" or a dialog.
- **Rename someone** from their row in the plan. The pages that are already in the album keep the old name.
- **Touch a face** to see how it has aged, and which expressions it grew up with.
- **At a reunion,** every fifteen years, touch a nose, a jaw, a brow, a mouth or a crease to follow it back. By keyboard, use the names under the photograph, and then the buttons beside the close-up.
- **Open the family tree** to see everyone up to the open page, and choose someone for a close-up. At a reunion, follow any of their features forward, to everyone whom it has reached. "See where it went", under a trail, does the same.
- **There are seven things to find.** One counts as soon as its trail is shown. To start with, try moving the old conductor in with his adopted grandchild.

The album is saved in the browser. Everyone's first is of the Amorys, and "Start another album" replaces it with a random family. Tabs share the album. If one has missed a turn or a new album, the first choice that's made in it is dropped, and it catches up and says so. Turning the page is a choice, and following a feature isn't. A turn includes choices that were made in another tab.

## The rules, and how each is checked

The proofs are about what the page works out, and what it then draws is only tested. A *bone* is a nose, a jaw or brows, and a *trail* is the line of portraits that follows a feature back. A portrait's *lines* are its years of each expression.

| Rule | Proved | Only tested |
|-|-|-|
| Inherited features trace only to birth parents. | A baby is born to whoever planned it and their living partner, and has each bone from one of them. Nobody joins the family unplanned. Each step of a bone's trail goes to the birth parent who gave it, until it reaches someone whose birth parents aren't in the album. So an adopted child's leads to nobody. Every face on the trail, or lit with it, has a bone of that shape. | That an ancestor is shown at the nearest age. |
| Learned expressions trace only to people who shared a home. | Wherever a trail passes from one person to another, it goes to an adult who wore the expression in that child's home, on the page that's shown. Each such page is earlier than the last. The trail goes on from anyone who wore it in a childhood photograph, even if they dropped it. It ends on the first photograph in which its last person wears it. | That it picks the adult who was seen most, and the right picture and home. How a tie is settled. That a second picture of someone counts toward no find. |
| A child copies the expression seen most during childhood. | On every page, everyone under 20 lives with an adult, and wears an expression that they've seen for at least as many hours as any other. On a new page, ties are settled as described below. A childhood's percentages total 100. | The size of each percentage, and a child's forecast. |
| A baby's forecast is what their first photograph then shows. | If the page can be turned, whoever plans a baby or an adoption has a forecast, and it's their new child's portrait on the next page. | Its percentages, and that nobody else has one. |
| Earlier photographs never change. | No choice or turn changes a page that's in the album, the people on it or what they're called there. The album is only replaced after the reader says yes in a dialog, unless its save can't be read. | That an old page has the same drawings, notes and trails at the album's end. That a new name leaves the open page's words alone. That two real saves with old-style lines (see below) are read unchanged. |
| Everyone's age agrees with the page's year. | Pages are five years apart from 1890, and each portrait's age is its page's year less the year of birth. | The ages in the captions, on every page of the first album. |
| Repeated expressions crease a face. | Each page adds five years to the expression that an adult wears, which is their pursuit's if it has one. An adult newcomer has worn theirs since 15. A new page adds a child's years since their last photograph, up to the age of 15, to the one that they wear. It takes no years away, and adds none to any other expression. | How years become creases. |
| The reader chooses homes and pursuits. | A move or a new pursuit changes that person's choice and nobody else's. A turn shows everyone in the plan just once, in the chosen home and, if they're an adult, at the chosen pursuit. A newcomer lives with whoever planned for them. Each new plan has everyone who is alive, and nobody else. A choice that was meant for other years or another family does nothing. | That a dropped choice is reported. That choosing an allowed partner, baby or adoption puts it in the plan, and that a chosen suitor stays the same. That an allowed plan can always be turned. |
| Nobody gets a name that someone else has or has had. | A new album has no shared name, and no choice or turn makes one. That counts the dead, former names, planned names and chosen suitors. A new name is refused just when it has nothing to see, has over 12 characters or is someone else's. A refusal leaves the plan as it was, and renaming never gives anyone a name with nothing to see. | Which names count as the same, which characters show nothing or are dropped, and how they're counted (see Names). The proofs take those definitions from the code. That a free name is always found for a newcomer. An old save in which a name is already shared, or can't be seen. |
| A new name changes nobody's face, home or pursuit. | A name that's accepted goes into the plan, and nothing else in the plan changes. The next page has everyone under their planned name. | That the rest of the album then has the same faces, homes, pursuits and trails as it would have had. That a name lasts to later pages, has its note, and is shown as typed. |
| Following a feature forward agrees with following it back. | The tree lists everyone whose portrait has the feature and whose trail ends at the same first person, and nobody else. Each had it from the next person in their own trail, who is a birth parent for a bone, or an adult who wore it in their childhood home. Later pages don't change who that is. | That the first person is lit too, and that later pages don't change who they are. The list's order. |
| A page's tree shows nothing from a later page, and never changes. | The album can be cut back to any page, and what's left has no later page and is the same however the album grows. | That what's left has nobody who joined later, and that the tree is drawn from it. |
| The tree has everyone, and no overlaps. | Its list has everyone who was photographed, once each and in their latest portrait. No two places in a row are less than a column apart. | That everyone on the list gets a place, in the right row and order. Their dates, their family lines and who raised them. That portraits and names keep to their columns, for 37 people at 1400 and 390 pixels wide. That whoever is chosen stays in view, in windows from 320 pixels wide and from 260 high. |
| A thread touches nobody else. | A thread's route never enters the space that's kept for anyone's portrait, name and dates. | That it's unbroken, joins the right two, and doesn't pass between partners. That portraits, names and dates fit that space, in two trees at 1400 and 390 pixels wide. |
| At most 18 people are alive at once. | Choosing a partner, a baby or an adoption never takes a plan past 18. | That no page has over 18. The ages at which each of those is allowed, and that a family only dies out of old age. |

For any feature in a reunion photograph, it's also proved that the faces to light are just those that have it and whose trails end at the same person. No step of a trail is from later than the open page. Which faces count as having an expression is only tested.

**Where the proofs stop.**

- They don't cover the screen: its words and drawings, which page and person it shows, or which choice a control makes. Page tests read back the captions, notes, forecasts, trails, trees and lit features, touch each of the 24 creases, and check that the tree saves nothing. They also check that a second press doesn't turn the page, that the planner's focus is in view in eight sizes of window, and that the widest names fit a screen of 320 pixels.
- They don't rule out a panic.
- That every album which can be played reads back from its save is only tested.
- It's proved that the page saves in just two places, one for a choice or a find and one for starting again, and that the second follows a yes in a dialog. That rests on Stet's experimental model of a page. That the first saves nothing but the choice or find is only tested, and no claim says what the dialog asks.

**Checked at run time.**

- That a baby's birth parents are a woman and a man is checked whenever one is added.
- A save is checked as it's read, and one that fails gives a fresh album and a notice. The next choice or find replaces it, without asking. It has to keep the rules above on bones, ages, copying and lines (though it may begin with any number of pages that have old-style lines), have each baby born to a couple, have nobody on a page twice or back after missing one, have 1 to 18 people on each page, show each of them until their lifespan and no longer, and have a plan that's allowed. An edit by hand that keeps all of those, such as a taken name on a page, or a find that wasn't earned, isn't noticed.

## Names

- Nobody gets a name that someone else in the album has or has had, whether the reader gives it or they arrive with it. A new name changes nobody's face, home or pursuit, nor whom any feature comes from.
- The planner shows a new name at once, and the album has it from the next page on, with a note. Only the last name given before a turn counts, so one that never reached a page is free again, and there's no note if it's the one they had.
- A page's captions, notes, close-ups, trails and tree call everyone what they were called on that page, even beside an older or a later picture of them. So no earlier page changes, and nor does the one that's open while the name is given.
- Marks that set the direction of text (U+061C, U+200E, U+200F, U+202A to U+202E and U+2066 to U+2069) are dropped from a name, and then the spaces at its ends. The rest is shown as typed. It needs something to see, and 1 to 12 characters, where a letter with its accents, or an emoji, is one. An unseen one that stands by itself counts too.
- A name that's wider than its place goes on to another line. In the tree it's also written smaller, and only signs far wider than an emoji, such as "‱", take a third line, which a thread may cross. A single character that's wider than the whole line, such as thirty emoji that are joined into one, can't wrap, and is cut off.
- An age comes after its name on the screen, even a name that runs from right to left.
- A name is taken if someone else in the family has it or has had it, or a chosen suitor has it. People can take back their own names. A refusal changes nothing.
- These make no difference to whether a name is taken: capitals, characters that show nothing, the kind or number of spaces between words, and whether an apostrophe is straight or curly (', ‘, ’ or ʼ). Accents do, and so does having no space at all, as in "MaryAnn". Other names that look alike stay different, such as one with a Cyrillic "о" for a Latin "o". So do Turkish "Işık" and "IŞIK", and Greek "Νίκος" and "ΝΙΚΟΣ".
- The characters that show nothing are Unicode's default ignorable ones (such as zero-width spaces and joiners, the soft hyphen, variation selectors, tags and Hangul fillers), control characters other than spaces, and these blanks: U+2800, U+FFF9 to U+FFFC, U+13441, U+13442, U+16FE4 and U+1D159. One that leaves a gap still isn't a space. Two emoji that differ only by such characters, as the flags of Scotland and Wales do, count as one name.
- A suitor or a baby whose name would have been a taken one has another, and is otherwise the same. That goes for a suitor who is chosen in a tab that hasn't heard that the name is taken, too. A suitor's name can change until they're chosen. If every name on the list is taken, they have one with an initial, such as "Otto A".
- In an album that was saved before names could be given, two tabs could choose suitors of one name. If both have arrived, each can keep it. If not, one gets another name as the save is read. Someone who gives up a name that they shared in an old save can't take it back.
- An old save's pages keep names that would now be refused, and those people go by them until they're renamed. An override in such a name can still turn the rest of a note backward. A name that had yet to reach a page is judged again as the save is read, and is dropped if it's refused.

## The family tree

- A page's tree has everyone who was photographed up to that page, in their latest portrait. It shows nothing from a later page, and never changes as the album grows. A year of death is given from the page of the last photograph on.
- Each generation has a row, and a partner is in the row of whoever they joined. Children hang below their own parents, eldest to the left, on a solid line for a birth and a dashed one for an adoption. People who were born in the same year go by their names on that page, whatever the capitals.
- "Raised by" names every adult whom someone saw at home in childhood, up to the open page, with the most hours first, and then the eldest.
- At a reunion, a feature is traced to its first person by the rules for trails. Everyone whose portrait in the tree has it, and whose own trail ends at that person, is lit. Forward and back agree: one person had it from another just when that's the first handing down in their own trail.
- A thread passes between people, and touches nobody else's portrait, name or dates. It doesn't pass between two partners, where their children's line begins. Threads that need the same gap share it.
- Brows "have reached" others, where every other feature "has". On a page with old-style lines, an expression that a child dropped isn't in their portrait, so it doesn't light them.
- The drawing is as wide as the album, and a close-up takes its right-hand side, or on an upright phone its lower half. Choosing someone or following a feature leaves them in view, with the line that says how many it has reached. A tree that doesn't fit scrolls. By keyboard, Tab goes through the people row by row, with a way to the close-up after whoever is chosen. Escape closes the tree only from inside it.
- The person and feature stay chosen when the year changes or the tree is closed. Choosing a person lets go of the feature, and starting another album clears both.
- Nothing in the tree counts toward a find, or changes the save. Nor does a trail in "Look closer" count while the tree covers it.

## What the brief left open

- Childhood is the first fifteen years. A child sees only the adults of their home, and each for as many hours a day as that adult's pursuit leaves: one for a sailor, and eight for someone who's taking it easy. A grown brother or sister counts as an adult.
- In a tie, a child keeps the expression that they have. If that isn't among the tied ones, the order is grin, smirk, frown, grimace, squint, wonder.
- A childhood's shares are listed by hours seen, and then in that order. Each is rounded down, and the spare points go to the largest remainders. Between equal ones, the larger share comes first, then the expression that the child copies (for an adult, the one that they left childhood with), and then that order.
- Someone chooses a pursuit from the first page on which they're 15 or more. An adult wears their pursuit's expression, or their deepest habit if they're taking it easy, even one that they dropped as a child.
- Each childhood photograph adds years to the expression that's worn in it: those since the previous photograph, or since birth, up to the age of 15. One that a child drops keeps its years, and counts like any other. Creases are drawn from 15, and age alone draws none.
- An expression's trail goes on from anyone who wore it in any childhood photograph. It goes to the adult whom they saw wear it most, up to their last such photograph, and shows that adult on the last page of those years where they saw it. In a tie, it's the adult who reached those hours on the earlier page, or else came first in that page's plan.
- "Growing up at" names the home where the child saw that adult wear it for the most hours in those years, or in a tie, where they saw it last.
- The trail closes on the first photograph in which its last person wears the expression. If that's a second picture of them, it counts toward no find.
- An album that was saved when a child's years all counted toward their latest expression keeps those old-style lines. Its new pages add to them by today's rule, and all of its trails follow today's rules.
- Children can't live without an adult. A baby starts in the home of whoever had or adopted it, and adoption is at birth, from outside the family.
- A planned baby or adoption has a forecast in the row of whoever plans it, which is what their first photograph then shows.
- A single person of 18 to 69 can find a partner, a woman of 18 to 42 whose partner is a man can have a baby, and anyone of 21 to 50 can adopt. Those ages are of whoever plans it, at the start of the five years, and a couple needn't share a home. At most 18 people are alive at once.
- Everyone has a lifespan of 70 to 88, and dies after the first photograph in which they've reached it. So nobody dies before 70, or lives past 92.
- A family can die out before 2025, and its album then ends early. Left to themselves, nine of the first 500 do.

## The code

It's all in site/src.

| | |
|-|-|
| rules/ | The family, the album and the trails, with their claims. Start at album.stet. |
| story/ | Plans, invented people, how names are compared and whose each is, the opening pages, the notes, the things to find, and what the tree says. |
| drawing/ | Plain functions from a portrait to a list of strokes, and the tree's layout and lines. |
| reading.stet, looking.stet, tracing.stet, pressing.stet | The page's state. |
| app.stet, views/ | The markup. |
| old_saves/ | Two saves with old-style lines, and one with names that can't be seen, for old_saves.tests. |

Of Stet's own parts it uses the look, icons, dialog, menus, tabs, toasts and extra/sortable. These were left:

- **extra/tree_view,** since a trail is one line of portraits, with no branches to open, and the family tree has couples and threads across branches, which an indented list can't show.
- **extra/zoomable,** since touching a face already opens a close-up whose features can be touched. Its scale is counted from the whole picture, at which a large tree's names can't be read on a phone. The tree scrolls at a readable size instead, which also follows the keyboard's focus.
- **extra/panes,** since the tree's close-up has one size that suits it, and goes below the drawing on a phone.
- **extra/undo,** since undoing a turn would change a photograph.
- **widgets/shortcuts** and **widgets/tooltips,** since the page's only key of its own is Escape, to close the tree, and its hints are written out so that they work on a phone.
