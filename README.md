# The Family Face

The Family Face is a game in a web page. You steer an invented family from 1920 to 2025, five years at a time, and watch its album fill. Children get their looks from their birth parents and their expressions from whoever raises them, and at a reunion you can touch any part of a face to see where it came from. Every picture is drawn in SVG from those facts.

It's written in Stet, whose pages are experimental, and it has been tried only in Chromium.

## Start it

Run this in the project's folder, and open http://127.0.0.1:8080. It needs Node 22.15 or later.

    stet run --watch

## Find the conductor's grimace

Everyone's first album is of the Amorys, and opens at their reunion of 1920. Leopold, an old conductor, has grimaced for fifty years. His granddaughter Bea is adopted, so she can't have his nose, but she can catch his grimace.

1. On the right-hand page, press **Move** in Leopold's row, and then **To the attic flat**, where Bea lives. His row says "Moving here from Linden Street".
2. Press **Turn to 1925**. Bea's row now says "Will be copying a grimace".
3. Press **Turn to 1930** and then **Turn to 1935**, and let each page land.
4. Press **Bea, 18** under the photograph. Her close-up lists "smirk, 8 years" and "grimace, 7 years".
5. Press **grimace, 7 years**. A notice says "Found: The conductor’s grimace.", and this appears beside three portraits:

   > Following Bea’s grimace
   >
   > **Bea at 18, in 1935** Copied it from Leopold, growing up at the attic flat.
   >
   > **Leopold at 80, in 1935** Copied it from nobody in this album.
   >
   > **Leopold at 35, in 1890** It began here, with years of conducting.

6. Press **See where it went**. The family tree opens, and says "Leopold’s grimace has reached 3 others." They are Mina, Bea and Desmond.

That's one of seven things to find. On any turn you can also choose what each adult does, drag people between the four homes, rename them, and decide who finds a partner, has a baby or adopts. The family fills in its own ideas first, so you can just turn the page. Touch a face in any year to see how it has aged, and which expressions it grew up with. "Start another album" replaces this one with a random family's.

## What's proved, and what's only tested

A proof covers every album, and a test covers only those that it tries. These two commands check them all, and some of the tests need Chromium.

    stet prove --thorough
    stet test --thorough --scripts

A *bone* is a nose, a jaw or brows. A *trail* is the row of portraits that follows a feature back, and a portrait's *lines* are its years of each expression.

### What's proved

**Bones come only from birth parents.** A baby is born to whoever planned it and their living partner, and has each bone from one of them. A bone's trail goes from each person to the parent who gave it, until it reaches someone whose birth parents aren't in the album, so an adopted child's leads to nobody. Every face that's on the trail, or lit with it, has a bone of that shape.

**Expressions come only from a shared home.** Wherever an expression's trail passes from one person to another, it goes to an adult who wore it in that child's home, on the page that's shown. Each such page is earlier than the last. The trail goes on from anyone who wore it in a childhood photograph, even if they dropped it, and ends on the first photograph in which its last person wears it.

**A child copies the expression that they've seen most.** On every page, everyone under 20 lives with an adult, and wears an expression that they've seen for at least as many hours as any other. A new page settles a tie as "Growing up" says below. A childhood's percentages total 100.

**A baby's forecast comes true.** If the page can be turned, whoever plans a baby or an adoption has a forecast, and it's their new child's portrait on the next page.

**Earlier photographs never change.** No choice or turn changes a page that's in the album, the people on it or what they're called there. An album that can be read is only replaced after the reader says yes in a dialog. A page's tree is drawn from the album cut back to that page, and it's proved that this has no later page, and is the same however the album grows.

**Ages agree with the year.** Pages are five years apart from 1890, and each portrait's age is its page's year less the year of birth.

**Years of an expression add up.** Each page adds five years to the expression that an adult wears, which is their pursuit's if it has one. An adult newcomer has worn theirs since 15. A new page gives a child the years since their last photograph or their birth, up to the age of 15, in the expression that they wear on it. It takes no years away, and adds none to any other expression.

**A turn does what was planned.** A move or a new pursuit changes that person's choice and nobody else's. A turn shows everyone in the plan just once, in the chosen home and, if they're an adult, at the chosen pursuit. A newcomer lives with whoever planned for them, and nobody joins unplanned. Each new plan has everyone who is alive, and nobody else. A choice that was meant for other years or another family does nothing.

**Choosing a partner, a baby or an adoption never takes a plan past 18 people.** That's the limit on how many are alive at once.

**Nobody gets a name that someone else has or has had.** A new album has no shared name, and no choice or turn makes one. That counts the dead, former names, planned names and chosen suitors. A new name is refused just when it has nothing to see, has over 12 characters or is someone else's, and a refusal leaves the plan as it was. An accepted name goes into the plan and changes nothing else there, and the next page has everyone under their planned name.

**Following a feature forward agrees with following it back.** The faces to light in a reunion photograph are just those that have the feature and whose trails end at the same first person. The tree lists everyone of whom that's true, living or dead, apart from that first person, and lists nobody else. Each had it from the next person in their own trail, and later pages don't change who that is. No step of a trail is from later than the open page.

**The tree has everyone, with room for each.** Its list has everyone who has been photographed, once each and in their latest portrait. No two places in a row are less than a column apart. The route of a thread, which shows a feature being handed down, never enters the space that's kept for anyone's portrait, name and dates.

### What's only tested

- **The screen.** The proofs are about what the page works out, and not its words and drawings, which page and person it shows, or which choice a control makes. Tests run the example above, read back the captions, notes, forecasts, trails, trees and lit features, and touch each of the 24 creases. They check that an old page looks and reads the same at the album's end, that a dropped choice is reported, that the tree saves nothing, and which presses turn the page.
- **The layout.** Tests try the planner's focus in eight sizes of window, the widest names on a screen of 320 pixels, and the tree in windows from 320 pixels wide and from 260 high. At 1400 and 390 pixels wide, they check that 37 people keep to their columns, and that threads miss the portraits, names and dates in two trees.
- **Faces and trails.** It's only tested how years become creases, which faces count as having an expression, and which adult, picture and home a trail picks, even in a tie. Tests also check the size of each percentage, a child's forecast, that only a planned baby has a baby's forecast, and what counts toward a find.
- **Plans.** It's only tested that an allowed partner, baby or adoption goes into the plan, at which ages each is allowed, and that a chosen suitor stays the same. Tests also check that an allowed plan can always be turned, that no page has too many people, and that a family only dies out of old age.
- **Names.** The proofs take from the code which names count as the same, which characters show nothing or are dropped, and how they're counted, so those are only tested. Tests also check that a newcomer always finds a free name, that a name lasts to later pages, and that renaming changes no later face, home, pursuit or trail.
- **The tree.** It's only tested that the tree really is drawn from the cut-back album, and that this has nobody who joined later. Tests also check everyone's place, dates and family lines, who raised them, the list's order, and that a feature's first person is lit and stays the same. They follow each thread's route from one of its two people to the other.
- **Saves.** It's only tested that every album which can be played reads back, and that old saves open and are repaired as they should be. The proofs on names don't cover an old save in which one is already shared, or can't be seen. It's proved, on Stet's experimental model of a page, that the page saves in just two places, one for a choice or a find and one for starting again. That the first saves nothing else is only tested, and no claim says what the second's dialog asks.

Nothing rules out a panic. That a baby's birth parents are a woman and a man is checked whenever one is added.

## The rest of the rules

### Growing up

- Childhood is the first fifteen years. A child sees only the adults of their home, each for as many hours a day as that adult's pursuit leaves, from one for a sailor to eight for someone who's taking it easy. A grown brother or sister counts as an adult.
- In a tie, a child keeps the expression that they have. If that isn't among the tied ones, the order is grin, smirk, frown, grimace, squint, wonder.
- A childhood's shares are listed by hours seen, and then in that order. Each is rounded down, and the spare points go to the largest remainders. Between equal ones, the larger share comes first, then the expression that the child copies (for an adult, the one that they left childhood with), and then that order.
- Someone chooses a pursuit from the first page on which they're 15 or more. An adult who's taking it easy wears their deepest habit, even one that they dropped as a child.
- A dropped expression counts like any other. Creases are drawn from 15, and age alone draws none.

### Joining and leaving the family

- A single person of 18 to 69 can find a partner, a woman of 18 to 42 whose partner is a man can have a baby, and anyone of 21 to 50 can adopt. Those ages are of whoever plans it, at the start of the five years, and a couple needn't share a home.
- Adoption is at birth, from outside the family. A baby's forecast is in the row of whoever plans it.
- Everyone has a lifespan of 70 to 88, and dies after the first photograph in which they've reached it. So nobody dies before 70, or lives past 92.
- A family can die out before 2025, and its album then ends early. Left to themselves, nine of the first 500 do.

### Trails and finds

- There's a reunion every fifteen years. Only there can you follow a nose, a jaw, a brow, a mouth or a crease. By keyboard, use the names under the photograph, and then the buttons beside the close-up.
- A bone's trail shows each ancestor at the nearest age.
- An expression's trail goes to the adult whom the child saw wear it most, up to their last childhood photograph with it. It shows that adult on the last page of those years where they saw it. In a tie, it's the adult who reached those hours on the earlier page, or else came first in that page's plan.
- "Growing up at" names the home where the child saw that adult wear it for the most hours in those years, or in a tie, where they saw it last.
- A find counts as soon as its trail is shown, and so not while the tree covers it. If a trail ends on a second picture of someone, that picture counts toward no find.

### Names

- The planner shows a new name at once, and the next page has a note about it. Only the last name given before a turn counts, so one that never reached a page is free again, and there's no note if it's the one they had. People can take back their own names. A refused name saves nothing.
- A page's captions, notes, close-ups, trails and tree call everyone what they were called on that page, even beside an older or a later picture of them. That goes for the page that's open while a name is given, too.
- Marks that set the direction of text (U+061C, U+200E, U+200F, U+202A to U+202E and U+2066 to U+2069) are dropped from a name, and then the spaces at its ends. The rest is shown as typed. A letter with its accents, or an emoji, counts as one character, and so does an unseen one that stands by itself.
- Capitals make no difference to whether a name is taken. Nor do characters that show nothing, the kind or number of spaces between words, or whether an apostrophe is straight or curly (', ‘, ’ or ʼ). Accents do, and so does having no space at all, as in "MaryAnn". Other names that look alike stay different, such as one with a Cyrillic "о" for a Latin "o". So do Turkish "Işık" and "IŞIK", and Greek "Νίκος" and "ΝΙΚΟΣ".
- The characters that show nothing are Unicode's default ignorable ones (such as zero-width spaces and joiners, the soft hyphen, variation selectors, tags and Hangul fillers), control characters other than spaces, and the blanks U+2800, U+FFF9 to U+FFFC, U+13441, U+13442, U+16FE4 and U+1D159. One that leaves a gap still isn't a space. Two emoji that differ only by such characters, as the flags of Scotland and Wales do, count as one name.
- A suitor or a baby whose name would have been a taken one has another, and is otherwise the same. That goes for a suitor who is chosen in a tab that hasn't heard that the name is taken, too. A suitor's name can change until they're chosen. If every name on the list is taken, they have one with an initial, such as "Otto A".
- A name that's wider than its place goes on to another line. In the tree it's also written smaller, and only signs far wider than an emoji, such as "‱", take a third line, which a thread may cross. A single character that's wider than the whole line, such as thirty joined emoji, is cut off.
- An age comes after its name on the screen, even a name that runs from right to left.

### The family tree

- "Family tree" shows the family as it was on the open page. Choose someone there for a close-up, and at a reunion, one of their features to follow forward.
- Each generation has a row, and a partner is in the row of whoever they joined. Children hang below their own parents, eldest to the left, on a solid line for a birth and a dashed one for an adoption. People who were born in the same year go by their names on that page, whatever the capitals.
- A year of death is given from the page of the last photograph on.
- "Raised by" names every adult whom someone saw at home in childhood, with the most hours first, and then the eldest.
- A followed feature lights its first person and everyone whom it has reached. Brows "have reached" others, where every other feature "has".
- A thread doesn't pass between two partners, where their children's line begins. Threads that need the same gap share it.
- The drawing is as wide as the album, and scrolls if it doesn't fit. A close-up takes its right-hand side, or on an upright phone its lower half. Choosing someone or following a feature leaves them in view, with the line that says how many it has reached.
- By keyboard, Tab goes through the people row by row, with a way to the close-up after whoever is chosen. Escape closes the tree only from inside it.
- The person and the feature stay chosen when the year changes or the tree is closed, whatever is chosen in "Look closer". Choosing a person lets go of the feature, and starting another album clears both.
- Nothing in the tree counts toward a find, or changes the save.

### Turning the page

- A turn can't be undone. So the button ignores a click or a tap that comes within a second of one on whatever was in its place, such as "Return to 1920" or a dialog. It also ignores any press for 0.7 seconds after a turn.
- Whatever has the keyboard's focus in the planner is kept in view.

### Saves and tabs

- The album is saved in the browser, and its tabs share it. A turn includes choices that were made in another tab.
- If a tab has missed a turn or a new album, it catches up at the first choice that's made in it, and says that the choice was dropped. Turning the page is a choice, and following a feature isn't.
- A save is checked as it's read. It has to keep the rules on bones, ages, copying, lines, lifespans and the family's size. Each baby has to be born to a couple, and everyone's parents or partner have to come before them in the family's list. No page can be empty, or have someone twice or back after missing one, and the plan has to be allowed. An edit by hand that keeps all of those, such as a taken name on a page or a find that wasn't earned, isn't noticed.
- A save that fails gives a fresh album and a notice. The next choice or find replaces it, without asking.

### Old saves

- An album may begin with any number of pages that have old-style lines, from when a child's years all counted toward their latest expression. It keeps them, its new pages add to them by today's rule, and all of its trails follow today's rules. An expression that a child dropped isn't in such a portrait, so the tree doesn't light them for it.
- Before names could be given, two tabs could choose suitors of one name. If both have arrived, each can keep it, though not take it back after giving it up. If not, one gets another name as the save is read.
- Old pages keep names that would now be refused, and those people go by them until they're renamed. An override of direction in such a name can still turn the rest of a note backward. A name that had yet to reach a page is judged again as the save is read, and is dropped if it's refused.

## The code

It's all in site/src, and `stet release` writes the site to site/dist.

- **rules/** has the family, the album and who taught whom, with their claims. Start at album.stet.
- **story/** plays the game on an album. story.stet has all that a reader can change, plan.stet the choices, and turning.stet and newcomers.stet what a turn does. saves.stet checks and repairs a save, and calendar.stet says which pages are reunions. The rest invents people, and works out the notes, trails, finds and tree.
- **story/names/** has the lists of names, the characters that can't be seen, how names are compared, and who holds each.
- **drawing/** has plain functions from a portrait to a list of strokes, and the tree's layout and lines.
- **reading.stet, looking.stet and tracing.stet** keep the state of the album, of "Look closer" and of the tree. The last two each have a pick, from story/pick.stet.
- **app.stet and views/** have the markup. views/turn_bar.stet also decides which presses turn the page.

Tests lie beside what they test. steps.tests has the page tests' helpers, story/amorys.tests names the first family, and story/playing.tests plays random albums. old_saves/ has three saves that earlier versions really wrote.

Of Stet's own parts, the page uses the look, icons, dialog, menus, tabs, toasts and extra/sortable. These were left:

- **extra/tree_view** shows an indented list. A trail has no branches to open, and the family tree has couples and threads across branches.
- **extra/zoomable** counts its scale from the whole picture, at which a large tree's names can't be read on a phone. The tree scrolls at a readable size instead, and touching a face already opens a close-up.
- **extra/panes** isn't needed, since the tree's close-up has one size that suits it.
- **extra/undo** would change a photograph.
- **widgets/shortcuts and widgets/tooltips** aren't needed, since the page's only key of its own is Escape, and its hints are written out so that they work on a phone.
