# Reviews

## 2027-01-08, of 7608d41

Two bugs, both small. I found no wrong face or trail, no lost album and no panic.

### Bugs, worst first

Each starts from a fresh first album, in Chromium.

**1. An invisible character gets a name past both refusals.** Such characters can come along with pasted text.

| Input | Right answer, and why | What the page did |
|-|-|-|
| Rename Bea to "Rosa" followed by a zero-width space (U+200B), and turn to 1925. | "That name is taken." Nobody gets a name that someone else has, and no reader can tell these two apart. | It accepted the name. The captions of 1925 have both "Rosa, 8" and "Rosa, 34", and a note says "Bea now goes by Rosa." A left-to-right mark (U+200E) before "Rosa", or a soft hyphen (U+00AD) inside it, is accepted too. |
| Rename Mina to U+200B alone, and turn to 1925. | "A name needs 1 to 12 characters.", as for three spaces, since there's nothing to see. | It accepted the name. Her caption is ", 28", a note says "Mina now goes by .", and the tree has her with no name. U+3164, U+2800 and U+FE0F are each accepted too. |
| Rename Mina to a right-to-left override (U+202E) followed by "Mina", and turn to 1925. | A refusal, or a caption that still gives her age as 28. Everyone's age agrees with the page's year. | Her caption and her row read "82 ,aniM". |

She can be renamed again, but a page that has been turned keeps these for good.

**2. On a phone that's held sideways, following a feature takes whoever is chosen out of view.**

- Input: in a touch window of 667 by 331 pixels, open the family tree, choose Leopold, and follow his nose.
- Right answer: his portrait and name are still in view. README.md says "Following a feature leaves whoever is chosen in view", and the ticket asks for that on a phone.
- What the page did: choosing him scrolled over half of his portrait off the top of the screen, and following his nose left 7% of it. At 800 by 360, 54% is left. At 800 by 300, his portrait and name are both wholly gone, and in the tree of 1950 everyone below the top row loses a third of their portrait. Scrolling back up shows him. It's right at 844 by 390, and at five upright sizes from 320 by 568 to 390 by 800.

### For the owner to decide

These are in gaps that README.md names or leaves open. I saw each one.

- **Should names that a reader would call the same be refused?** Two people can be "Işık" and "IŞIK", "İpek" and "ipek", or "Νίκος" and "ΝΙΚΟΣ", though each pair differs only by its language's capitals. They can also be "O'Neil" and "O’Neil", or "Mary Ann" with a plain and a no-break space.
- **Should the page ask before it replaces a save that can't be read?** With a save of 1980 that was cut short, one rename put the fresh album in its place, and the notice went. The old text stays in the browser's storage as "story.unread", but the page offers no way to it.
- **Should a tab that has missed a choice, but no turn, say so?** If it missed Leopold's move to the farm, "Turn to 1925" moves him there for good, though its planner showed him at Linden Street. It also goes on refusing a name that the other tab has freed. I had to withhold the storage event to see these, since Chromium caught up by itself after a freeze and after Back.
- **In an old save where two people share a name, may one take it back?** Once they've turned a page under another name, they're told "That name is taken.", though people can take back their own names. I made that save by hand.

### What I tried

All of it was in the built page, in Chromium.

- 36 random families, played to 2025 with random moves, pursuits, partners, children and clashing names, and reloaded after every turn. Forecasts and captions matched each new page. A separate model of README.md's rules agreed on what each child copies, who raised them and whom a feature came from, and found no shared name.
- In those families' trees, at 390, 1000 and 1400 pixels wide, about 5,000 features were followed. No thread touched anyone else, and no two families' lines ran together.
- Some 45 odd names, with emoji, accents, right-to-left scripts, control characters and half a surrogate pair. Renaming in both old saves.
- Starting another album in a second tab, while the first had each of three dialogs, a trail, the tree or an earlier page open. A tab that missed a turn, a full storage (the page warns), dragging someone who was just renamed, and double clicks.
- What a touch would hit along each feature of each face, in six reunion photographs. Following a feature at 13 phone and tablet sizes.

I didn't try another browser, a real phone or a screen reader.

## 2027-01-08, second review, of e4d5166

Two more bugs, both small and both in the planner on a narrow screen. I found no wrong face, trail or find, no lost album and no panic. The code hasn't changed since the review above, so its two bugs are still open.

### Bugs, worst first

Each starts from a fresh first album, in Chromium.

**1. In a window of up to 900 pixels wide, the keyboard's focus goes out of sight behind the "Turn to 1925" bar.**

- Input: in a window of 800 by 700 pixels, press Tab down through the planner until Felix's "Adopt" has the focus, and press Enter.
- Right answer: the button that has the focus is in view, as it is at 901 by 700, so that the reader can see what Enter will do.
- What the page did: the button was wholly behind the bar, and Enter planned an adoption with no sign of it on the screen. The next turn would make that permanent. Of the planner's 39 stops, 5 are wholly hidden at that size, and 7 at 683 by 360, which is a small laptop zoomed to 200%. Scrolling by hand shows them.

**2. A wide name that's allowed runs off a small phone, and pushes the turn button off the screen.**

- Input: in a touch window of 320 by 568 pixels, rename Bea to twelve of "🌸".
- Right answer: her row shows the whole name and her age, and "Turn to 1925" stays in view. README.md allows twelve emoji, and the ticket says that renaming works on a phone.
- What the page did: the end of the name and her age were off the right edge, and the page grew to 372 pixels wide. That put the turn button wholly below the screen's edge. At 360 by 740, a third of the button is cut off. Twelve of "W" overflow by 4 pixels at 320. All of these fit at 390, and "WILHELMINA M" fits at 320.

### For the owner to decide

- **Should a second tap on "Return to 1920" be able to turn the page?** "Turn to 1925" takes that button's place, and a turn can't be undone. Open 1905, and tap it twice on a phone. With 0.25 seconds between the taps, the second is ignored. With 0.4, the album is turned to 1925. A mouse's double click is safe.
- **Should a suitor keep a name that nobody has taken?** Mina is offered "Otto, 21" and "Moritz, 25". Rename Leopold to "Otto", and they become "Moritz, 21" and "Lionel, 25". A reader who goes back for Moritz gets another man.
- **Should Escape close the tree from the strip of years?** Open the tree, click 1905, and press Escape. It stays open. README.md says just that Escape closes the tree.

The question above on replacing an unreadable save already has an answer. The ticket of 6c1480f says that the page needn't ask.

### What I tried

All of it was in the released page, in Chromium, and away from what the review above covered.

- Every feature of every face at each reunion from 1920 on, in eight albums, which is about 4,600 trails. A separate model of README.md's rules agreed on each trail's pictures, teachers, homes and pursuits, on what it counts as finding, and on 650 childhoods' percentages. All seven things can be found, though "The family nose" took steering.
- Twelve albums that were begun in four earlier versions of the page, and finished in this one. Each opened with no notice, and its old pages kept their drawings, captions and notes. A tab that still ran the last version couldn't save over a new name.
- About 4,300 random clicks, taps, drags and keys at three sizes, with no reload. Captions and the planner always agreed with the save, and no page changed.
- The planner by keyboard and by touch, with its menus, dialogs and drag handles. Dragging inside a dialog, turning while someone is lifted, and holding Enter on the turn button.
- Storage that's blocked, cleared, or full and then freed. Two tabs turning at the same moment.
- A family that dies out, and two that grew to over 40 people. With the processor slowed four times, none of ten kinds of press in a large album took half a second.
- Dark mode, forced colors and a large font.

I didn't try another browser, a real phone or a screen reader.
