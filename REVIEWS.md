# Reviews

## 2027-01-08, of 7608d41

Two bugs, both small. I found no wrong face or trail, no lost album and no panic.

### Bugs, worst first

Each starts from a fresh first album, in Chromium.

**1. An invisible character gets a name past both refusals.** Such characters can come along with pasted text.

| Input | Right answer, and why | What the page did |
|-|-|-|
| Rename Bea to "Rosa" followed by a zero-width space (U+200B), and turn to 1925. | "That name is taken." Nobody gets a name that someone else has, and no reader can tell these two apart. | It accepted the name. The captions of 1925 have both "Rosa, 8" and "Rosa, 34", and a note says "Bea now goes by Rosa." A left-to-right mark (U+200E) before "Rosa", or a soft hyphen (U+00AD) inside it, is accepted too. |
| Rename Mina to U+200B alone, and turn to 1925. | "A name needs 1 to 12 characters.", as for three spaces, since there's nothing to see. | It accepted the name. Her caption is ", 28", a note says "Mina now goes by .", and the tree has her with no name. U+3164, U+2800 and U+FE0F are each accepted too. |
| Rename Mina to a right-to-left override (U+202E) followed by "Mina", and turn to 1925. | A refusal, or a caption that still gives her age as 28. Everyone's age agrees with the page's year. | Her caption and her row read "82 ,aniM". |

She can be renamed again, but a page that has been turned keeps these for good.

**2. On a phone that's held sideways, following a feature takes whoever is chosen out of view.**

- Input: in a touch window of 667 by 331 pixels, open the family tree, choose Leopold, and follow his nose.
- Right answer: his portrait and name are still in view. README.md says "Following a feature leaves whoever is chosen in view", and the ticket asks for that on a phone.
- What the page did: choosing him scrolled over half of his portrait off the top of the screen, and following his nose left 7% of it. At 800 by 360, 54% is left. At 800 by 300, his portrait and name are both wholly gone, and in the tree of 1950 everyone below the top row loses a third of their portrait. Scrolling back up shows him. It's right at 844 by 390, and at five upright sizes from 320 by 568 to 390 by 800.

### For the owner to decide

These are in gaps that README.md names or leaves open. I saw each one.

- **Should names that a reader would call the same be refused?** Two people can be "Işık" and "IŞIK", "İpek" and "ipek", or "Νίκος" and "ΝΙΚΟΣ", though each pair differs only by its language's capitals. They can also be "O'Neil" and "O’Neil", or "Mary Ann" with a plain and a no-break space.
- **Should the page ask before it replaces a save that can't be read?** With a save of 1980 that was cut short, one rename put the fresh album in its place, and the notice went. The old text stays in the browser's storage as "story.unread", but the page offers no way to it.
- **Should a tab that has missed a choice, but no turn, say so?** If it missed Leopold's move to the farm, "Turn to 1925" moves him there for good, though its planner showed him at Linden Street. It also goes on refusing a name that the other tab has freed. I had to withhold the storage event to see these, since Chromium caught up by itself after a freeze and after Back.
- **In an old save where two people share a name, may one take it back?** Once they've turned a page under another name, they're told "That name is taken.", though people can take back their own names. I made that save by hand.

### What I tried

All of it was in the built page, in Chromium.

- 36 random families, played to 2025 with random moves, pursuits, partners, children and clashing names, and reloaded after every turn. Forecasts and captions matched each new page. A separate model of README.md's rules agreed on what each child copies, who raised them and whom a feature came from, and found no shared name.
- In those families' trees, at 390, 1000 and 1400 pixels wide, about 5,000 features were followed. No thread touched anyone else, and no two families' lines ran together.
- Some 45 odd names, with emoji, accents, right-to-left scripts, control characters and half a surrogate pair. Renaming in both old saves.
- Starting another album in a second tab, while the first had each of three dialogs, a trail, the tree or an earlier page open. A tab that missed a turn, a full storage (the page warns), dragging someone who was just renamed, and double clicks.
- What a touch would hit along each feature of each face, in six reunion photographs. Following a feature at 13 phone and tablet sizes.

I didn't try another browser, a real phone or a screen reader.
