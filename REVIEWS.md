# Reviews

## 2027-01-09, after Play it afresh

One bug, which is rare and loses nothing. None was found in Play it afresh itself.

### What was tried

- The built page in Chromium, by mouse, keys and touch, from 320 to 1280 wide: Play it afresh when solved and unsolved, pressed twice, held down and undone; a drag out of the mat; keys inside the dialogs; odd addresses; damaged saves; full storage; and going Back to a tab that had missed another's changes.
- 750 random steps in two tabs, across challenges, a deal and the draft. The tabs always agreed, and showed just the hints that had been asked for.
- The Answer's steps for all 24 challenges and 2,400 deals, exactly and with each card 2.45 mm out in 12 directions. Every seed dealt, and every one was solved. The slowest of 50 woven deals opened in 0.3 s.
- 300 random walks through fair six-card drafts with tucks. Every draft got a link. One walk found the bug below, and a search then sharpened the example.

### Bug: a homemade weave's Answer can fail when one card is 0.3 mm out

**Input.** Open this link, whose layout the draft calls fair:

    ?challenge=own-AYAR2AH7HAF3QZAACEAQMQANJBMKYBIA542PZYADEASAP7NICBUGW3AOB4ITAAZAAK6BQCYBFTXTI2SAXLEX2TI

Press Hint and Answer. It says "From the bottom up: 5♦, 6♥, 10♦, 8♣, 7♠, 5♣. Then slip the 8♣ under the 5♦." Do just that, with every card on its marked place, except that the 10♦ is 1 mm too far up the screen.

| Card | mm right of the middle | mm down | Degrees |
|-|-|-|-|
| 5♦ | 3 | -43 | 272 |
| 6♥ | -43 | -8 | 8 |
| 10♦ | -2 | 29 (its place is 30) | 256 |
| 8♣ | 16 | 34 | 227 |
| 7♠ | -6 | 42 | 275 |
| 5♣ | 44 | 8 | 7 |

**The right answer** is Solved. SPEC.md asks for "enough slack to reproduce by hand", and README.md says that any one card can be 2.5 mm out of place.

**What it did.** The slip says "The 8♣ also had to go under the 10♦", and about half of one of the 10♦'s pips is left in sight. The page says "1 pip is partly covered", though every card meets its aim and no step is left. It's the same with the 10♦ 0.3 mm or 2 mm too far up. With the 10♦ exactly in place the steps do solve it, and it stays solved if the 10♦ is then slid 2 mm up.

### Known gaps, for the owner to decide

- **A star can be lost after storage has been freed.** Fill storage, and move a card in challenge 1. Free it, and move a card in another tab. Then solve challenge 1 in the first tab. It says "This challenge has its star", and after a reload it's unsolved, with no star. The "couldn't be saved" notice does show. README.md lists this as a limit.
- **A tab from before Play it afresh brings hints back.** Leave the previous release open on challenge 7. In a new tab, take both hints in challenge 1, and press Play it afresh. Move a card in the old tab, and reload the new one. The aims and the answer show again, unasked. This lasts only while old tabs stay open, or after a rollback.
- **Damage to one part of a save isn't reported.** A star whose word is spoiled is dropped without a notice. If a challenge's `hints` is spoiled in a save from before Play it afresh, the hint is forgotten, and solving it then earns a star.
- **Two tabs can disagree about a forgotten deal.** Take Hint in a deal and leave it open, play 50 others in a second tab, and open the first deal there. One tab shows the aims, and the other doesn't.
