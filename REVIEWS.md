# Reviews

The three bugs below have been fixed, and damage to one part of a save is now reported. README.md's Limits has the other gaps.

## 2027-01-09, after Play it afresh

One bug, which is rare and loses nothing. None was found in Play it afresh itself.

### What was tried

- The built page in Chromium, by mouse, keys and touch, from 320 to 1280 wide: Play it afresh when solved and unsolved, pressed twice, held down and undone; a drag out of the mat; keys inside the dialogs; odd addresses; damaged saves; full storage; and going Back to a tab that had missed another's changes.
- 750 random steps in two tabs, across challenges, a deal and the draft. The tabs always agreed, and showed just the hints that had been asked for.
- The Answer's steps for all 24 challenges and 2,400 deals, exactly and with each card 2.45 mm out in 12 directions. Every seed dealt, and every one was solved. The slowest of 50 woven deals opened in 0.3 s.
- 300 random walks through fair six-card drafts with tucks. Every draft got a link. One walk found the bug below, and a search then sharpened the example.

### Bug: a homemade weave's Answer can fail when one card is 0.3 mm out

**Input.** Open this link, whose layout the draft calls fair:

    ?challenge=own-AYAR2AH7HAF3QZAACEAQMQANJBMKYBIA542PZYADEASAP7NICBUGW3AOB4ITAAZAAK6BQCYBFTXTI2SAXLEX2TI

Press Hint and Answer. It says "From the bottom up: 5♦, 6♥, 10♦, 8♣, 7♠, 5♣. Then slip the 8♣ under the 5♦." Do just that, with every card on its marked place, except that the 10♦ is 1 mm too far up the screen.

| Card | mm right of the middle | mm down | Degrees |
|-|-|-|-|
| 5♦ | 3 | -43 | 272 |
| 6♥ | -43 | -8 | 8 |
| 10♦ | -2 | 29 (its place is 30) | 256 |
| 8♣ | 16 | 34 | 227 |
| 7♠ | -6 | 42 | 275 |
| 5♣ | 44 | 8 | 7 |

**The right answer** is Solved. SPEC.md asks for "enough slack to reproduce by hand", and README.md says that any one card can be 2.5 mm out of place.

**What it did.** The slip says "The 8♣ also had to go under the 10♦", and about half of one of the 10♦'s pips is left in sight. The page says "1 pip is partly covered", though every card meets its aim and no step is left. It's the same with the 10♦ 0.3 mm or 2 mm too far up. With the 10♦ exactly in place the steps do solve it, and it stays solved if the 10♦ is then slid 2 mm up.

### Known gaps, for the owner to decide

- **A star can be lost after storage has been freed.** Fill storage, and move a card in challenge 1. Free it, and move a card in another tab. Then solve challenge 1 in the first tab. It says "This challenge has its star", and after a reload it's unsolved, with no star. The "couldn't be saved" notice does show. README.md lists this as a limit.
- **A tab from before Play it afresh brings hints back.** Leave the previous release open on challenge 7. In a new tab, take both hints in challenge 1, and press Play it afresh. Move a card in the old tab, and reload the new one. The aims and the answer show again, unasked. This lasts only while old tabs stay open, or after a rollback.
- **Damage to one part of a save isn't reported.** A star whose word is spoiled is dropped without a notice. If a challenge's `hints` is spoiled in a save from before Play it afresh, the hint is forgotten, and solving it then earns a star.
- **Two tabs can disagree about a forgotten deal.** Take Hint in a deal and leave it open, play 50 others in a second tab, and open the first deal there. One tab shows the aims, and the other doesn't.

## 2027-01-09, a second look

Two bugs, both after a tuck. The bug and the gaps above are still open, and weren't tried again.

### What was tried

All of it in Chromium, on the built page, but for the last line.

- Tucks that make no weave, and slides and fairness after them. That found bug 1.
- Pressing one spot twice while the page shifts. That found bug 2.
- 780 random steps on a phone, in the draft, a weave and a deal: one to three fingers, cancelled touches, keys during a drag, and the tools. No card stuck to a finger, nothing stopped with an error, and all 60 reloads brought back the same table.
- Phones on their side, tablets and wide screens, from 568 by 320 to 2560 by 1080. Every enabled button could be reached, and the page never scrolled sideways. Forced colors are readable.
- Hosting in a subfolder, a script that takes 3 s to arrive, blocked storage, and whether a damaged save's text is kept. All were fine.
- Caps Lock and shifted digits, which work. On a Russian layout the Q and E keys don't spin, which wasn't counted as a bug.
- The 104 tests of rules/ and play/, run as JavaScript. They pass.

### Bug 1: three cards in a plain row are taken for a weave

It takes one ordinary tuck, of a card between two others that don't touch each other. Cards here are upright, and level with the mat's middle.

**Input A, a slide.** Open challenge 13. Put the 4♣ in the middle, the 4♥ 40 mm left and the 7♠ 40 mm right, in that order, pressing To top for each. Select the 4♣, and slip it over the 7♠. Now the 4♥ lies on the 4♣, which lies on the 7♠, and no card covers any of the 4♥. Drag the 4♥ 20 mm to the right.

**The right answer** is that the 4♥ slides over the 7♠ and still shows 4 pips, as a real card would. How to play says that a card that's slid "keeps its place in the stack". README.md makes an exception only for closing a weave's hole, or where cards would pass through each other, and here there's neither.

**What it did.** The 4♥ dives beneath both cards and shows 0 of 4, and the page says "The 4♥ also had to go under the 4♣." If To top is pressed on the 4♥ first, which changes nothing in sight, the same drag works.

**Input B, a draft.** In a new draft, allow tucks, and put the A♠ and the 2♠ 25 mm left. Put the 4♣ in the middle, the 5♥ 25 mm left and the 3♦ 40 mm right, in that order, pressing To top for each. Slip the 4♣ over the 3♦.

**The right answer** is "It's fair", asking for 5 hearts, 2 clubs, 3 diamonds and no spades. It's a plain stack, with no weave and no hole.

**What it did.** It says "It isn't fair yet. A weave's hole is too small.", outlines the three cards, and disables Copy link and Try it, even after a reload. Turning Allow tucks off and on again moves no card, and then it's fair.

**It also eats into the 2.5 mm of slack.** This is that draft's link:

    ?challenge=own-AUAQIAHWHQAAAAAABUAAAAAAAAAAAFQAB6QAAAAAAAPAB5R4AAAAAAA7BD3DYAAAAAACNT6L44

Solve it by input B's moves, and slide the 5♥ 2.3 mm to the right. It should stay solved, but the 5♥ goes under the 4♣, leaving 2 hearts and 4 clubs in sight.

### Bug 2: a second press on Undo can land on Play it afresh

**Input.** In a window 1280 by 800, open challenge 13 and press Hint. Select the 7♠, press Spin left, and slip it under the 8♥. The page says "The 7♠ also had to go under the 4♣ and the 7♦." Click the middle of Undo, and a second later click again without moving the mouse.

**The right answer** is two moves undone, with the aims still showing, and both moves there to redo.

**What it did.** The first click moves the buttons up by 53 pixels, so the second presses Play it afresh. Every card goes back to the fan, the hints are put away, and Redo is emptied. Undo brings back the cards, but not the hints or the tuck. It's the same at 1920 wide, and by touch at 320 and 390, if the 7♠ is slipped under the 4♥. When the notice names just one card, the second press hits no button. A quick double click with the mouse doesn't press Play it afresh.
