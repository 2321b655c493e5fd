# Reviews

## 2027-01-08, of 72e0724 (rings)

Pixels are in a 1280 by 800 window, in a fresh browser. The diamond, its shadow and the rod are those of TICKET.md.

### What I tried

- In Chromium, by mouse and by finger: closing, opening, redrawing and touching up rings, Undo and Redo, Escape in menus and dialogs, two tabs, a kept sculpture that was cut short, Start over and changing an example, five phone sizes, and 60 long rings, which opened in 9 seconds.
- Through the rules: 300 random sessions of drawing, hooking, correcting and removing, from any side and under any sun. None panicked, opened a ring, moved a point off its drawing or came back changed from a link.
- Some 4,500 rings of a known shape, with shadows that were exact, shaky, short, long or backward, most of them both free and hooked.

### Bugs

**1. Touching up a ring's shadow at its joint throws most of that shadow away.**
- Input: draw the diamond and its shadow, and choose **Touch up its shadow**. Draw (740, 556) to (756, 540), which brings the shadow's end round to its start.
- Right: the last 20 or so units of the shadow change, and the ring still has no guess. The page says "Draw over a part of the dark line", and closing that gap is the obvious touch-up for a ring. README.md says that a stroke replaces "the part between" its ends. A loop has two such parts, and nobody means the long one by a short stroke.
- Got: the shadow goes from 73 points to 10, and the ring is 78% guess, with no notice. That's saved at once. Undo brings it back, but not after a reload.
- A stroke across the joint does the same: (735, 557), (758, 547), (783, 550) leaves 20 points and 65% guess. So does tracing exactly over the last part of case 6's shadow, from (738, 566) to (694, 560), which leaves 15 of its 35 points and 25% guess.

**2. A wire's open menu still works after Redo brings back a waiting line.** This is minor.
- Input: draw the rod, press the left arrow six times, draw (600, 300) to (600, 180), and press Escape. Open Wire 1's menu, press Ctrl+Shift+Z, and choose **See it as drawn**.
- Right: README.md says that the view can't move while a line waits for its shadow.
- Got: the view jumps to the rod's, while the line and its rays stay as they were seen from the side. "start here" is now off the rod's shadow, and **As drawn** and **Walk** are disabled. Choosing **Remove it** instead drops the waiting line, and Redo can't bring it back.

### For the owner to decide

These follow README.md or the ticket, but could hurt a sketcher.

- **A ring can come out inside out, with no guess to show it.** Of 200 round hoops whose exact shadows were drawn the other way round, 40 were over 60 units from their true shape, though "Using it" says to draw from either end. It also happened to 2 of 1,000 polygons whose exact shadows were drawn the same way round, since a wrong reading with no guess beats a right one with 3%. For (706, 253), (763, 352), (770, 309), (706, 253), with the shadow (796, 538), (854, 650), (834, 524), (796, 538), the second corner should be about 678 deep, and is 1,004. Should there be a way to flip a ring?
- **A ring's shadow has to start under its joint.** The diamond's whole shadow, drawn as a closed loop from (627, 572), leaves 19% guess, and puts the top corner 880 deep in place of 919. A loop has no ends to see, so should it be read from anywhere?
- **A guessed end drags a known one with it.** With only the first three points of its shadow, the open diamond starts 919 deep, as that shadow says, and is 38% guess. The ring's joint is 830 deep, halfway to an end that's only a guess, and it's 54% guess. Should the end that has a shadow win?
- **Closing can add a guess after a small miss.** (796, 245), (676, 394), (785, 251), (796, 245), with the shadow (909, 645), (746, 595), (862, 520), (919, 642), is 15% guess as a ring, and has none when it's opened. That was 2 of 1,000 polygons whose shadows missed by 10.
- **On a small phone, the prompt hides the ring that it's about.** At 320 by 568 and 667 by 300, its buttons cover case 6's ring and the "closed" tag. At 568 by 320, the sun's dial also covers part of **Unhook its start**.
