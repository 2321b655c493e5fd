# Reviews

## 2027-01-08, of 72e0724 (rings)

Pixels are in a 1280 by 800 window, in a fresh browser. The diamond, its shadow and the rod are those of TICKET.md.

### What I tried

- In Chromium, by mouse and by finger: closing, opening, redrawing and touching up rings, Undo and Redo, Escape in menus and dialogs, two tabs, a kept sculpture that was cut short, Start over and changing an example, five phone sizes, and 60 long rings, which opened in 9 seconds.
- Through the rules: 300 random sessions of drawing, hooking, correcting and removing, from any side and under any sun. None panicked, opened a ring, moved a point off its drawing or came back changed from a link.
- Some 4,500 rings of a known shape, with shadows that were exact, shaky, short, long or backward, most of them both free and hooked.

### Bugs

**1. Touching up a ring's shadow at its joint throws most of that shadow away.**
- Input: draw the diamond and its shadow, and choose **Touch up its shadow**. Draw (740, 556) to (756, 540), which brings the shadow's end round to its start.
- Right: the last 20 or so units of the shadow change, and the ring still has no guess. The page says "Draw over a part of the dark line", and closing that gap is the obvious touch-up for a ring. README.md says that a stroke replaces "the part between" its ends. A loop has two such parts, and nobody means the long one by a short stroke.
- Got: the shadow goes from 73 points to 10, and the ring is 78% guess, with no notice. That's saved at once. Undo brings it back, but not after a reload.
- A stroke across the joint does the same: (735, 557), (758, 547), (783, 550) leaves 20 points and 65% guess. So does tracing exactly over the last part of case 6's shadow, from (738, 566) to (694, 560), which leaves 15 of its 35 points and 25% guess.

**2. A wire's open menu still works after Redo brings back a waiting line.** This is minor.
- Input: draw the rod, press the left arrow six times, draw (600, 300) to (600, 180), and press Escape. Open Wire 1's menu, press Ctrl+Shift+Z, and choose **See it as drawn**.
- Right: README.md says that the view can't move while a line waits for its shadow.
- Got: the view jumps to the rod's, while the line and its rays stay as they were seen from the side. "start here" is now off the rod's shadow, and **As drawn** and **Walk** are disabled. Choosing **Remove it** instead drops the waiting line, and Redo can't bring it back.

### For the owner to decide

These follow README.md or the ticket, but could hurt a sketcher.

- **A ring can come out inside out, with no guess to show it.** Of 200 round hoops whose exact shadows were drawn the other way round, 40 were over 60 units from their true shape, though "Using it" says to draw from either end. It also happened to 2 of 1,000 polygons whose exact shadows were drawn the same way round, since a wrong reading with no guess beats a right one with 3%. For (706, 253), (763, 352), (770, 309), (706, 253), with the shadow (796, 538), (854, 650), (834, 524), (796, 538), the second corner should be about 678 deep, and is 1,004. Should there be a way to flip a ring?
- **A ring's shadow has to start under its joint.** The diamond's whole shadow, drawn as a closed loop from (627, 572), leaves 19% guess, and puts the top corner 880 deep in place of 919. A loop has no ends to see, so should it be read from anywhere?
- **A guessed end drags a known one with it.** With only the first three points of its shadow, the open diamond starts 919 deep, as that shadow says, and is 38% guess. The ring's joint is 830 deep, halfway to an end that's only a guess, and it's 54% guess. Should the end that has a shadow win?
- **Closing can add a guess after a small miss.** (796, 245), (676, 394), (785, 251), (796, 245), with the shadow (909, 645), (746, 595), (862, 520), (919, 642), is 15% guess as a ring, and has none when it's opened. That was 2 of 1,000 polygons whose shadows missed by 10.
- **On a small phone, the prompt hides the ring that it's about.** At 320 by 568 and 667 by 300, its buttons cover case 6's ring and the "closed" tag. At 568 by 320, the sun's dial also covers part of **Unhook its start**.

## 2027-01-08, of de4a8b4 (all but rings)

The code is the same as above, so that review's bugs are still open. Pixels and the rod are as above.

### What I tried

- In Chromium: storage that's really full, two tabs, going Back to a cached page, Undo and Redo across Start over, links and the shelf, the wheel, the dial, keys after menus and in dialogs, a site in a subfolder, a saved picture, and springs of up to 800 points.
- 110 links with extreme viewpoints, suns, hooks and strokes, and some 3,000 random steps by mouse, finger and key, with motion on. None made the page throw an error. Each link was refused, or could be walked around.
- Through the rules: 800 open rods, arcs, waves and springs with exact shadows. None had a guess when its shadow was drawn from its start, and only one was then over 60 units from its true shape, at 62.

### Bugs

**1. After one failed save, a tab writes over all that's drawn in another tab since.**
- Input: with a full shelf and a sculpture of one wire, draw a long second wire in tab A, which says "Your changes couldn't be saved on this device." Open tab B, delete a large sculpture from its shelf to make room, and draw two wires there, which are saved. Go back to A, and draw one more.
- Right: B's two wires stay, in the sculpture or on the shelf. README.md says "A change in another tab shows here too", and Start over in A's place does shelve them.
- Got: A never shows B's wires, and its next wire erases them from the browser and from B. They aren't on the shelf, B's Undo is disabled, and neither tab says that they've gone. They can't be got back.

**2. Scrolling on an empty sky backs away without limit, until no shadow works.**
- Input: in a fresh browser, scroll down by 45 notches of 100 pixels. Draw the rod and its shadow.
- Right: a wire with no guess, since that shadow runs on the clouds from one bright ray to the other, as the prompt asks. It has none after 40 notches. Once there's a wire, stepping back stops at a distance where a shadow still works.
- Got: 100% guess, and "The shadow doesn't say how far away they are." After 90 notches, shadows between the rays at y = 400, 560, 700 and 799 are all 100% guess. The rays are still drawn, and nothing says that the view is the trouble. A new shadow goes back to the same viewpoint, so the wire has to be removed and drawn again after **As drawn**.

### For the owner to decide

These follow README.md, or could be meant, but could hurt a sketcher.

- **A short touch-up can throw away much of an open wire's shadow too.** It's like the first review's bug 1, but happens wherever a shadow runs beside itself, as a flat shape's or a coil's does. Draw (500, 200), (700, 260), (520, 320), with the shadow (628, 560), (792, 560), (612, 564), and touch it up from (650, 559) to (685, 565). The shadow goes from 55 points to 25, and the wire from no guess to 57%, with no notice. On the cup of tea's Wire 1, 78 of 241 short strokes that were 3 units off the line each cut out over 20 points. Should both ends of a short stroke meet the same strand?
- **Undo and Redo can replace a whole sculpture that has no copy on the shelf.** Draw the rod, Start over, Undo, and delete the shelf's copy, which is now a spare. Redo then empties the sky with no notice, and after a reload the rod is gone for good. So is a shelved sculpture if you add a wire to it, delete its old copy, Undo that wire and reload. Should they shelve what they replace?
- **Undoing your first change to a link takes the friend's whole sculpture away.** Open a link in a fresh browser, add a wire, and Undo. The sky is empty, and the link has left the address bar and the history. Once you draw again, only the friend's message has it. Should Undo go back to the sculpture that you were visiting?
- **An open wire along a ray leans the other way if its shadow is drawn from the other end.** For (628, 279) to (658, 376), the shadow (718, 538) to (742, 614) puts its start about 957 deep. Drawn backward, it's about 736, with no guess. Of the 800 open wires, 14 were over 60 units out with no guess when their shadows were drawn backward. README.md names this gap, but How it works just says "from either end".
- **After a menu, the up and down arrows open it again, and don't walk.** Choose an example and press Up, and Examples opens. After **See it as drawn**, Up opens that wire's menu on **Remove it**. Left and Right still walk.
- **The notice of a failed save covers most of the toolbar,** including Undo.
