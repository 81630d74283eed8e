# Reviews

## 2027-01-08, after Undo (dcbaea4)

I played the built page in Chromium, on its software GPU, with mouse, touch and key events. I tried Undo around drags, slides, open questions, a feast, the end of a challenge and carrying on; clicking twice; pinching; two tabs and reloads; broken saves; 28 window sizes in both kinds of play; and 53 years of free play. I also checked 633 random steps on the page, with 64 undos, against a model of my own, for the ledger's totals, baskets, prices, holes, rests and what Undo offers. None of those failed. No real phone or GPU was tried.

### Bugs, worst first

**1. A double click on Remove also sinks a well, and then the removal can't be undone.**

- Input: on a first visit in a window of 1920 by 950, pause, click the western well, and double-click Remove. Two taps on Remove at 390 by 844 do the same.
- Right answer: the well goes, nothing is built, and Undo offers to put it back. The player aimed only at Remove, and a slip of the hand there is what Undo was asked for.
- What it did: it removed the well, and sank one of 22 m west of the maize. Undo took back only that one, so the western well was gone for good.
- A question's buttons do it too, and in a challenge it costs baskets. At 1280 by 720, after 120 untouched days, click the cistern, click Remove, and double-click "Remove it". An 11 m well is sunk in the cistern's place, and the barn goes from 23 to 8. Undo returns the 15, but not the cistern.
- It happens where there's an empty plot behind the button, so it depends on the window's size.

**2. A pinch sinks or moves a well, and pays for it, if one finger is on a label, a + or a panel.**

- Input: start a challenge on a touch screen of 390 by 844. Put one finger in the ground 2 m down, under the + west of the maize, and a second on the western well's label. Spread them by 36 pixels each, one down and one up, and lift both.
- Right answer: nothing changes, as when both fingers are on the ground. README.md says that only one finger builds or moves anything, and that pinching leaves the wells as they were.
- What it did: it sank a 5 m well, and the barn went from 10 to 1. With the first finger on the western well, it lowered that from 11 m to 14 m, for 3 baskets. Undo is then for this move, in place of the one before.

### For the owner to decide

1. **Should a slip just before a feast be final?** The ticket gives Undo 30 days so that nobody has to pause, but a move that cost baskets loses it at the feast. In an untouched challenge the barn has 33 after 718 days. A stray 4 m well takes 8, and two days later, which is a third of a second in Play, the year is hungry and Undo is gone. README.md and the Guide give this exception, which keeps the Record from changing.
2. **Should Undo let a player use a well without ever paying for it?** Sink it, undo and sink it again every 29 days, and undo it on the day before each feast. Take the challenge ticket's case 5, which wins two stars, and add a 2 m well west of the melons from year 12. Bought, it gives one star. Borrowed like this, it gives three, with 5 more baskets picked and none spent on it. I ran this on the rules, and not on the page. Each refund is just what the ticket asks for, but README.md said that nobody gains by Undo.
3. **Should Undo leave alone a pump that the player set by hand?** Set the eastern pump to 1,000 L, sink a well west of the maize, and undo that. The pump goes to 2,400 L, though the sinking hadn't changed it. This fits "other pumps follow their gardens", but Undo leaves that well pumping harder than before the slip.
4. **Should undoing a removal bring back a cistern's or a pond's water?** After 120 days, remove the cistern with its 136,064 L, and undo at once. It stands again, empty. README.md and the Guide say so, and Remove has asked first.
