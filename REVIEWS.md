# Reviews

## 2027-01-08, after Undo (dcbaea4)

I played the built page in Chromium, on its software GPU, with mouse, touch and key events. I tried Undo around drags, slides, open questions, a feast, the end of a challenge and carrying on; clicking twice; pinching; two tabs and reloads; broken saves; 28 window sizes in both kinds of play; and 53 years of free play. I also checked 633 random steps on the page, with 64 undos, against a model of my own, for the ledger's totals, baskets, prices, holes, rests and what Undo offers. None of those failed. No real phone or GPU was tried.

### Bugs, worst first

**1. A double click on Remove also sinks a well, and then the removal can't be undone.**

- Input: on a first visit in a window of 1920 by 950, pause, click the western well, and double-click Remove. Two taps on Remove at 390 by 844 do the same.
- Right answer: the well goes, nothing is built, and Undo offers to put it back. The player aimed only at Remove, and a slip of the hand there is what Undo was asked for.
- What it did: it removed the well, and sank one of 22 m west of the maize. Undo took back only that one, so the western well was gone for good.
- A question's buttons do it too, and in a challenge it costs baskets. At 1280 by 720, after 120 untouched days, click the cistern, click Remove, and double-click "Remove it". An 11 m well is sunk in the cistern's place, and the barn goes from 23 to 8. Undo returns the 15, but not the cistern.
- It happens where there's an empty plot behind the button, so it depends on the window's size.

**2. A pinch sinks or moves a well, and pays for it, if one finger is on a label, a + or a panel.**

- Input: start a challenge on a touch screen of 390 by 844. Put one finger in the ground 2 m down, under the + west of the maize, and a second on the western well's label. Spread them by 36 pixels each, one down and one up, and lift both.
- Right answer: nothing changes, as when both fingers are on the ground. README.md says that only one finger builds or moves anything, and that pinching leaves the wells as they were.
- What it did: it sank a 5 m well, and the barn went from 10 to 1. With the first finger on the western well, it lowered that from 11 m to 14 m, for 3 baskets. Undo is then for this move, in place of the one before.

### For the owner to decide

1. **Should a slip just before a feast be final?** The ticket gives Undo 30 days so that nobody has to pause, but a move that cost baskets loses it at the feast. In an untouched challenge the barn has 33 after 718 days. A stray 4 m well takes 8, and two days later, which is a third of a second in Play, the year is hungry and Undo is gone. README.md and the Guide give this exception, which keeps the Record from changing.
2. **Should Undo let a player use a well without ever paying for it?** Sink it, undo and sink it again every 29 days, and undo it on the day before each feast. Take the challenge ticket's case 5, which wins two stars, and add a 2 m well west of the melons from year 12. Bought, it gives one star. Borrowed like this, it gives three, with 5 more baskets picked and none spent on it. I ran this on the rules, and not on the page. Each refund is just what the ticket asks for, but README.md said that nobody gains by Undo.
3. **Should Undo leave alone a pump that the player set by hand?** Set the eastern pump to 1,000 L, sink a well west of the maize, and undo that. The pump goes to 2,400 L, though the sinking hadn't changed it. This fits "other pumps follow their gardens", but Undo leaves that well pumping harder than before the slip.
4. **Should undoing a removal bring back a cistern's or a pond's water?** After 120 days, remove the cistern with its 136,064 L, and undo at once. It stands again, empty. README.md and the Guide say so, and Remove has asked first.

## 2027-01-08, a second look (bc487e8)

I played the built page in Chromium, on its software GPU, where the review above hadn't looked. I tried single taps where a panel is about to open; whether picking a well shifts the picture, in 20 window sizes and with larger fonts; Escape and the shortcuts during drags, on sliders and in dialogs; clicks outside a dialog; a well's advice while paused; storage that's blocked or full; reloads over 24 years with no wells; ten wells flat out for 12 years; and the challenge ticket's case 5 to its end on a phone, with reloads. I also checked 900 single days of random wells, with 27 shut-offs, against the rules for draws, shut-offs, rests, gardens and the ledger's totals. Three more years with five reloads on the way gave the same save as with none. Only what's below went wrong. Touch was emulated, and no real phone or GPU was tried. I didn't retry the two bugs above, and the code hasn't changed.

### Bugs, worst first

**1. One tap on the ground also presses a control in the panel that it opens. That can remove a well, change a pump, or lose baskets that Undo won't return.**

- Input: on a touch screen of 390 by 844, leave a challenge untouched for 165 days, so that the barn has 27, and pause. Tap once at (285, 678), which is in the brine under the + west of the maize, just above the bottom panel.
- Right answer: what a mouse click there does. A 22 m well is sunk for 26 baskets, and Undo takes it back and returns them. That stray click is the very slip that Undo was asked for.
- What it did: it sank the well, and the same tap pressed Remove. The plot was empty, and the barn had 1. Undo offered "removing well", put the 22 m well back, and was then disabled. The 26 baskets were gone for good.
- It removes standing wells too. In a new challenge on a touch screen of 820 by 1180, tap (717, 1015), under the eastern well. That should only select it, and the well is removed. Undo does put it back.
- It sets pumps too. In that same new challenge, tap (346, 1050), under the western well. Its pump goes from 8,000 L to 6,200 L, which Undo can't take back.
- It happens in both kinds of play, in the strip of ground, some 40 to 60 pixels high, that a selected plot's panel covers and the hint doesn't. Unlike the two bugs above, it takes just one finger and one tap.

**2. While time is stopped, a brackish well's panel doesn't follow its sliders, and tells the player to ease a pump that's off.** This one is minor.

- Input: leave the opening island for 124 days, until the western well's panel says "Its water is brackish. Ease the pump, or raise the well." Pause, raise it to 2 m, and set its pump to 0.
- Right answer: advice that fits those settings. README.md says that the panel "goes by how the wells are set now", and "follows the sliders while time is stopped". One day later it says "At this depth it can give only 1,000 L a day."
- What it did: it said "Its water is brackish. Ease the pump." So a player who pauses to take the game's first warning is told to keep easing, and isn't told that the well is now too shallow. At 3 m with Match gardens it says the same, though the well can give only 2,000 of the 4,600 L.

### For the owner to decide

1. **Should Escape cancel a drag in the picture?** In a new challenge, drag the western well to 16 m, and press Escape. The preview and its price go. Let go then, and it costs nothing. But if the mouse first slips by one pixel, the preview is back, and letting go pays 5 baskets. Escape does cancel a slide by the arrow keys, and README.md says that a drag that's interrupted costs nothing. Undo returns the 5.
2. **Should a click above the ground sink a well?** In a new challenge, click or tap the right half of the barn. A 2 m well is sunk east of the taro, for 6 of the 10 baskets. README.md says to click in the ground. A mouse is shown the price first, but a quick tap has no time to see it. Undo returns the 6.
3. **Should windows under 360 pixels wide be supported?** README.md promises nothing for them. At 320 by 568 in a challenge, pressing on the western well shifts the picture under the pointer. A press that slips one pixel sideways then lowers the well and pays for it: 1 m by mouse, and 2 m by finger. I saw no shift at 360 or wider.
