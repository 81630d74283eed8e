# The Island's Sweet Water

This is a game about keeping a small island's wells sweet. Rain soaks into the island and gathers as a lens of fresh water, which floats on the sea's. You see it in cross-section, and sink wells to water five gardens, which give 40 baskets a year if they get all that they want. Pump too hard, and a cone of brine rises and shuts the well.

In free play nothing costs anything. In the challenge you pay in baskets for what you build, and have to feed the village for 13 years.

## Running it

    stet run              # serves it at http://127.0.0.1:8080, for a browser that has WebGPU
    stet prove            # proves the claims
    stet test             # takes about 20 minutes, since the page's tests draw in software
    stet test --scripts   # also runs the script in test/

The script in test/ needs node and Chromium, and so do the page's tests.

## A first year

The island opens in free play, with one well that's pumped too hard. Left alone, that well shuts within half a minute, and the year gives only 28 baskets. Here is how to do better.

1. Press **Start again**, and choose **Challenge**. Time is paused, and the barn has 10 baskets.
2. Click the deep well in the middle, which is west of the taro. Its panel says "It spills 3,400 L a day into the sea."
3. Press **Match gardens**, which eases its pump to 4,600 L a day. Slide **Depth** to 6 m, away from the salt.
4. Choose **Pond**, and click the + that's furthest to the left. The barn now has 6.
5. Press **Play**, and the year's 360 days take a minute, or press **Hurry**. Then a notice says "Year 1 gave 40 baskets. The village feasted on 30, 4 spoiled, and the barn has 12."

From here on, watch the forecast. The third year is dry, the fifth ends in a storm, and the seventh is a drought. The **Guide** lists the keys.

## The rules

A *move* is building, removing, or setting a depth or a pump. A rule that's *proved* holds for every game, and one that's *only tested* has been tried on examples. [How sure it is](#how-sure-it-is) gives the limits of both.

### Wells and gardens

There are ten plots, each for a well, a cistern or a pond. Click in the ground under a + to sink a well to that depth, or on the + for one of 4 m, which is the only depth that the keyboard can sink. Drag a well deeper or shallower, and click it to set its pump. A deep well can give more, but it's nearer to the salt. Cisterns save rain so that pumps can ease off, and ponds soak runoff into the lens. A garden's *rainwater* is what showers and cisterns give it.

The rock is divided into *cells*, which are blocks 4 m wide and 1 m deep, each with its own water and salt. A well's *two cells* are the lowest two that it reaches, in its plot's column.

These rules are proved:

- **A garden drinks from its nearest well.** If two are equally near, each has half of its thirst and half of its rainwater as its part.
- **An open well draws what it's set to,** less its part of its gardens' rainwater, up to 1,000 litres for each metre of depth after the first. So rain doesn't slow a pump that's set far above what its depth can give. It draws less only if one of its two cells holds under half of that.
- **A well never takes more than its two cells contain.** A day runs each well once. What it draws is just what they lose to it, with their share of the salt, and pumping touches no other cell.
- **An open well shuts off exactly when the day's draw has over 2 grams of salt to the litre.** Nothing else shuts it, and no water over that limit reaches a garden, even on that day.
- **A shut-off gives its plot 75 days of rest,** whatever stands there, and no move or Undo changes them. No well draws there before the day that they run out, and a new well starts shut just when its plot is resting.
- A shut well draws nothing. Once the rest is over, it opens as soon as the salt in its two cells is down to half the limit. No move or Undo opens it.
- In the shares that are worked out for a day, a garden gets water only from its own wells, and no well has any to spare while one of its gardens lacks some.
- Each garden grows once a day, on just the water and salt that it was given, which is never more than its thirst.
- A well's advice is that its water is brackish just when it's open, is set to more than its part of the latest day's rainwater, and has over 0.5 g/L in its two cells. So a pump that's off, or that rain has eased to nothing, gets no warning.

These are only tested:

- The pipes carry just those shares. A well first gives each garden its own part, or splits a shortage by thirst. Then it makes up for any well that shares a garden, and only then spills the rest into the sea. So open wells that match their gardens, and are deep enough, leave none thirsty, in all 1,023 ways to place them.
- A pump that's set to just what its gardens want follows them after a building, a removal or its Undo. Any other setting stays.
- Runoff goes to the garden that it falls beside, and then to that garden's cisterns and ponds, in that order.
- A storm's seawater goes into the soil, and reaches the gardens only through their wells.
- Thirst wilts a garden, and salt crusts its bed white when all of its wells are shut.
- A well's panel goes by how the wells are set now, with the latest day's rain, so it follows the sliders while time is stopped. Only the label shows what was last drawn.
- An empty plot shows the days of rest that it has left, and a well that starts shut brings no new notice.

### The challenge

These rules are proved:

- **It begins on the opening island, with 10 baskets in the barn.** Its water, salt, rests and harvests are just what free play's would be. Each basket goes into the barn on the day that it's picked.
- **A pond costs 4 baskets, a cistern 10, and a well 4 plus 1 for each metre.** A well's *hole* is the deepest that it has been, and lowering it costs 1 for each metre below that. A removed well's hole is lost. Raising, setting pumps and removing are free, a day builds and spends nothing, and only Undo refunds anything.
- A move is refused just when the barn has too few, with the number lacking, and then it changes nothing.
- **After each year's last day the village feasts,** on 30 baskets in years 1 to 4, 33 in years 5 to 8, and 35 after that. If the barn has fewer, it eats them all, and the year is hungry. Then any over 12 spoil. That year's line in the Record never changes.
- **The third hungry year loses, even if it's year 13.** Otherwise year 13's feast wins, with three stars, less one for each hungry year. Time stops on that day, and no move or Undo is taken, unless the player carries on.
- Carrying on turns to free play, and keeps the island, and the Record as it ended. Free play never turns into a challenge.

These are only tested:

- Start again offers both kinds of play, and a first visit has an invitation to that question. A challenge begins paused.
- **The price shows first,** on a + too. A drag, a slide or a held arrow key only previews a depth, and the well pumps as it did until that's let go. A drag that the browser interrupts costs nothing.
- The Record lists each finished year with its shut-offs, and charts its sweet water. At the end it opens by itself, with the result and the offer of a new challenge at the top, and can be closed to look at the island.
- The village shows a feast or hunger for the first 60 days of the next year.

### Undo

The Undo button, Ctrl+Z and Cmd+Z work in both kinds of play. These rules are proved:

- **Undo takes back the latest building, removal or change of depth,** once, with no redo. Its plot gets back what stood there, with its old depth and hole, and no other plot's building or depth changes. A removed well has its old pump, and is shut just if it was.
- **It returns exactly the baskets that the move cost,** and they don't count as spent. Making the move again would cost as much. The player keeps whatever the move gave meanwhile, so a well that's undone in time has watered its gardens for nothing.
- **It's offered until the 30th day has passed, or for a move that cost baskets, until the year's feast.** Setting a pump, a refused move and a move that changes nothing leave it alone. It isn't saved, so a reload or starting again forgets it.
- In free play, a whole drag or slide is one move, which is made when it's let go, and is none if it ends where it began.
- No water comes back, so a cistern or a pond that stands again is empty.
- Having a move to undo doesn't change what any move or day does, or what it costs.

These are only tested:

- The button says what it would take back, and is disabled when there's nothing.
- Undo ends a drag in the picture. In free play it takes that drag back, and in a challenge it takes back the move before.
- A game without Undo goes just as it did before Undo was added.

### Clicks and touches

These rules are only tested:

- **A click or a tap acts only on what was under the pointer when it began,** even if a panel has opened there since, or it has slipped a little towards the next plot. So a tap does just what a mouse's click does.
- **If a click or a tap changes what's under the pointer, a second one there within half a second does nothing.** That's so if the first made a move, or if the second is on another control or plot. "There" is within 12 pixels for a mouse, and 24 for a finger. The half second runs from the first's lifting to the second's landing, or in a dialog, to its lifting. The keyboard is never held back.
- **Once two fingers are down anywhere on the page, the touch changes nothing until all are lifted.** A well or a slider that it was dragging goes back, and Undo offers what it did before. Scrolling leaves the wells as they were too.
- **Above the ground's surface, only a + builds,** whatever the tool. That goes by where the pointer is let go, and no preview or price shows where nothing would be built. What stands on a plot can still be picked from above the ground, and a well dragged.
- Escape doesn't cancel a drag in the picture. Undo takes it back afterwards.

### Saves and questions

These rules are proved:

- **An island's own save is always accepted, and gives the same island:** its date, ledger, buildings, settings, rests, gardens and harvests, and any challenge's barn, holes and Record. The shape of the rock and the flows that the streaks are drawn from aren't saved.
- **A save that breaks a rule isn't played.** Its water and salt must add up, its tanks be within their sizes, its resting wells be shut, and each year have a harvest. A challenge's baskets must add up year by year, and agree with those harvests. The reader checks this on every save, but can't tell one that has been edited within the rules.
- **An island is replaced only after an answer to Start again or New challenge.** Likewise, Remove and Undo take away a cistern or a pond that holds water only after a yes.

These are only tested:

- The island is saved in the browser after every move, on pausing, when the page is hidden or left, and every 30 days. It comes back paused, without its old notices, and goes on exactly as it would have.
- Each tab plays its own island, and saves only if that has changed. The latest save wins. A first visit saves nothing until a day has passed or a move is made.
- If a save can't be read or is refused, the page says so and starts the opening island, whose first save replaces it. One from before there were challenges opens as free play. If the browser refuses to save, the game says so once, and plays on.
- Time stands still until a question is answered.

### The window

The picture isn't to scale. Depth is stretched, the water table more so, and the streaks go three times as fast as the water. The picture shrinks to fit between the panels, and scrolls sideways on a narrow screen. A small window leaves out the title, and a low one has the controls at the side. On a phone, Undo leaves out which plot it means. Windows under 360 pixels wide aren't supported.

These rules are only tested, with the layout tried in 15 windows, from 360 pixels wide and 320 high:

- No panel covers a well's label or its foot, Undo is in view with all that it says, and the Ledger and the Record fit across.
- Notices keep to a small box, newest first, where any that don't fit scroll, and a repeat replaces the earlier one. Ten at once cover neither Undo nor a label, though they can cover a deep well's foot until they fade.

## How sure it is

### What is proved

Besides the rules that are called proved above, the counts are proved to be right:

- **Water and salt are counted exactly,** in whole litres and grams. What's in the rock, soil, ponds and cisterns, with what has gone to the gardens, the air and the sea, always equals what has come in as rain and seawater. So the two lists behind the Ledger button add up to the same totals.
- The counts of rain and seawater never fall, and nor do those of what has gone to the sea, the air or a garden. Each day enters just the rain that the weather gives for the land's area.
- A move or an Undo takes no time, and neither adds nor shifts any water, except that a cistern or a pond that's taken away gives the sea just the litres that it held.
- No amount is ever negative or saltier than the sea. A cistern never has any salt, and the sun takes none. No cistern holds over 240,000 litres, and no pond over 120,000.
- **Baskets are counted exactly.** The first 10 and all that were picked equal those spent, eaten, spoiled and in the barn, which is never negative.
- On the page, only the game's clock passes days, only Remove and Undo clear a plot, and only the save is stored in the browser.
- Short of starting again, nothing that the page does turns back the date or takes anything back from the ledger. That's claimed function by function in game.stet, so a new function there needs the same claim, and nothing checks that it has one.

Every proof holds as long as nothing panics, and no claim rules that out. Wherever the compiler hasn't proved that an index or a number is in its range, or that a sum doesn't overflow, that's checked as the game runs, and a failure is a panic. A save that's forged to add up, with billions of litres or more in one place, can cause one.

### What is only tested

- The proofs don't say that the page turns a click, a drag or a key into just the move that was meant, or that Start again's question reports the button that was pressed. Tests compare a tap with a click wherever a well's panel is about to open, and a double click with a single one on twelve controls. They put several fingers on the ground, the labels, Undo and each control of a well's panel. The script taps the built page while it's too busy to answer.
- Nor do they say where the water goes. It flows by Darcy's law, which is worked out in floats, including how much seawater comes in, and only proposes moves to the ledger. Tests find that the lens lies forty times as far below the sea as above it, hard pumping lifts a cone, dry years thin the lens, cisterns and ponds leave more of it, and a storm's salt is flushed away.
- They also leave out the weather itself, where its rain lands, which line of the Ledger lists a litre, which column a plot has, and how well a garden grows.
- What the page shows is only tested, including prices, results, notices and advice. A panel's spills, shortages and easing are compared with a real day's pumping, and its advice to raise a well with what a shallower one would draw. The Ledger's tables are added up after a shut-off, in a storm and after removals.
- Tests look at pixels of the sky, rain, sea, soil, lens, cone, currents, storm, buildings, gardens, village, barn, feast, hunger and sea life. The pipes' shapes are tested, but not their pixels. Nothing looks for the rainbow or the birds, and of the crops only the melons are looked at.

Touch is emulated in Chromium, and no real phone has been tried. The game has only been seen on Chromium's software GPU, so its frame rate on a real one hasn't been measured.

## The code

It's all in site/src, and AGENTS.md says where its tests go.

- **rules/** is the simulation, with no page in it. Start with ledger.stet and well.stet, and then island.stet, whose claims are about whole days and moves. session.stet plays an island freely or as a challenge, with the prices in challenge.stet, the baskets in barn.stet, and what Undo remembers in moves.stet.
- **scene/** draws it, starting from scene.stet, with no images or meshes.
- **controls/** has the panels and the pointer. presses.stet decides which presses count, and hand.stet what they do and how each gesture ends.
- **game.stet** has the state that the controls change, and saves it.

Outside it, proofs/found has the proofs that `stet prove` saved, and saved/ has the layout of a save, which `stet accept` records.

The controls use Stet's look, icons, dialog, toasts, tooltips, shortcuts and data_table. Stet has no part for charts, so the Record's is plain SVG. extra/zoomable was left out because it pans by dragging, and here a drag sets a well's depth. storage.slot was left out because it keeps one value the same in every tab.
