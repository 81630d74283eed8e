# The Island's Sweet Water

A low island, seen in cross-section. Rain soaks into it and gathers as a lens of fresh water that floats on the sea's. Five gardens need that water, and if they get all that they want, they give 40 baskets a year. The lens's changing shape, the cones of brine under the pumps and the plumes of salt after a storm all come from groundwater flowing by Darcy's law.

- **Sink a well** by clicking in the ground under a +. Drag it deeper or shallower, and click it to set its pump. A deep well can give more, but it's nearer to the salt.
- **Build cisterns,** which save rain so that pumps can ease off, and **ponds,** which soak runoff into the lens. There are only ten plots.
- **Watch the gardens.** Each drinks from its nearest well. Thirst wilts it, and salt crusts its bed white.
- **Watch the forecast.** A year takes a minute. The third is dry, the fifth ends in a storm, and the seventh is a drought.

The island opens with one well that's pumped too hard. Leave it for half a minute to see what happens.

    stet run      # serves it, for a browser that has WebGPU
    stet prove    # proves the claims
    stet test     # takes a few minutes, since the page's tests draw in software

## The challenge

In free play nothing costs anything. The challenge is to feed the village for 13 years, with the same water, weather and gardens. Start again offers both, and a first visit has an invitation to that question.

- **It begins paused, on the opening island, with 10 baskets in the barn.** Each basket goes into the barn on the day that it's picked.
- **A pond costs 4 baskets, a cistern 10, and a well 4 plus 1 for each metre.** Lowering a well costs 1 for each metre below the deepest that it has been, and a removed well's hole is lost. Raising, setting pumps and removing are free, and only Undo refunds anything.
- **The price shows first.** A drag or the slider only previews a depth until it's let go, and meanwhile the well pumps as it did. A move that the barn can't pay for is refused, with how many baskets are lacking.
- **After each year's last day the village feasts,** on 30 baskets in years 1 to 4, 33 in years 5 to 8, and 35 after that. If the barn has fewer, it eats them all, and the year is hungry. Then any over 12 spoil.
- **The third hungry year loses, even if it's year 13.** Otherwise year 13's feast wins, with three stars, less one for each hungry year. Time stops on that day, and no move is taken. The player can start a new challenge, or carry on with the island in free play, which never turns into a challenge.
- **The Record** lists each finished year, and charts its sweet water. Carrying on keeps it as it ended.

## Undo

The Undo button, Ctrl+Z or Cmd+Z takes back the latest building, removal or change of depth, in both kinds of play. The button is always in view, says what it would take back, and is disabled when there's nothing.

- **What was built goes, and what was removed stands again,** at no cost. A well has its old depth, pump setting and hole. Other pumps follow their gardens, as after any building or removal.
- **A well that was raised or lowered has its old depth and hole.** One whole drag or slide is one change, made when it's let go.
- **In a challenge, the move's baskets return to the barn,** and don't count as spent.
- **It's offered until the 30th day has passed,** for one move, with no redo. Setting a pump, a refused move and a move that changes nothing leave it as it was. A reload or starting again forgets it, and it isn't saved.

Undo gives way to the older rules, in just these cases:

- **A move that cost baskets can't be undone after the year's feast,** since that year's line in the Record never changes. A free move can. Nothing is undone in a challenge that has ended, unless it's carried on.
- **No water comes back.** A cistern or a pond that stands again is empty. Undoing the building of one that now holds water asks first, as Remove does, and that water goes to the sea.
- **No rest is cut short, and no well is opened.** One that was shut when it was removed comes back shut.

## Clicks and touches

- **A click or a tap acts only on what was under the pointer when it began,** even if a panel has opened there since, or it has slipped a little towards the next plot. So a tap does just what a mouse's click does.
- **If a click or a tap changes what's under the pointer, a second one there within half a second does nothing.** That's so if the first made a move, or if the second is on another control or plot. "There" is within 12 pixels for a mouse, and 24 for a finger. The half second runs from the first's lifting to the second's landing, or in a dialog, to its lifting. The keyboard is never held back.
- **Once two fingers are down anywhere on the page, the touch changes nothing until all are lifted.** A well or a slider that it was dragging goes back, and Undo offers what it did before.
- **Above the ground's surface, only a + builds,** whatever the tool. That goes by where the pointer is let go, and no preview or price shows where nothing would be built. What stands on a plot can still be picked from above the ground, and a well dragged.
- **Escape doesn't cancel a drag in the picture.** Undo takes it back afterwards.

## Rests, saves and questions

- **A rest belongs to its plot.** When salt shuts a well, its plot rests for 75 days, whatever stands there. A well that's sunk meanwhile starts shut, with no new notice. An empty plot shows the days that it has left.
- **The island is saved in the browser** after every move, on pausing, when the page is hidden or left, and every 30 days. It comes back paused, as it was saved, without its old notices. Each tab plays its own island, and saves only if that has changed. The latest save wins. A first visit counts as having loaded the opening island, so it saves nothing until a day has passed or a move is made.
- **A save that can't be read, or that breaks a rule, isn't played.** That includes one whose baskets don't add up. A save from before there were challenges opens as free play. The page says so, and starts the opening island, whose first save replaces it. If the browser refuses to save, the game says so once, and plays on.
- **Start again asks first,** and so does taking away a cistern or a pond that holds any water, by Remove or by Undo. Time stands still until there's an answer.
- **No panel covers a well's label or its foot,** and the Ledger fits across the screen. The picture shrinks to fit between the panels. A small window leaves out the title, and a low one has the controls at the side. Windows under 360 pixels wide aren't supported.
- **A notice that's repeated replaces the earlier one,** and notices never cover a well's label.

## The rules that it keeps

These are **proved** of the game's rules, as long as nothing panics. Several of them share two gaps, which are only tested:

- That the page turns a click, a drag or a key into just the move that was meant, and shows the right price and result.
- What a building, a removal or its Undo does to the other wells' pumps.

Any other gap is named beside its rule.

**The ledger**

- **Water and salt are counted exactly,** in whole litres and grams. What's in the rock, soil, ponds and cisterns, with what has gone to the gardens, the air and the sea, equals what the ledger has taken in as rain and seawater, after every day and every move. So the two lists behind the Ledger button add up to the same totals. Which line a litre is listed on is only tested.
- Nothing is taken back. The counts of rain and seawater never fall, and nor do those of what has gone to the sea, the air or a garden.
- Each day enters just the rain that the weather gives for the land's area. The weather itself, and where its rain lands, are only tested.
- A player's move takes no time, and adds no water. Nor does it shift any, except that a cistern or a pond that's removed is emptied into the sea, which gains just the litres that it held. The page clears a plot only after finding no water there, or after a yes.
- No amount is ever negative or saltier than the sea. A cistern never has any salt, and the sun takes none. No cistern holds over 240,000 litres, and no pond over 120,000.

**The wells**

- **An open well shuts off exactly when the water that it drew that day has over 2 grams of salt to the litre.** Nothing else in a day shuts it, and no move does.
- **A shut-off gives its plot 75 days of rest, and no move changes them.** Each day takes one off, whatever stands there, and no well draws there before the day that they run out. A new well starts shut just when its plot is resting.
- A shut well draws nothing. Once its plot's rest is over, it opens as soon as the salt in its two cells is down to half the limit. Setting its depth or its pump, or changing another plot, doesn't open it.
- **A well never takes more than its two cells contain.** A day runs each well once, on the two cells at its foot in its own plot's column. What it draws is just what they lose to it, with their share of the salt, and pumping touches no other cell. Which column a plot has is only tested.
- An open well draws what it's set to, less its part of its gardens' rainwater, up to 1,000 litres for each metre of depth after the first. It never draws more, and draws less only if one of its two cells holds under half of that.
- A garden is piped to its nearest well. If two are equally near, each has half of its thirst and half of its rainwater as its part.
- In the shares that are worked out for a day, a garden gets water only from its own wells, and no well has any to spare while one of its gardens lacks some. How a shortage is split, and that the pipes then carry just those shares, are only tested.
- The advice for a well is that its water is brackish just when it's open, is set to more than its part of the latest day's rainwater, and has over 0.5 grams to the litre in its two cells. So that's never said of a pump that's off. That the panel shows this advice is only tested.

**The gardens**

- No water over the limit is ever delivered to a garden, even on the day that a well shuts.
- Each garden grows once a day, on just the litres and grams that the ledger gave it that day, and that's never more than its thirst. How well it grows on them is only tested.

**The challenge**

- **Baskets are counted exactly.** The first 10 and all that were picked equal those spent, eaten, spoiled and in the barn, which is never negative. The baskets that it counts as picked are the island's own harvests, on every day.
- **Each move but Undo pays exactly the price of what it builds or digs,** going by what has changed on the plots, and a day builds and spends nothing. A move is refused just when the barn has too few, with the number lacking, and then it changes nothing.
- **A challenge's water, salt, rests and harvests are free play's.** Both begin on the same island, and each day, each accepted move and each Undo does to it just what it would with no challenge.
- Each finished year has had one feast, by the rules above, and its line in the Record never changes. That line's shut-offs and sweet water are only tested.
- A challenge is lost just when it has three hungry years, and otherwise won after 13 feasts, with its stars. From that day no move changes it, and no day passes. Carrying on keeps the island and the Record, and nothing in free play changes that Record or makes it a challenge.

**Undo**

- **It takes back one move, once.** That's the latest building, removal or change of depth. Its plot gets back what stood there, at its old depth, and no other plot's building or depth changes. A removed well has its old pump, and is shut just if it was. After that there's nothing to undo.
- **It returns exactly the baskets that left the barn for that move,** takes them off the year's spending, and puts back the plot's old hole. Making the move again would cost just as much, and the Record doesn't change. The player keeps whatever the move gave meanwhile, so a well that's undone in time has watered its gardens for nothing.
- The offer lasts until the 30th day has passed, or for a move that cost baskets, until a feast. Setting a pump, a refused move and a move that changes nothing leave it alone. A new island or one from a save has none.
- In free play, a drag is one move until it's let go, and none if it ends where it began.
- It cuts no rest short, and opens or shuts no standing well. It takes nothing back from the ledger, and sends water to the sea only after a yes.
- **Having a move to undo changes nothing else.** Each move and each day gives the same island, at the same price, with one or without. That a game without Undo goes just as it did before Undo was added is only tested.

**The save**

- **An island's own save is always accepted, and gives the same island:** its date, ledger, buildings, settings, rests, gardens and harvests, and any challenge's barn, holes and Record. The aquifer isn't saved, since it holds only the shape of the rock and the flows that the streaks are drawn from.
- **Whatever a save says, an island that comes from it has water and salt that add up exactly.** Its tanks are within their sizes, its resting wells are shut, and it has a harvest for each year. A challenge's baskets add up too, year by year, and agree with those harvests. The reader tests those on every save, and refuses one that fails. It can't tell a save that has been edited within the rules.

**The page**

- **An island is replaced only when the player has said so,** by answering Start again or New challenge. That Start again's question reports the button that was pressed is only tested.
- Nothing else that the page does turns back the date, or takes anything back from the ledger. That's claimed function by function in game.stet, so a new function there needs the same claim, and nothing checks that it has one.
- Only the game's clock passes days, only Remove and Undo clear a plot, and only the save is stored in the browser.

These are **checked as it runs,** wherever the compiler hasn't proved them: that an index or a number is in its range, and that no sum overflows. A failure would be a panic, and no claim rules that out. A save that's forged to add up, with billions of litres or more in one place, can cause one.

These are **only tested,** besides what's named above:

- Where the water goes. The lens lies forty times as far below the sea as above it. Hard pumping lifts a cone, dry years thin the lens, cisterns and ponds leave more of it, and a storm's salt is flushed away. The flow, including how much seawater comes in, is worked out in floats, and only proposes moves to the ledger.
- Runoff goes to its own holding's garden, cisterns and ponds, in that order.
- Open wells that match their gardens, and are deep enough, leave no garden thirsty. That's tried for all 1,023 ways to place them. No well spills sweet water while one of its gardens is thirsty, or before it has given each its own part.
- What a well's panel says. Its spills, shortages and easing are compared with a real day's pumping, and its advice to raise the well with what a shallower one would draw. None of it depends on what the well last drew.
- All of the rules under "Clicks and touches", but for Escape's. A tap is compared with a mouse's click wherever a well's panel is about to open, and a double click with a single one on twelve controls. Touches with several fingers start on the ground, the labels, Undo and each control of a well's panel. A script taps the built page while it's too busy to answer. Touch is emulated in Chromium, and no real phone has been tried.
- Scrolling leaves the wells as they were.
- A garden is crusted with salt when all of its wells are shut.
- When the page saves, what two tabs do, which notices show, and that time stands still for a question.
- An island that's brought back goes on exactly as it would have, with its aquifer rebuilt.
- The panels leave every well's label and foot in view, and the Ledger and the Record fit, in 15 windows from 360 pixels wide and 320 high. Undo is in view there, with all that it says. Ten notices at once cover neither it nor a label, though they can cover a deep well's foot until they fade.
- A save from before there were challenges opens as free play.
- What the page shows. Its tests open it with a GPU, use the controls, read the text, and add up the Ledger's tables after a shut-off, in a storm and after removals. They look at pixels of the sky, rain, sea, soil, lens, cone, currents, storm, buildings, gardens, village, barn, feast, hunger and sea life. The pipes' shapes are tested, but not their pixels. Nothing looks for the rainbow or the birds, and of the crops' plants only the melons are looked at.

It has only been seen on Chromium's software GPU, so its frame rate on a real one hasn't been measured.

## Choices that the brief left open

- A pump's setting is eased by as much as rain and cisterns give its gardens, so one that's set far above what its depth can give doesn't slow down. Whatever it draws beyond their thirst spills into the sea.
- Every well first gives each of its gardens its own part. Only then does one that has any left make up for another well that shares one of them.
- A well's panel goes by how the wells are set now, with the latest day's rain, so it follows the sliders while time is stopped. It warns of brackish water just when an open well would draw some, and the water now at its foot has over 0.5 g/L. So there's no warning while rain has eased the pump to nothing. The label shows what was last drawn.
- A pump that's set to just what its gardens want follows them when wells are added or removed. Any other setting stays.
- A storm's seawater goes into the soil, and reaches the gardens only through their wells.
- In a challenge, a + shows what it would cost, and as in free play it sinks a well of 4 m. So the keyboard can't buy a shallower one for less. An arrow key on the slider previews while it's held, and pays when it comes up. A drag that the browser or a second finger interrupts costs nothing.
- Undo in the middle of a drag in the picture ends that drag. In free play it takes the drag back, and in a challenge, where a drag is only a preview, it takes back the move before. On a phone the button leaves out which plot it means.
- The result is at the top of the Record, which opens by itself at the end, and can be closed to look at the island. A new challenge asks first.
- The village shows a feast or hunger for the first 60 days of the next year.
- Notices keep to a small box, newest first, and any that don't fit scroll.
- The picture isn't to scale. Depth is stretched, the water table more so, and the streaks go three times as fast as the water.

## The code

It's all in site/src. **rules/** is the simulation, with no page in it: start with ledger.stet and well.stet, and then island.stet, whose claims are about whole days and moves. session.stet plays an island freely or as a challenge, with the prices in challenge.stet, the baskets in barn.stet, and what Undo remembers in moves.stet. **scene/** draws it, starting from scene.stet, with no images or meshes. **controls/** has the panels and the pointer, where presses.stet decides which presses count, and hand.stet what they do. game.stet has the state that they change, and saves it. Outside it, proofs/found has the proofs that `stet prove` saved, and saved/ has the layout of a save, which `stet accept` records. test/ has the script, which `stet test --scripts` runs.

The controls use Stet's look, icons, dialog, toasts, tooltips, shortcuts and data_table. Stet has no part for charts, so the Record's is plain SVG. extra/zoomable was left out because it pans by dragging, and here a drag sets a well's depth. On a narrow screen, the island scrolls sideways instead. storage.slot was left out because it keeps one value the same in every tab, and here each tab has its own island.
