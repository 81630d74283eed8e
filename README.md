# The Island's Sweet Water

A low island, seen in cross-section. Rain soaks into it and gathers as a lens of fresh water that floats on the sea's. Five gardens need that water, and if they get all that they want, they give 40 baskets a year. The lens's changing shape, the cones of brine under the pumps and the plumes of salt after a storm all come from groundwater flowing by Darcy's law.

- **Sink a well** by clicking in the ground under a +. Drag it deeper or shallower, and click it to set its pump. A deep well can give more, but it's nearer to the salt.
- **Build cisterns,** which save rain so that pumps can ease off, and **ponds,** which soak runoff into the lens. There are only ten plots.
- **Watch the gardens.** Each drinks from its nearest well. Thirst wilts it, and salt crusts its bed white.
- **Watch the forecast.** A year takes a minute. The third is dry, the fifth ends in a storm, and the seventh is a drought.

The island opens with one well that's pumped too hard. Leave it for half a minute to see what happens.

    stet run      # serves it, for a browser that has WebGPU
    stet prove    # proves the claims
    stet test     # takes a few minutes, since the page's tests draw in software

## The rules that it keeps

These are **proved,** for calls that return:

- **Water and salt are counted exactly,** in whole litres and grams. What's in the rock, soil, pumps, ponds and cisterns, with what has gone to the gardens, the air and the sea, always equals what the ledger has taken in as rain and seawater.
- No amount is ever negative or saltier than the sea, and a cistern never has any salt.
- **A well shuts off exactly when the water that it drew that day has over 2 grams of salt to the litre.** While it's shut, it draws nothing.
- **A well never takes more than its two cells contain.** What it draws is just what they lose, and it touches no other cell. If each has its half, it draws what it's set to, less what rainwater has spared it, up to the most that its depth allows.
- No water over the limit is ever delivered to a garden, even on the day that a well shuts.

These are **only tested:**

- Where the water goes. The lens lies forty times as far below the sea as above it. Hard pumping lifts a cone, dry years thin the lens, cisterns and ponds leave more of it, and a storm's salt is flushed away. The flow is worked out in floats, and only proposes moves to the ledger.
- All the rain that falls on the land is entered in the ledger, and the sun takes no salt.
- A shut well rests for 75 days, and then opens again once its water is down to half the limit.
- Which cells are a well's, how much its depth allows, which gardens it feeds, how they share its water, and how they grow.
- What the page shows, including the sums behind its Ledger button. Its tests open it with a GPU, use the controls, read the text, and look at pixels of the sky, rain, sea, soil, lens, cone, currents, storm, buildings, gardens, village and sea life. Nothing looks for the pipes, the rainbow or the birds, and of the crops' plants only the melons are looked at.

It has only been seen on Chromium's software GPU, so its frame rate on a real one hasn't been measured.

## Choices that the brief left open

- A pump eases off by as much as rain and cisterns give its gardens. Whatever it draws beyond their thirst spills into the sea.
- A pump that's set to just what its gardens want follows them when wells are added or removed. Any other setting stays.
- A storm's seawater goes into the soil, and reaches the gardens only through their wells.
- The picture isn't to scale. Depth is stretched, the water table more so, and the streaks go three times as fast as the water.
- Nothing is saved, so a reload starts a new island.

## The code

It's all in site/src. **rules/** is the simulation, with no page in it: start with ledger.stet and well.stet, which have most of the claims, and then island.stet. **scene/** draws it, starting from scene.stet, with no images or meshes. **controls/** has the panels and the pointer, and game.stet has the state that they change.

The controls use Stet's look, icons, dialog, toasts, tooltips, shortcuts and data_table. extra/zoomable was left out because it pans by dragging, and here a drag sets a well's depth. On a narrow screen, the island scrolls sideways instead.
