# Lodge Chores by Sunlight

A daily chore guide for an off-grid trekking lodge. It times pumping, washing and charging to the sun, and keeps enough in the battery for the night's lamps. It's a web page with no server. It saves in the browser, and opens without a network after the first visit.

It's written in Stet, whose pages are experimental. It has only been tried in Chromium.

    stet run --watch    # serves it at http://127.0.0.1:8080
    stet test
    stet prove
    stet release        # writes the site to site/dist

## Using it

1. Under **Chores** and **Power**, change the example lodge into your own.
2. Each morning, give the sky, the battery reading and the number of guests, and start the day.
3. Follow **Now**. Tap before you switch something on, and after you switch it off. A chore's menu can bring it forward, mark it done or skip it.
4. When clouds or trekkers arrive, or the meter differs from the estimate, say so. The page revises the plan and lists what moved. On a poor day it says what to do by hand, and what has to wait.
5. From 18:00 the page shows the battery now, what the night still needs, and either the energy to spare or how much light there will be. Go on giving it readings and changes of guests.

To see a whole day in half a minute, choose **Try a practice day** and then **Play**, and change the weather as it goes.

## The rules, and what's proved

[promises.stet](site/src/rules/promises.stet) states the rules. The planner only proposes times, and a plan accepts each proposal by a check. It's proved that the check accepts just those that keep the rules, so these hold for every plan:

- **The watt limit.** In no minute do the planned appliances and the always-on load exceed it. Nor do the appliances that are prompted together, added to those that are already on, and no tap or edit can leave the page with more switched on than that.
- **The night's reserve.** An optional chore (a guest extra, or one that can wait) is offered only if the forecast for the whole plan leaves the reserve at dusk. The reserve is the lamps for the house and each guest, the night's always-on load, and the battery's floor.
- **Whole cycles.** An uninterruptible cycle is planned in one piece or not at all. Once it's on, every plan keeps it on for the time that it has left, and no prompt before dusk says to stop it. No cycle is offered that would run past dusk.
- **Water first.** A guest extra is planned only for after all of the drinking water, and isn't prompted while any is still to get.
- **The battery's floor.** From the start of any offered chore until dusk, the forecast stays above it.

[night.stet](site/src/rules/night.stet) and [day.stet](site/src/rules/day.stet) state the evening's rules. It's proved that from 18:00 until a real day ends:

- **The estimate goes on.** Each minute it falls by the always-on load, the lamps and whatever is switched on, down to empty. A reading replaces it at the minute that it's given.
- **The lamps are covered exactly when the estimate meets what's still needed.** That's the floor, the always-on load until 6:00, and the lamps' remaining time. It supposes that a prompt to switch off is obeyed at once. If they aren't covered, the light that's promised is all the whole minutes that the battery has for them.
- **A quiet evening keeps its energy to spare,** if the lamps were covered at dusk, and since then nothing has been on or been reported.
- **Nothing is prompted on.**

These are only tested:

- That the planner finds good times, or any at all, and its order of importance. Offering nothing would keep every rule above.
- What the forecast starts from: the sun's curve, the battery's estimate until dusk, the latest count of guests, and the minutes that each chore has run.
- What the evening's estimate is given: the device's time, which reading and count of guests belong to each minute, and when each appliance was on.
- That later taps and edits leave a running cycle's end alone, and that a second cycle is planned for guests who arrive during the first.
- Which chores are done by hand or put off, and that an extra done by hand waits for the water too.
- All that's drawn, saved or undone. Page tests read back the prompts, lists, figures and charts, and generated tests play whole days with odd chores and events. Twelve random evenings compare the page's words and figures with a separate model.

Opening offline was checked once by hand, and has no test. The forecast is a rough guess from the look of the sky, and hasn't been compared with real panels. The page knows only what it's told, so it can't allow for an appliance that's switched on without it.

**The page can't know when the lamps really burn.** It takes them to burn from 18:00 without a break until their hours are up, for the guests known at each minute. If some of those hours are really kept for later, such as before dawn, then after an evening reading it shows more to spare than there is.

## What was decided where the brief is silent

The first two are places where its aims conflict, and the owner has settled them this way.

- **A cycle that has started finishes,** even if it's optional and clouds then put the reserve out of reach, or more guests need water. Everything that can pause gives way.
- **Water or a daily need that can't be done by hand may use the reserve,** down to the floor. The page then says how long the lamps will last. One that can be done by hand never makes the night shorter.
- Power goes first to water and needs that can't be done by hand, then to the other water and needs, then to chores that were put off last time, then to guest extras, and last to what can wait.
- A chore that can pause may be planned in up to three pieces. It gets only part of its time only if it can neither wait nor be done by hand.
- Drinking water can't be skipped. Guests who come after a cycle has begun get a whole second one, if its length depends on the guests.
- Chores run between 6:00 and 18:00 by the device's clock, all year round. A day ends by itself at midnight, and the next is taken to begin with everything off.
- A chore that's left on after dusk is prompted off, and counts as running until the family says that it's off. The chart ends at 18:00, and a later reading doesn't redraw it. A practice day stops there.
- If the lamps' hours are up and the battery is short, the page says that it will reach its floor before dawn.
- The battery's percent is rounded down, and what's needed is rounded up. Where the two stand side by side, a battery that only just meets the need shows the same percent.
- The panels give 75% of their label at a clear noon, and a tenth of what's stored is lost.

## The code

- `site/src/rules/` has no vars or views. `lodge` is all that's saved, `planner` and `search` propose times, `plan` judges them, `night` judges the lamps, and `prompts` and `guide` say what to show.
- `site/src/state.stet` has the storage, the clock and Undo, and `site/src/views/` has the screens. The page tests are in `site/src/`.

It uses Stet's look, icons, tabs, dialog, menus, toasts, range slider, sortable board and undo. It leaves out extra/data_table, since the chores are cards to drag between groups and the day is a timeline, with nothing to sort or filter. It leaves out tooltips, which a phone can't hover over. Stet has no part for charts, so those are plain SVG.
