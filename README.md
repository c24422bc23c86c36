# Lodge Chores by Sunlight

This page is a daily chore guide for a trekking lodge that runs on solar panels and one battery. It tells the family what to switch on now and what comes next, so that pumping, washing and charging use the sun and leave enough for the night's lamps. On a poor day it says what to do by hand, and what has to wait.

It has no server. It saves in the browser, and opens without a network after the first visit. It's written in Stet, whose pages are experimental, and it has only been tried in Chromium.

## Run it and plan a day

Run `stet run --watch` in this folder, and open http://127.0.0.1:8080. The page comes with an example lodge, and a practice day works at any hour:

1. Leave the morning check at a clear sky, 45% and 6 guests, and tap **Try a practice day**. The page says "No switch to touch until 7:00." The lamps are covered, with "6 h of light, with 2,089 Wh to spare."
2. Tap **Skip to 7:00**. It says "Switch on: Freezer" and "120 W until 9:30", and prompts the radio too.
3. Tap the freezer's **Tap, then switch on**. The load becomes "140 of 1,000 W", and the freezer is "On until 9:30".
4. Tap **Overcast**. It says "The plan has been revised", and lists changes such as "Washing machine 12:15–13:30 → Put off". In place of the shower heater it says "Warm a bucket on the stove for each guest." The lamps are still covered, with 1 Wh to spare.
5. Tap **Play** to watch the rest of the day go by, or **End practice**.

For real days, first make the lodge your own under **Chores** and **Power**. Each morning, give the sky, the battery reading and the number of guests, and tap **Start the day**. Then follow **Now**, tapping before you switch something on and after you switch it off. A chore's menu can bring it forward, mark it done, skip it, pause it or say that it broke off. Tell the page when clouds or trekkers arrive, or when the meter differs from its estimate.

## What's proved, and what's only tested

It's proved that every plan keeps the lodge's four main promises, on the watt limit, the night's reserve, whole cycles and drinking water before guest extras. The arithmetic of the battery and the lamps is proved too, and so is what each tap or edit may change while a day lasts. Each proved rule is marked **Proved** below, and **every rule without that mark is only tested.** That includes whether the planner's times are good ones, which tap each control makes, and all that's drawn or saved.

The proofs leave three things out:

- A proof about a plan is about that one plan. The page plans afresh each minute and at each tap, and it's only tested that the next plan agrees.
- A proof says nothing about a call that panics, and it isn't proved that none does.
- The page knows only what it's told. Its forecast is a rough guess from the look of the sky, and hasn't been compared with real panels.

The tests read the page back, and play generated days against a [diary](site/src/rules/diary.tests) and other models that are written apart from the code. The tests of touch use Chromium's emulation, and haven't been tried on a real phone.

## The rules and their limits

A chore is drinking water, a daily need, a guest extra or one that can wait, and the last two are *optional*. A *cycle* is a chore that can't be interrupted, and any other can pause. An *offer* is the time that a plan gives to a chore. A cycle that has started is no longer an offer. The energy *to spare* is what will be above the battery's floor at 6:00, after the plan, the always-on load and the lamps.

### The watt limit

- **Proved.** Nothing is offered or prompted for a minute in which the appliances, the always-on load and the lamps would exceed the limit, and before dusk no minute of a plan does. No tap or edit can leave the appliances and the always-on load alone over it, and a change under Power is refused exactly when it would.
- More guests or brighter lamps are never refused. What can pause gives way to them.
- **Proved.** The watts too many that the page warns of are just what the running cycles, the always-on load and the lamps are over by, now or at 18:00. No minute of the plan is over by more.
- **Limit.** The page can't be told that some lamps are left off, so that warning stays until the cycle's time is up. It's given even with no cycle on.

### The night's reserve

- **Proved.** An optional chore is offered, at any hour, only if the whole plan leaves zero or more to spare.
- **Proved.** An offer that could be done by hand takes no light. The lamps are forecast to burn for as long as if every such offer were done by hand, and the rest of the plan stayed the same.
- Water or a need with no way by hand may use the reserve, and the page then says how long the lamps will last. The owner settled this where the brief's aims conflict.
- **Proved.** From the start of any offer, the forecast stays above the battery's floor until dusk, and until the last chore ends if that's later. A running cycle counts as such a chore.
- **Proved.** The lamps are said to be covered exactly when no minute of the night finds the forecast below the floor, if each prompt is obeyed at once. If they aren't covered, the light that's promised is all the whole minutes that the battery has for them after the chores.
- **Proved.** An evening keeps what it has over the night's needs, from any minute since which nothing has been on or been reported.
- What's planned after 18:00 is set aside from the morning on, so an evening with chores keeps its energy to spare too.
- **Limit.** The page can't know when the lamps really burn. It takes them to burn from 18:00 until their hours are up, for the guests known at each minute. If some hours are really kept for before dawn, then after an evening reading it shows too much to spare, and may spend it. A day that starts before dawn leaves the lamps out of the load and the forecast, which may be too hopeful until the next reading.

### The battery's estimate

- **Proved.** The estimate starts from the latest reading. Each minute it gains the forecast sun, less a tenth of what's stored. It loses the always-on load, the lamps and all that the page has had as switched on, down to empty.
- **Proved.** A report replaces the sky, the battery or the guests from its own minute, and no other tap changes them. Each plan and each verdict on the lamps uses the latest of those, this minute's estimate and the lodge's own system.
- A change under Power corrects the estimate back to the latest reading.
- **Proved.** The panels give nothing at night, and at most 75% of their label.
- They give that much at a clear noon.

### Whose turn it is

- Power goes first to water and needs with no way by hand, then to the other water and needs, then to chores that were put off last time, then to guest extras, and last to what can wait.
- A chore gets only part of its time only if it can neither wait nor be done by hand.
- **Proved.** Water or a need gets all of its time if there's room for it, and goes past dusk only if daylight has no room. Room is one unbroken stretch, starting at any minute, that keeps the rules beside the running cycles and the chores with earlier turns. This isn't proved of one that has a way by hand while a follower that may use the reserve is waiting, or while any chore waits for one that's left to be done by hand.
- **Proved.** What's planned for this minute is prompted, once nothing has to go off first. A tap to switch on is accepted exactly when it's prompted.
- **Proved.** The guide has every chore. None counts as on power if it or its second cycle has less than its time, or as done, skipped or not needed while it has time left to run.
- **Limit.** An earlier chore is never moved to make room for a later one. So water with short hours can be sent to be done by hand when both would have fitted. Putting it higher helps against other water, but not against a need with no way by hand. Likewise, a follower or an extra can get nothing on a full battery if what it waits for is planned late or not at all. "Do it now instead" on that one may fit both in, but the page doesn't suggest it.

### When a chore runs

- A chore's hours lie between 6:00 and 22:00, and a new one has 6:00 to 18:00. Dusk is at 18:00 all year round.
- A chore starts on the quarter hour, or as soon as it may. Water or a need that fits at none of those may start at any minute, and a piece may start as another chore goes off.
- A chore that can pause may be planned in up to three pieces. Once it's on, it stays on if it can still have all of its time.
- A chore is planned past 18:00 only if it wouldn't get all of its time before then. It then starts at the earliest minute that it may, and may run across dusk. If it can pause, it uses the daylight that's left and goes round other chores. If it can't have all of its time even so, the evening is used only if that gives it more.
- With no news, nothing is stopped before its prompt said, each chore gets what was planned, and a reserve that was forecast is there.
- **Limit.** That can fail if a chore has only part of its time, since it may yet take more, or if a follower gets its own turn back and takes another chore's time. A plan has no margin for late taps.

### Splitting a chore to save the lamps

- If one piece would leave the lamps short, water or a need that can pause is split into pieces of daylight when that leaves more to spare. Otherwise it stays in one. If it has a way by hand, it gets the longest pieces that take no light, or else is done by hand.
- Pieces go round the chores with earlier turns. They're refused if they would take time from later water or a later need with no way by hand. They may move that past dusk, if its hours allow and the lamps still gain.
- Pieces that weren't announced don't have another chore go off sooner than its prompt said, unless there's news and they gain the lamps a watt-hour or more.
- A chore that's on or was brought forward keeps its start, and one piece is put later only if that covers the lamps.
- **Limit.** The pieces may not be the best possible. One ends only where other chores leave no room under the watt limit, and the next begins as they make room. So the plan can miss the tenth that's lost in charging, and more on a small battery, since no pause is tried just to let that recover. Water that would only just fit in two pieces can be sent to be done by hand. A cycle isn't moved to save the lamps at all.

### Waiting for the water, or for another chore

A chore's form can name one other under "Only after". That one is its *first*, and the chore is then a *follower*. In the example lodge, the purifier follows the pump.

- **Proved.** A guest extra is planned only for after all of the drinking water. It isn't prompted until the water's count covers every guest, and its cycles have ended. Drinking water can't be skipped.
- An extra that's done by hand waits for the water too.
- **Proved.** A follower is planned only for after all of its first's time. It isn't prompted on until the first is off, and is finished or skipped. If the first has more to do, as when guests come, a follower that's on is prompted off, unless it's a cycle that has started.
- Done by hand, marked as done and not needed all count as finished. "Do it now instead" can't put a follower ahead, though it can be marked as done.
- **Proved.** A first is on the list and follows nothing, and no drinking water follows an extra, since neither would ever run. Adding, editing or moving a chore is refused for this exactly when it would break it. Removing a first frees its followers, and changes no other chore.
- The form or the drag that's refused says why. A follower's card says "After Spring pump", and renaming the first keeps the link.
- If the plan doesn't give the first all of its time, the follower is under Has to wait, saying "After Spring pump". One with too little left of its own hours says that instead, and so does an extra whose hours are over.
- A follower that would have had power ahead of its first takes its turn just after it, and has its own back once the first is finished. A chore that can wait goes ahead of the extras while drinking water follows it.
- While a chore is done by hand, those who wait for it wait for Done. Meanwhile, whatever is optional or has a way by hand is offered just the times that it would have if Done were tapped now. Water or a need with no way by hand isn't held back.
- A follower may use the reserve like any other water or need with no way by hand, so each offer is judged with the time that such a follower will really get. If the lamps would then be short, an optional chore isn't offered, and its follower waits. A first with a way by hand is done by hand, if that leaves more for the night. Nothing is kept back for a follower that will never run.
- If a follower will leave the lamps short even so, its line warns that it may, under Has to wait or Next.
- **Limit.** No power is set aside for a follower whose first is put off or has only part of its time. So marking a put-off first as done can bring its follower on with no warning.
- **Limit.** A first is judged only at the time that the plan would give it. One that's withheld may be offered later, once its follower's hours are too short to cost any light. A withheld extra may also be offered in part, which doesn't free its follower.
- **Limit.** Other chores' times may slip for as long as a tap on Done is put off. A follower that's to be done by hand may be advised, and tapped Done, before its first is finished.

### Cycles, pauses and each chore's count

- **Proved.** A cycle is planned in one piece or not at all, and none is offered that would outlast its hours. Once it's on, its end stays where it is, unless the family taps "It finished early, and is off" or "It broke off". Every plan keeps it on until then, and no prompt before 22:00 says to stop it.
- That holds even if it's optional and clouds put the reserve out of reach, or more guests need water. The owner settled this too.
- **Proved.** A chore that can pause counts for the time that it's on, and a cycle for the guests who were there when it began, even if it finishes early. A cycle that broke off counts for nothing, and an earlier one keeps its count. Beyond that, a count goes up only when the chore is marked as done, or is edited once it's finished. An edited cycle still counts for the same guests.
- **Proved.** Guests who come during a cycle whose length depends on them are owed a whole second one, which the planner is given at once. If the first breaks off, one cycle is owed to all the guests who lack one. That lasts until it's run or the guests leave, or until the chore is skipped, removed, marked as done while it's off, or edited so that its length doesn't depend on the guests. If it's edited so that it can pause, they're owed just their own minutes.
- A cycle can be said to have broken off until it's tapped off, even once its time is up. The rest of a paused chore is planned like any other minutes, so it may be prompted again at once. Either way, the estimate takes off what was drawn until that tap.
- A finished chore stays finished for the day, even drinking water that an edit makes longer, though guests who come later still add to it. One that can pause keeps its minutes if it's made shorter, even if it was marked as done, and any that are over count toward those guests.
- **Limit.** A running cycle may take the battery through its floor. The page warns of the lamps, but not that the battery may be harmed or the inverter cut out.

### The day, the clock and Undo

- **Proved.** From 22:00 nothing is prompted on, and no real day starts. A day starts with no minutes counted.
- A real day can start at any earlier time, and ends by itself at midnight or if the date goes back. What could wait and was left undone is remembered as put off. The chart and a practice day go on to the latest hour of any chore, and at least to 18:00.
- **Proved.** Outside practice, an appliance stays on until a tap says that it's off, even once its day has ended. No day starts while anything is on, real or practice.
- A chore that's on after its hours is prompted off, and one that outlasts its day is named in the morning check.
- A tap counts from the date and minute at which it's made, even if the device has only just woken and still shows an earlier time. While the device's clock is behind a real day's latest tap, the day waits at that tap, and the page says above Now that prompts will come late.
- Undo puts back a whole earlier lodge, so the proofs about taps and edits don't cover it. Undoing a pause or a break has the chore count as on throughout.
- **Proved.** Outside practice, an Undo is refused exactly when it would forget an appliance that's on and isn't said to be off.
- The page names such an appliance, and asks whether it's off. A yes takes it never to have been on, so its minutes and its energy go too, and a no changes nothing. Any other Undo asks nothing.

### What the page shows

- A report lists what it moved, and says so if it changes whether the lamps are covered.
- From 18:00 the page shows the battery now, what the night still needs, and either the energy to spare or how much light there will be. A warning about the night then stands above Now. If the lamps' hours are up and the battery is short, it says that the battery will reach its floor before dawn. What's set aside is shown only when there is some.
- The battery's percent is rounded down, and what's needed is rounded up. Where the two stand side by side, a battery that only just meets the need shows the same percent.
- The chart's mark for the reserve stops at dusk. A reading after the chart's end doesn't redraw it, and a day that starts after its end has no line for the battery.
- A finger sets a slider only by dragging sideways, so a swipe that scrolls or a tap on the track changes nothing. The mouse and the keys set it as usual.
- A report leaves the sky buttons, the counter and the battery slider where they are on the screen. On a phone the page scrolls to keep them there, and if it can't scroll that far, it leaves a gap until the revision goes.
- **Limit.** The day is planned again for each first, and for each chore that gains by being split. That's unnoticed with a dozen chores. On a desktop, forty took up to 1 s a tap on a short night. Forty with twenty followers that may use the reserve took 0.5 s, and 2.4 s on the worst of 200 days.

### What's saved

- The lodge is saved in the storage area `:unsent`, which outlasts a killed browser. Earlier versions' saves still open, even from `:local`, and chores that were saved before "Only after" follow nothing.
- A save is checked each time that it's read: what's on is within the limit, no two chores share an id, each first is one that may be followed, and nothing is from the future. One that fails is reported as unreadable, and the page goes back to the example lodge or an earlier version's save, forgetting what's on.
- **Limit.** The lodge is kept only in this browser, with no backup.
- **Limit.** Going back to an earlier version of the page can lose data. One that saved in `:local` shows the lodge as it left it. One that forgot what was on at midnight can't read a lodge that's saved between days with something on. One without evening chores can't read hours or a start after 18:00, and one without followers loses "Only after" when it saves.

## The code

    stet test --scripts       # the tests, and the scripts in test/ that use a real browser
    stet prove                # the proofs
    slow/killed_browser.py    # kills the browser just after a tap, which is too slow for the gate
    stet release              # writes the site to site/dist

- `site/src/rules/` has no vars or views. [lodge](site/src/rules/lodge.stet) is all that's saved, and [taps](site/src/rules/taps.stet) states what a tap may change. [promises](site/src/rules/promises.stet) states what every plan keeps, and [plan](site/src/rules/plan.stet) has the check that's proved to accept just that. `night` judges the lamps, `links` who may follow whom, and `undoing` an Undo. `prompts` and `guide` say what to show.
- `site/src/rules/planning/` proposes times to that check. Start with [planner](site/src/rules/planning/planner.stet), which lists the passes.
- `site/src/state.stet` has the storage, the clock and Undo, and `site/src/views/` has the screens.
- The page tests are in `site/src/`, one file to a subject, and share the steps in `browsing.tests`. The rules' tests are beside the rules, and share `fixtures.tests`.

The page uses Stet's look, icons, tabs, dialog, menus, toasts, range slider, sortable board and undo. It leaves out extra/data_table, since the chores are cards to drag between groups and the day is a timeline, with nothing to sort or filter. It leaves out tooltips, which a phone can't hover over, and the combobox, since "Only after" picks from a list that's short enough for a phone's own select. Stet has no part for charts, so those are plain SVG.
