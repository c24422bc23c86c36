# Lodge Chores by Sunlight

A daily chore guide for an off-grid trekking lodge. It times pumping, washing and charging to the sun, and keeps enough in the battery for the night's lamps. What the lamps don't need can run chores until 22:00. It's a web page with no server. It saves in the browser, and opens without a network after the first visit.

It's written in Stet, whose pages are experimental. It has only been tried in Chromium.

    stet run --watch    # serves it at http://127.0.0.1:8080
    stet test --scripts
    stet prove
    slow/killed_browser.py
    stet release        # writes the site to site/dist

## Using it

1. Under **Chores** and **Power**, change the example lodge into your own.
2. Each morning, switch off anything that was left on, give the sky, the battery reading and the number of guests, and start the day.
3. Follow **Now**. Tap before you switch something on, and after you switch it off. A chore's menu can bring it forward, mark it done or skip it. While it's on, the menu can pause it, or say that its cycle broke off.
4. When clouds or trekkers arrive, or the meter differs from the estimate, say so. The page revises the plan and lists what moved. On a poor day it says what to do by hand, and what has to wait.
5. From 18:00 the page shows the battery now, what the night still needs, what's set aside for chores, and either the energy to spare or how much light there will be. Go on following **Now**, and giving it readings and changes of guests.

To see a whole day in under a minute, choose **Try a practice day** and then **Play**, and change the weather as it goes.

## Chores after dusk

- **Hours.** A chore's hours may end as late as 22:00, and a new one has 6:00 to 18:00. A real day can start at any time before 22:00. The chart and a practice day go on to the latest hour of any chore, and at least to 18:00.
- **Daylight comes first.** A chore is planned past 18:00 only if it wouldn't get all of its time before then, and it then starts as early as it may. A run may cross 18:00.
- **Energy.** What's planned after 18:00 is set aside from the morning on, and the energy to spare is what's left after that and the night's needs. Only water or a need with no way by hand may take it below zero.
- **Watts.** While the lamps burn, they count toward the watt limit. More guests or a change to the lamps is never refused for that: what can pause gives way, and if running cycles and the lamps are still over, or will be at 18:00, the page warns by how many watts.
- **Words.** A report that changes whether the lamps are covered says so. From 18:00, a warning about the night stands above Now. An extra whose hours are over says that there's no time left.

## One chore after another

- **Only after.** A chore's form can name one other chore, its *first*, and its card then says "After Spring pump". There are no chains: a follower can't itself be followed. Removing the first frees its followers, and renaming it doesn't. In the example lodge the purifier follows the pump. Chores that were saved earlier follow nothing.
- **Times.** A follower is planned only for after all of its first's time, and is prompted only once that's finished and off. Done by hand, marked as done, skipped and not needed all count as finished. "Do it now instead" can't put a follower ahead, though it can be marked as done.
- **More to do.** If the first has more to do again, as when guests come, the follower goes off and waits for it. A cycle that has started still runs to its end.
- **Words.** If the plan doesn't give the first all of its time, the follower is under Has to wait, saying "After Spring pump". One that has too little left of its own hours says that instead.
- **Turns.** A follower that would have had power ahead of its first takes its turn just after it, and has its own back once the first is finished. A chore that can wait goes ahead of the extras while drinking water is waiting for it.
- **While a chore is done by hand,** its followers wait for Done, and so do the extras if it's drinking water. Meanwhile, whatever is optional or has a way by hand is offered just the times that it would have if Done were tapped now. So those who wait keep the energy and the watts that they'd get ahead of it, and no more. Water or a need with no way by hand isn't held back for them.
- **Drinking water can't follow a guest extra.** Extras wait for all of the water, so neither would ever run. The form or a drag that would bring this about is refused, and says why.
- **A follower may take the reserve,** if it's water or a need with no way by hand. So each offer is judged with the time that such a follower will really get once its first is finished. If the lamps would then be short, an optional chore isn't offered, and its follower waits. A first with a way by hand is done by hand, if that leaves more for the night than running it. Nothing is kept back for a follower that will never run.
- **The warning.** If a follower will leave the lamps short even so, its line says that it may, under Has to wait or Next. A first that's put off isn't expected to be finished, so marking one as done can bring its follower on with no warning.

## The rules, and what's proved

**What's proved of a plan is proved of that one plan.** The page plans afresh each minute and at each tap, and it isn't proved that the next plan agrees. So what a follower will really get, and all that's decided by that, is only tested.

[promises.stet](site/src/rules/promises.stet) states the rules. The planner only proposes times, and a plan accepts each proposal by a check. It's proved that the check accepts just those that keep the rules, so these hold for every plan:

- **The watt limit.** Nothing is offered for a minute in which the planned appliances, the always-on load and the lamps would exceed it, and before dusk no minute does. Nor do the appliances that are prompted together, added to the lamps and to those that are already on. No tap or edit can leave the appliances and the always-on load alone over it.
- **The night's reserve.** An optional chore (a guest extra, or one that can wait) is offered, at any hour, only if the forecast for the whole plan leaves zero or more to spare. That's what is above the battery's floor at 6:00, after the evening's chores, the always-on load and the lamps for the house and each guest.
- **Whole cycles.** An uninterruptible cycle is planned in one piece or not at all. Once it's on, every plan keeps it on for the time that it has left, and no prompt before 22:00 says to stop it. No cycle is offered that would outlast its hours.
- **Water first.** A guest extra is planned only for after all of the drinking water, and isn't prompted while any is still to get.
- **A follower waits for its first before it gets power.** It's planned only for after all of the first's time. It isn't prompted on until the first is off, and is finished or skipped. While the first has more to do, a follower that's on is prompted off, unless it's a cycle that has started. Advice to do a follower by hand may come sooner.
- **The battery's floor.** From the start of any offered chore, the forecast stays above it until dusk, and until the last chore ends if that's later.
- **A chore that can be done by hand takes no light from the plan.** The lamps are forecast to burn for as long as if every such offer were done by hand, and the rest of the plan stayed the same. A cycle that has already started is no longer an offer.

Offering nothing would keep all of those, so this is proved too:

- **Water or a daily need gets all of its time if there's room for it.** This and the next aren't proved of one that has a way by hand while others are waiting, since it may have to leave its room to them. That's while a follower that may take the reserve is waiting for its first, or a chore is waiting for one that the power can't cover and that has a way by hand. Room means one unbroken stretch, starting at any minute, that keeps the rules beside the running cycles and the chores that go before it. An earlier chore isn't moved to make room. So a follower, even drinking water, can get nothing on a full battery if its first is planned late or not at all. Fitting a chore in pieces is only tested.
- **Water or a daily need goes past dusk only if daylight has no such room for it.**
- **What's planned for this minute is prompted,** once nothing has to go off first. A tap to switch on is accepted exactly when it's prompted.
- **The guide owns up to all that's left short.** It has every chore. None counts as on power if it or its second cycle has less than its time, or as done, skipped or not needed while it has time left to run.

[taps.stet](site/src/rules/taps.stet) and [lodge.stet](site/src/rules/lodge.stet) state what a tap or an edit may change. These are proved of every way to change the lodge, including any that's added later, for as long as the day lasts. Undo is outside them, since it puts back a whole earlier lodge. Its own rule is in [undoing.stet](site/src/rules/undoing.stet): outside practice, it's refused exactly when it would forget an appliance that's on and isn't said to be off. Asking the family is only tested.

- **Outside practice, an appliance stays on until a tap says that it's off.** This one outlasts the day, whichever way the date changes. No day starts while anything is on, and each starts with no minutes counted.
- **A running cycle's end stays where it is,** unless the family taps "It finished early, and is off" or "It broke off". So a cycle can't be paused.
- **Each chore's minutes are counted truly.** One that can pause counts for the time that it's on, and a cycle for the guests who were there when it began. A cycle that broke off counts for nothing, and an earlier one keeps its count. Beyond that, the count goes up only when the chore is marked as done, or is edited once it's finished. An edited cycle still counts for the same guests. No extra is prompted until the water's count covers every guest and its cycles have ended.
- **Guests who come during a cycle are owed a whole second one,** which the planner is given at once, even if the first finishes early. If the first breaks off, one cycle is owed to them and to its own guests together. That lasts until it's run or the guests leave, or until that chore is skipped, removed, marked as done while it's off, or edited so that its length doesn't depend on the guests. If it's edited so that it can pause, they're owed just their own minutes. Drinking water can't be skipped.
- **A follower's first is on the list and follows nothing, and no drinking water follows an extra.** Adding, editing or moving a chore is refused for this exactly when it would break it. Removing a chore frees its followers, and changes no other chore.
- **The latest reports are the ones that count.** A report replaces the sky, the battery or the guests from its own minute, and no other tap changes them.
- **The battery's estimate,** at any hour and at 18:00 exactly, starts from the latest reading. Each minute it gains the forecast sun and loses all that the page has had as switched on. Each plan starts from that estimate, with the lodge's own system and the latest sky and guests.

[plan.stet](site/src/rules/plan.stet), [night.stet](site/src/rules/night.stet) and [day.stet](site/src/rules/day.stet) state the evening's rules. These are proved:

- **The estimate goes on after dusk.** Each minute it falls by the always-on load, the lamps and whatever is switched on, down to empty. A reading replaces it at the minute that it's given.
- **The lamps are covered exactly when the whole plan can run, with the lamps given their hours, and no minute of the night finds the battery below its floor.** That's by the forecast, before dusk and after, and supposes that each prompt is obeyed at once. If they aren't covered, the light that's promised is all the whole minutes that the battery has for them after the chores.
- **A quiet evening keeps what it has over the night's needs,** from any minute since which nothing has been on or been reported. That an evening with chores keeps its energy to spare is only tested.
- **The watts too many are just what the running cycles, the always-on load and the lamps are over by,** now or at 18:00. No minute of the plan is over by more.
- **From 22:00 nothing is prompted on, and no real day starts.**
- **The verdict is for this lodge.** [guide.stet](site/src/rules/guide.stet) gives it the lodge's own system and plan, the latest count of guests and this minute's estimate, which takes off all that's switched on.

A proof says nothing about a call that panics, and it isn't proved that none does. A saved lodge is checked each time that it's read: what's on is within the limit, no two chores share an id, each follower's first is one that it may follow, and nothing is from the future. One that fails is reported as unreadable, and the page goes back to the example lodge or an earlier version's save, forgetting what's on.

These are only tested:

- That the planner's times are good ones, that it finds any for an optional chore, and the order among those.
- That a chore which passes dusk starts as early as it may, and that an optional chore or one in pieces keeps to daylight if it can. Generated evenings are compared with every start in one piece.
- That a need is split to save the lamps. Generated days in the example's system are compared with every way to run it in whole hours.
- That one minute's plan follows from the last. On generated days with no news, nothing is stopped before its prompt said, each chore gets what was planned, and a reserve that was forecast is there. That leaves out days on which a chore has only part of its time, since it may yet take more. A plan has no margin for late taps. It's also known to fail when a follower gets its own turn back, and takes another chore's time.
- That no chore that's optional or has a way by hand costs the lamps light once the followers have run, and that the lamps don't go from covered to short without a warning. [Generated days](site/src/rules/obeying.tests) with followers are obeyed until 22:00, and compared with doing by hand all that can be.
- What's kept back while a chore is done by hand. On generated days, each offer is compared with what it has once Done is tapped.
- The shape of the sun's curve. It's proved only that it gives nothing at night, and at most 75% of the panels' label.
- That a lodge saved before there were followers goes on as it did. Two old saves are played.
- Which chores are said to be done by hand, put off or waiting for their first, the reason or warning that's given, and what's remembered for the next day. An extra done by hand waits for the water: whether that's ready is proved, and the button that waits for it is tested.
- The device's clock, where the chart and a practice day end, which tap each control makes, and all that's drawn, saved or undone. Page tests read back the prompts, lists, figures and charts, and twelve random evenings compare the page's words and figures with a separate model.
- That a swipe changes no slider, and that a report moves no control. Those use Chromium's emulation of a touch screen, and haven't been tried on a real phone.

Generated days are checked against a [diary](site/src/rules/diary.tests) that's kept a minute at a time, apart from the code. They add, edit, move, pause and remove chores, set them to follow others, break cycles off, undo, and go on through dusk and midnight with things left on. Six are played on the page itself, with its own clock and Undo, though without dragging or changes under Power.

[A script](test/offline.py) in the gate visits the page in a real browser, closes that, stops the server and opens the page again. [Another](test/waking.py) has the clock jump, as if the device had slept, and starts the day at once. One outside the gate kills the browser just after a tap, and checks that the tap was kept. The lodge is kept only in this browser, with no backup. The forecast is a rough guess from the look of the sky, and hasn't been compared with real panels. The page knows only what it's told, so it can't allow for an appliance that's switched on without it.

## Decisions and limits

The brief is silent on these. The first two are places where its aims conflict, and the owner has settled them this way.

- **A cycle that has started finishes,** even if it's optional and clouds then put the reserve out of reach, or more guests need water. Everything that can pause gives way.
- **Water or a daily need that can't be done by hand may use the reserve,** down to the floor. The page then says how long the lamps will last. One that can be done by hand never makes the night shorter.
- Power goes first to water and needs that can't be done by hand, then to the other water and needs, then to chores that were put off last time, then to guest extras, and last to what can wait. A follower's turn is as above.
- **A running cycle counts as a chore that has yet to end.** So in the evening nothing is offered that would take the battery to its floor under it. Otherwise switching one on could bring a prompt that cuts its power.
- Chores are planned one at a time, and an earlier one isn't moved to make room for a later one, even water. So water with short hours can be sent to be done by hand when both would have fitted. If two water chores want the same hour, put the one with the shorter hours higher. That doesn't help against a need that has no way by hand.
- A first is judged at the time that the plan would give it, and no other is tried. So one that's withheld may be offered later, once its follower's hours are too short to cost any light. An extra that's withheld may also be offered in part, which doesn't free its follower.
- Looking ahead plans the day again for each first. That's unnoticed with a dozen chores. Forty, of which twenty follow others and may take the reserve, took 0.5 s a tap on a desktop, and 2.4 s on the worst of 200 such days.
- What's kept back is for a tap on Done at this minute, so other chores' times may slip for as long as that tap is put off.
- Nor is a first moved earlier for its follower's sake, and no power is set aside for a follower whose first is put off or has only part of its time. A follower that's to be done by hand can be tapped Done before its first is finished.
- A chore is planned to start on the quarter hour, or as soon as it may. Water or a need that fits at none of those may start at any minute, and a piece may start as another chore goes off.
- A chore that passes dusk may start at any minute. If it can pause, it uses the daylight that's left and goes round other chores. If it can't have all of its time even so, the evening is used only if that gives it more.
- A chore that can pause may be planned in up to three pieces. Once it's on, it stays on if it can still have all of its time. It gets only part of its time only if it can neither wait nor be done by hand.
- If one piece would leave the lamps short, water or a need that can pause is planned in up to three pieces of daylight when that leaves more to spare. If one piece leaves the reserve, it stays in one. **The pieces may not be the best possible:**
  - A piece ends only where other chores leave no room under the watt limit, and the next begins as they make room. So the plan can miss the tenth that's lost in charging. It can miss more on a small battery, since no pause is tried just to let that recover.
  - Each chore's pieces are chosen beside the chores that go before it. They're refused if they would take time from later water or a later need that has no way by hand. If that one is put ahead, they go round it. They may move it past dusk, if its hours allow and the lamps still gain.
  - Pieces that weren't announced don't have another chore go off sooner than its prompt said, unless there's news and they gain the lamps a watt-hour or more.
  - A chore that's on or was brought forward keeps its start, and one piece is put later only if that covers the lamps.
  - Each chore that gains by it has the day planned again. On a short night that's unnoticed with a dozen such chores, but forty took up to 0.7 s a tap on a desktop, or 1 s if all had hours until 22:00.
  - One that can be done by hand never leaves the lamps short. It gets the longest pieces that keep to that, or else is done by hand.
- The rest of a paused chore is planned like any other minutes, so it may be prompted again at once. A cycle can be said to have broken off until it's tapped off, even once its time is up, and is then owed whole to all the guests who lack one. Either way, the battery's estimate takes off what it drew until that tap.
- Drinking water can't be skipped. Guests who come after a cycle has begun get a whole second one, if its length depends on the guests. A cycle that finishes early counts only for the guests that it began with.
- A chore that's finished stays finished for the day, even if it's drinking water and an edit makes it longer, since the edit is for the days to come. Guests who come later still add to it. One that can pause keeps its minutes if it's made shorter, even if it was marked as done, and any that are over count toward those guests.
- A finger sets a slider only by dragging sideways, so a swipe that scrolls or a tap on the track changes nothing. The mouse and the keys set it as usual.
- A report leaves the sky buttons, the counter and the battery slider where they are on the screen. On a phone the plan is above them, so the page scrolls to make up for it. If it can't scroll that far, it leaves a gap until the revision goes.
- A change under Power corrects the battery's estimate back to the latest reading.
- Chores run between 6:00 and 22:00 by the device's clock, and dusk is at 18:00 all year round. A day ends by itself at midnight, or if the date goes back.
- A tap counts from the date and minute at which it's made, even if the device has only just woken and still shows an earlier time.
- While the device's clock is behind a real day's latest tap, the day's clock waits at that tap. The page says so above Now, and that prompts will come late.
- Outside practice, an Undo that would forget an appliance that's on names it and asks whether it's off. A yes takes it never to have been on, so its minutes and its energy go too, and a no changes nothing. Any other Undo asks nothing. Undoing a pause or a break says that it never happened, so the chore counts as having been on throughout.
- Whatever is on when a real day ends by itself is named in the morning check, and counts as on until the family says that it's off. Until then no day can start, real or practice. Its minutes count for nothing in the new day.
- A chore that's left on after its hours is prompted off, and counts as running until the family says that it's off. A reading after the chart's end doesn't redraw it.
- **The page can't know when the lamps really burn.** It takes them to burn from 18:00 without a break until their hours are up, for the guests known at each minute. If some of those hours are really kept for later, such as before dawn, then after an evening reading it shows more to spare than there is. A day that starts before dawn takes nothing off for them and leaves them out of the meter, so its forecast may be too hopeful until the next reading.
- The page can't be told that some lamps are left off, so a warning about too many watts stays until the cycle's time is up. It's also given if the lamps are over the limit with no cycle on. A change under Power is refused only if the appliances and the always-on load alone would be over.
- What's set aside is shown only when there is some. The chart's mark for the reserve stops at dusk, and a day that starts after the chart's end has no line for the battery.
- If the lamps' hours are up and the battery is short, the page says that it will reach its floor before dawn.
- The battery's percent is rounded down, and what's needed is rounded up. Where the two stand side by side, a battery that only just meets the need shows the same percent.
- The panels give 75% of their label at a clear noon, and a tenth of what's stored is lost.

## The code

- `site/src/rules/` has no vars or views. `lodge` is all that's saved, `planner` and `search` propose times, `plan` judges them, `foresight` works out what those that wait will really get, `night` judges the lamps, `links` judges which chore may follow which, `undoing` judges an Undo, and `prompts` and `guide` say what to show. `promises`, `taps` and `proofs/` are only for the prover.
- `site/src/state.stet` has the storage, the clock and Undo, and `site/src/views/` has the screens. The page tests are in `site/src/`.
- The lodge is saved in the storage area `:unsent`, which outlasts a killed browser. Versions that saved in `:local` are still read, but going back to one shows the lodge as that version left it. Versions that forgot what was on at midnight can't read a lodge that's saved between days with something still on, and those without evening chores can't read one that has hours or a start after 18:00. Versions without followers ignore "Only after", and lose it when they save.

It uses Stet's look, icons, tabs, dialog, menus, toasts, range slider, sortable board and undo. It leaves out extra/data_table, since the chores are cards to drag between groups and the day is a timeline, with nothing to sort or filter. It leaves out tooltips, which a phone can't hover over, and the combobox, since "Only after" picks from a list that's short enough for a phone's own select. Stet has no part for charts, so those are plain SVG.
