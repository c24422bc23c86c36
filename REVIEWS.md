# Reviews

## 2027-01-09, at 299b5b9: three bugs, all with followers

Tried, with a throwaway build of the rules:

- 20,000 generated days with every prompt obeyed, and some 24,000 with odd systems, up to 39 chores, news and late taps. Nothing panicked. The example lodge as it ships had 6,000 of the first, and its lamps never went from covered to short. The slowest plan for forty chores took 0.23 s there, which wasn't timed in a browser.
- 2,000 days without followers, which matched the version before the ticket exactly.

Tried on the page: each case below, and ten generated days with followers, which kept the watt limit, water first and each follower's wait. Also two tabs, a reload, Undo, midnight with a cycle on, full storage, a save cut short, odd numbers and names, and a small phone. Those were fine: the page warns of full storage and of a save that it can't read.

Each case is a real day with the example's power system, a clear sky and 6 guests, unless it says otherwise. *The filter* is the ticket's: a daily need with no way by hand, 100 W, 60 minutes, 6:00 to 22:00, only after the pump.

### 1. An optional chore is prompted although it costs the night's light

- **Input.** Have only the washing machine, with hours until 22:00, and a spin dryer that follows it: a daily need with no way by hand, 300 W, 60 minutes, 6:00 to 22:00. Start at 19:00 with 55%, and tap the one prompt.
- **Right answer.** The washing isn't offered. SPEC.md offers an optional chore "only if the forecast still leaves the night's lighting reserve". With the washing skipped, the dryer runs and the lamps are covered, with 290 Wh to spare.
- **What it did.** It prompted the washing, saying "Tonight's lamps are covered", with 27 Wh to spare. At that very tap, in the same minute, it said "Only 1 h 58 min of the remaining 5 h. Have candles ready", and the cycle can't be stopped. The only hint was a note on the dryer, under Has to wait.

README.md has this as an open question, but for an optional first SPEC.md already answers it. It also comes sooner than README.md says, which is once the first is finished.

### 2. The lamps go from covered to short without the promised warning

- **Input.** In the example lodge, set the freezer to follow the flour mill. Start at 13:00 with 40% and 3 guests, and obey each prompt on time.
- **Right answer.** README.md says that while a follower is kept from a reserve that it may yet take, "the page warns of this under Has to wait, and offers no optional chore that has a later turn".
- **What it did.** Until 15:45 it said that the lamps were covered, and of the freezer only "1 h 54 min short. There isn't enough time left for it", though there was time for all but 15 minutes. At 15:45, with no news, the freezer's 36 minutes became 2 h 15 min, the phones were prompted off early, and the lamps had "Only 3 h 43 min of the usual 6 h".
- **A later optional chore is offered too.** Have only the pump, the filter at 200 W, and a television that can wait: 30 W, 60 minutes, 6:00 to 22:00. Start at 20:15 with 46%. The filter is "Not today. There isn't enough time left for it", with no warning, and the television is prompted. At 21:15 the filter is prompted after all, and the lamps have 1 h 7 min of the remaining 2 h 45 min.

### 3. A follower that can't run keeps every optional chore off all day

- **Input.** Have only the guests' phones, the washing machine and two daily needs. One is a cooker with a way by hand: 600 W, 30 minutes, 17:00 to 19:00. The other follows it, and is a boiler with no way by hand: a cycle of 800 W, 180 minutes, 17:00 to 22:00. Start at 6:00 with patchy cloud and 45%, and obey each prompt.
- **Right answer.** The phones and the washing run by day, on sun that's otherwise spilled. With the boiler skipped they're planned for 7:00 and 10:45, and there's just as much to spare, 1,789 Wh.
- **What it did.** It said "No switch to touch until 17:00", and refused both with "The battery is being saved for tonight". The boiler never ran: at 17:30 its reason became "The battery would run too low". By then the washing's hours were over, and the night had 1,629 Wh to spare.

### For the owner to decide

README.md names each of these gaps, and each could hurt a family.

- **A first that could be done by hand can cost light.** With only the pump and the filter, start at 19:00 with 50%. The pump is prompted, and at 20:00 the lamps are 40 minutes short. Carrying the water would have left 310 Wh to spare. This is the rest of README.md's open question, and the page does warn.
- **Nothing is kept for a follower whose first is to be done by hand.** Take the three chores at the end of bug 2, with the television at 100 W for 120 minutes, and start at 19:00 with 45%. The page says to carry the water, and prompts the television. Tap Done at 21:00, and the filter leaves 1 h 6 min of the remaining 3 h of light. Nothing warns of it, and without the television there would have been enough.
- **A first isn't moved earlier, even for drinking water.** Give the example's purifier hours until 10:00 and no way by hand, and start at 6:00 with 100%. The pump is planned for 8:45, and the purifier is "Not today. There isn't enough time left for it", with 2,089 Wh to spare. "Do it now instead" on the pump fits everything in, but nothing suggests it.
- **Nor is one water chore moved for another.** Have two of 600 W with ways by hand, the first for 60 minutes and the second for all of 10:00 to 12:00. Started at 10:00 with 100%, the second is sent to be done by hand.
- **A follower's turn coming back changes the plan with no news.** Set the rice cooker to follow the flour mill, and start at 6:00 with patchy cloud, 65% and 13 guests. Until 9:30 the page says to cook on the stove. Then the cooker is planned for 11:15, and the washing is put off.
- **A plan has no margin for a late tap.** In bug 2's first day, tap the shower off six minutes late. The mill is put off, so the freezer gets nothing all day.
- **The water can be ticked off as boiled before it's pumped,** as in the ticket's case 5. The phones are then planned for when the pump ends.
- **Lamp hours that are kept for before dawn can be spent.** Power says to count them, but the page takes all the hours to run on from 18:00. With 4 hours, only the phones, and a start at 21:00 with 30%, it keeps 1 h of light and prompts the phones. A family that wanted 2 h before dawn has about 1 h.

## 2027-01-09, at 9452c23: four more bugs, three of them on a phone

This looked where the review above didn't: at real touches and clicks, and at the planner without followers. The bugs above are still open.

- **In Chromium, on Nepal's clock:** swipes, repeated and double taps, the sliders, leaving a field by a tab, Nepali digits and names, Undo while a practice day plays, and a clock that jumps. The phone was Chromium's emulation, not a real one. Only the cases below went wrong. One lodge of forty chores took 0.1 s to plan and draw.
- **With a throwaway build of the rules:** over 4,000 generated days of up to 12 chores, with no followers and every prompt obeyed. None panicked, went from covered to short, or prompted a chore off as soon as it was on. Some 160,000 first plans were compared with other starts and with two pieces. Some two dozen could be bettered. All but one, which is below, were at most 11 Wh or 8 minutes short.

Each case is a real day in the example lodge, with a clear sky and 6 guests, unless it says otherwise. *A phone* is a touch screen of 390 by 760, with the control scrolled to the middle.

### 1. Scrolling the page saves a false battery reading

- **Input.** On a phone, start at 19:00 with 35%. Scroll with a straight upward swipe that happens to begin on the battery slider's track, near its right end. The track spans most of the screen's width.
- **Right answer.** The page scrolls, and still says "Only 3 h 33 min of the remaining 5 h. Have candles ready". Nobody gave a reading.
- **What it did.** It scrolled, and saved a reading of 89%. It said that the lamps were covered, with 1,304 Wh to spare, prompted the pump, and planned the purifier and the phones: 510 Wh from a battery that was already short. It said "The plan has been revised", as for any report. Undo mends it, if someone notices.
- **The other sliders do it too.** Under Power, a swipe that began on "The sun clears the ridges" saved 7:00–13:00 for 7:00–17:00, with no notice, for every day to come. The morning check's reading and a chore's "May run" also move, though those wait for a button.

### 2. A day that's started just after the phone wakes counts hours of sun twice

- **Input.** Leave the morning check open at 5:30, and let the device sleep until 13:00. Give 40% and tap "Start the day" before the page next looks at its clock, which is up to five seconds. The sleep was imitated by moving the clock on between two of the page's timers.
- **Right answer.** The reading is from 13:00. A page that's opened then has 49 Wh to spare, and puts off the washing and the mill.
- **What it did.** It took the reading to be from 5:30, and said "battery about 100%", with 1,319 Wh to spare. It planned the washing and the mill, which take some 840 Wh, so the lamps would run short with no warning. That stays until the next reading.
- **Overnight, the tap is lost.** From 21:00 to 6:00, the morning check comes back, and the washing and the mill are marked "Put off last time", though there was no such day.

### 3. Counting in two guests changes the sky

- **Input.** On a phone, start at 6:00 with 45%. Tap "+" under Guests twice in the same place, a second apart.
- **Right answer.** 8 guests, and a clear sky.
- **What it did.** The first tap moved the controls 54 px down, and the second was saved as "Cloudy later". So there were 7 guests, and the plan went from 1,975 Wh to spare to 307. At 360 by 640 it was "Patchy cloud", and the mill was put off. With 0.3 s between the taps, the second was just lost. In eleven starts through the day with six taps each, seven lost guests, and four of those changed the sky.

### 4. A chore that can wait takes the power of the guests' phones while water is being carried

- **Input.** Start at 6:00 with rain or snow and 50%. The page says to carry the water, and prompts the flour mill. Obey both, and tap Done for the water at 6:30.
- **Right answer.** The mill is put off. README.md gives power "to guest extras, and last to what can wait", and the mill wasn't put off last time. If its prompt is ignored, then at Done the page itself puts it off, and gives the phones all of their 2 h.
- **What it did.** The phones were "Not today. The battery is being saved for tonight".
- **It can cost the purifier too.** Do the same at 9:00 and 9:30, and the water has to be boiled, where without the mill the purifier runs. README.md does name that half, since no power is set aside for a follower whose first lacks time.

### More for the owner to decide

README.md names each of these gaps, and the list above leaves them out.

- **A running cycle goes through the battery's floor, and the page doesn't say so.** With only the washing machine, start at 10:00 with 30%, switch it on, and report rain and 21%. At 11:10 the estimate is 8%, against a floor of 20%, and it still says "don't interrupt". It warns of the lamps, but not that the battery may be harmed or the inverter cut out.
- **Lamps that burn after an early start aren't counted.** With 12 lamp hours, start at 4:00 with patchy cloud and 60%. Every chore is planned, with 55 Wh to spare, though the lamps will take 180 Wh more before 6:00.
- **Water isn't moved earlier for an extra.** Give the shower heater hours of 6:00 to 10:00, and start at 6:00 with 100%. The pump waits until 8:45, and the shower is sent to be done by hand for lack of time, with 2,089 Wh to spare.
- **A cycle isn't moved to save the lamps.** Have only a daily need with no way by hand: a cycle of 500 W, 120 minutes, 6:00 to 18:00. Start at 6:00 with rain, 55% and 2 guests. It's prompted at once, with the lamps 10 minutes short. Ignore that until 10:30, and they're covered.
- **Water that would fit in two pieces can be sent to be done by hand.** Have only a pump with a way by hand, of 300 W for 360 minutes, and a daily need with none, a cycle of 500 W for 180 minutes, both 6:00 to 18:00. Start at 6:00 with "Cloudy later", 50% and 20 guests. The water is to be carried, as "The battery is being saved for tonight", with 1,669 Wh to spare. 8:00–8:30 and 9:45–15:15 would have kept every rule, if only just.
