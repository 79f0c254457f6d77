# Reviews

## 2027-01-08, at fa011ab

**No bug found.** I read all the rules and panels, and used the page in Chromium, by mouse, keyboard and emulated touch. I had no real phone or screen reader.

### What I tried

- Twelve random mornings, covering all four, with edits, switches, rows, suggestions, calls and trouble. After every step I compared the page with a separate model of the console, and checked the rider counts, the reserved cabins' riders and the call buttons. Six of them had only on-the-minute changes and no calls or trouble. Each of those was kept as a timetable, and its rehearsal matched its report.
- The times in the ticket's cases 1, 2 and 5, to the second. A call at each minute for each station, on every morning, with and without the autopilot.
- Double presses on removing a row and on **Keep as timetable**, a held Enter, shortcuts behind a dialog or with Ctrl, and Tab after a call.
- 21 ways to type a time, damaged timetables, setups and bests, full storage, and two tabs.
- A timetable of 60 rows of 12 cabins, followed in real time at 320 pixels wide and rehearsed on the way. 200 added crowds. The layout through a morning at seven widths, and the zoom after each of eight resizes.

### For the owner to decide

README.md gives the first three as the rules, so I don't count them as bugs.

1. **A call almost never takes the nearest open cabin with a free seat.** This is README.md's open question. On a first visit, call one for Gradas at 07:00. An open cabin with four free seats is 30 m above it, but the button says "Waiting", and the called cabin takes 4m 12s. With eight open cabins, over the four mornings, 291 on-the-minute calls had an open cabin with a free seat coming down. 278 passed over the nearest, and 201 of those waited for the top. The ticket's wording asks for that cabin, but its riders would still be aboard at the station, which SPEC.md can be read to forbid. Which did you mean?
2. **One press in an older tab can wipe out a timetable, with no warning.** Open two tabs. In the first, add rows at 07:10, 07:20 and 07:30. In the second, press a cabin in the 07:00 row. Reload the first: only the 07:00 row is left, and there's no way back. That's your rule that the last change wins. Should a tab warn before it replaces rows that it has never shown?
3. **The chart's labels overlap after only a little trouble.** On "An ordinary Tuesday", add a crowd each minute from 07:20 to 07:24, and gusts at 07:20 and 07:23. Two "+80 riders" labels run into each other. A crowd at 07:00 or 07:01 can also touch the scale's labels. And on a phone winds have no names, so an added gale looks just like a breeze.
4. **On a phone, the call buttons move while the line runs.** Run "Market day" on autopilot at 390 pixels wide. They drop about 22 pixels at 07:05, and at 320 wide they move by up to 48 over the morning. They're about 44 high, so a tap could miss.

## 2027-01-08, at 05477ad

**No bug found.** This second review looked where the first didn't. I used the release build in Chromium, by mouse, keyboard and emulated touch, with no real phone or screen reader. The four questions above are still open.

### What I tried

- The proved rules, on the page itself. I wrote a separate model of the rope, cabins and queues, gave it the same riders, and played eight mornings with edits, calls, gusts, crowds and wheelchairs at odd seconds. At 2,455 points it agreed on all 48 cabins, the waits, the rider counts, the scores and the call buttons. So did each report's table, with its averages. The model took each pattern from the page, so it doesn't check the suggestions.
- Reaching 08:00 with a menu open, with a time half typed, and just before a click. Sorting the report by each column. Double presses on its three ways out, at seven sizes. Shortcuts in an open menu and with Caps Lock, and times with huge or full-width digits.
- Leaving the page and coming back after another tab had saved, with the browser's page cache and without. Blocked storage, where the page says that it couldn't save.
- Scrolling by touch on upright and sideways phones, a light theme, forced colors and larger type.
- 24 mornings in one sitting, which kept the heap under 6 MB. A processor slowed six times, where a morning kept its pace and its result.

### For the owner to decide

1. **On a phone, a swipe on the diagram doesn't scroll the page, and can bring back the unreadable picture.** Below 880 pixels wide the picture starts zoomed in, so it takes the swipe.
   - Open the page at 800 by 390, and swipe up on the picture to get to **Your pattern**. The page stays still, and the picture moves 10 pixels. Now turn the phone upright. The picture is 394 pixels wide where a fresh load gives 808, and the cabins' loads can't be read. Your rule counts that swipe as moving it by hand.
   - At 800 by 300, as when the browser's bars are showing, scroll down until the picture fills the screen. Then only a swipe at the very edge scrolls the page, until you press **Show all**.

   Should an upward or downward swipe scroll the page, until you've zoomed by hand?
2. **A click just after 08:00 can throw the morning away.** The report opens over the controls, and takes clicks at once. At 1280 by 800, its "Next: August winds" is right over **Autopilot**. I clicked there 0.15 seconds after it opened, and the next morning began with no question. The report, and the chance to **Keep as timetable**, were gone. Should the report ignore clicks for a moment, or offer a way back?
3. **With forced colors, as in Windows' high contrast, some marks vanish.** Follow a timetable of two rows in a light one. The row in force isn't highlighted, and the cabin that leaves next isn't underlined. The chart's key is black for all four stations while their lines keep their colors, and Alto Wayra's line can hardly be seen. Nothing promises this mode. Do you want it?
