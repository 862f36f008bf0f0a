# Reviews

## 2027-01-08, of 281779d: no bug found

**What I tried,** on the built page in Chromium unless it says otherwise:

- The six cases of "Take back an earlier cloud", and its side view on Monsoon. The figures match.
- The new button by mouse, keyboard and touch, from 320 to 1,920 px wide, and with a full log. In 48 double clicks and double taps, the second never took back another cloud.
- 6,204 random steps over the levels. The ledger always added up, the gauges, sliders and log agreed with it, no star was lost, and nothing panicked.
- In the rules alone, 2,650 clouds taken back at random, on all six levels. Each time, the game and the present figures were those of sending the other clouds by hand.
- Leaving two levels in mid-flight, winning behind a dialog, sending with a slider held, and dragging off the map.
- Two tabs, full storage (the page warns), and saves that were cut short, empty or had odd values.

I didn't try another browser or a real phone.

**For the owner to decide.** README.md allows each of these, but they could hurt a player.

1. **Should an entry that's in the game show how its cactuses stand now?** On Monsoon, send 106 / 40 / 1,500 and then 30 / 40 / 1,600, and take back entry 1's cloud. Juana's gauge is at 0. Entry 2 is now the game's only cloud, and still says "Juana, 0 on slopes, drank 0, flowering". It gets no "Now, …" line, since its own water ends where it did.
2. **Should a level that's won keep its game while you look at another?** On First Rain, send 90 / 50 / 2,400 and then 64 / 30 / 1,500, for two stars. Open level 2, and come back. Both clouds have gone, so the wasted one can't be taken back for the third star. The two stars and the log's aims are kept.
3. **Should a damaged save lose all its stars without a word?** Store `{"fewest_clouds":{"First Rain":1,"Three Passes":1,"Monsoon":"x"}}` as `results`, and reload. No level has a star, and there's no message. The next win saves over it. The text is copied to `results.unread`, which the page never reads. I found no way to damage a save by playing.
4. **May a cloud cut through the corner of high ground?** In 956 of 12,300 shots spread over the levels, the straight line of some step crossed a cell that was higher than the cloud at both ends of that step. The worst was by 192 m, with 45 / 40 / 400 on Three Passes. That cell wrings out no rain in that step. The forecast does the same, so it doesn't mislead the player.

**Only looks.** At 320 px the page is 338 px wide, and scrolls sideways. At 390 px with a touch screen, the height's reading wraps, as "1,400" over "m".

## 2027-01-08, of d41bbc5: three bugs

This review looked where the one above didn't. All three bugs were seen on the built page in Chromium, which emulated the touch screen and the high contrast. An aim is heading / push / height.

1. **On a phone held sideways, the player gets stuck on the map, with no control in reach.**
   - **Input:** open First Rain at 844 by 390, with a touch screen. Scroll down to "Send the cloud" and press it. Scroll back up until the map fills the screen, and watch until the water stops. Then try to scroll to the controls.
   - **Right answer:** the player can get back to them and send the next cloud. The game is meant to work on a phone, and this is the ordinary way to watch a flight there.
   - **What it did:** the page no longer scrolls. Twelve swipes, up and down, in the middle and at both edges, only changed the aim, and so did a swipe with two fingers. No button or slider is on the screen. Turning the phone upright gets the player out, with the aim spoiled.
   - **It also happens before the first cloud.** On a fresh page, a gentle flick up from the banner (150 px, at 700 px a second) ends in the same trap. Slow drags can't get past the map at all, so only a harder flick reaches "Send the cloud".
   - **Sizes:** the map can fill the screen at 667 by 375, 740 by 360, 800 by 304, 844 by 390 and 895 by 400. It can't at 896 by 414 or 932 by 430, or on the upright phone and the tablets that I tried.
2. **In high contrast, every win shows three stars, and so do levels that were never played.**
   - **Input:** turn on forced colors, as a contrast theme in Windows does. With no stars saved, send 90 / 50 / 2,400 twice on First Rain, and then 64 / 30 / 1,500.
   - **Right answer:** one star in the banner, since the win took two clouds more than the solution, and none on tabs 2 to 6.
   - **What it did:** the banner and tabs 2 to 6 each show three solid stars, all alike. Only the open level's tab shows the true count. Light and dark themes both do this. The labels for a screen reader are right.
   - The gauges' fill and the ledger's bar vanish there too, and in a light theme so does an entry's line in the side view. Their figures still show.
3. **A double click in Solution sets an aim that isn't the solution.**
   - **Input:** on First Rain at 1280 by 800, choose Solution, double-click "Start over with this aim", and send the cloud.
   - **Right answer:** 64 / 30 / 1,500, as the dialog says and as one click gives. That wins.
   - **What it did:** the sliders went to 97 / 100 / 1,500, and the banner said "No water reached a cactus". The aim was wrong on all six levels, at 1280 by 800 and 1920 by 1080, and with a double tap at 390 by 800. Take back recovers the cloud.

**What else I tried, and found no bug in:**

- The shortcuts, with the focus on nothing, a slider, a tab, the map and the log, and with capitals, Ctrl, Alt, a held key and an open dialog.
- All six levels in a row from Solution, with single clicks, and then a reload. Both two-cloud solutions in reverse, and Solution in mid-flight.
- Fifteen window sizes from 360 by 640 to 2560 by 1080, in mid-game and after a win. No button or slider was covered for good. Also a 24 px default font.
- Storage that the browser blocks. The game plays on, keeps its stars for the visit, and warns.
- 108 changes of level, with a cloud on each. The frame rate stayed at 60, and the script's memory under 7 MB.
- In the rules alone, 333,636 first clouds: every heading and push on every level, each at five or six heights. Each stopped within 201 ticks, its entry added up to 1,000, and nothing panicked.

I didn't try another browser or a real phone. The four questions above are still open, and I have no new one.
