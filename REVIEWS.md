# Reviews

## 2027-01-08, of 281779d: no bug found

**What I tried,** on the built page in Chromium unless it says otherwise:

- The six cases of "Take back an earlier cloud", and its side view on Monsoon. The figures match.
- The new button by mouse, keyboard and touch, from 320 to 1,920 px wide, and with a full log. In 48 double clicks and double taps, the second never took back another cloud.
- 6,204 random steps over the levels. The ledger always added up, the gauges, sliders and log agreed with it, no star was lost, and nothing panicked.
- In the rules alone, 2,650 clouds taken back at random, on all six levels. Each time, the game and the present figures were those of sending the other clouds by hand.
- Leaving two levels in mid-flight, winning behind a dialog, sending with a slider held, and dragging off the map.
- Two tabs, full storage (the page warns), and saves that were cut short, empty or had odd values.

I didn't try another browser or a real phone.

**For the owner to decide.** README.md allows each of these, but they could hurt a player.

1. **Should an entry that's in the game show how its cactuses stand now?** On Monsoon, send 106 / 40 / 1,500 and then 30 / 40 / 1,600, and take back entry 1's cloud. Juana's gauge is at 0. Entry 2 is now the game's only cloud, and still says "Juana, 0 on slopes, drank 0, flowering". It gets no "Now, …" line, since its own water ends where it did.
2. **Should a level that's won keep its game while you look at another?** On First Rain, send 90 / 50 / 2,400 and then 64 / 30 / 1,500, for two stars. Open level 2, and come back. Both clouds have gone, so the wasted one can't be taken back for the third star. The two stars and the log's aims are kept.
3. **Should a damaged save lose all its stars without a word?** Store `{"fewest_clouds":{"First Rain":1,"Three Passes":1,"Monsoon":"x"}}` as `results`, and reload. No level has a star, and there's no message. The next win saves over it. The text is copied to `results.unread`, which the page never reads. I found no way to damage a save by playing.
4. **May a cloud cut through the corner of high ground?** In 956 of 12,300 shots spread over the levels, the straight line of some step crossed a cell that was higher than the cloud at both ends of that step. The worst was by 192 m, with 45 / 40 / 400 on Three Passes. That cell wrings out no rain in that step. The forecast does the same, so it doesn't mislead the player.

**Only looks.** At 320 px the page is 338 px wide, and scrolls sideways. At 390 px with a touch screen, the height's reading wraps, as "1,400" over "m".
