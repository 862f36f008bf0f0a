# Send a Cloud

Send a Cloud is a puzzle for the browser, with six levels. You push a cloud from the sea over three ridges. It rains wherever the ground lifts it, and the rain runs downhill. You win by bringing each cactus enough water to flower, but not enough to flood it.

## Win the first level

The game is written in Stet, and needs Node 22.15 or later. Run this in the project's folder, and open http://127.0.0.1:8080.

    stet run --watch

The first level is First Rain. Its cactus, Alma, needs from 300 to 600 units of water, and drinks what runs off the pink slopes.

1. Press **Send the cloud**, and watch or press **Skip ahead**. The cloud loses most of its water on the ridges, and the banner says "Alma drank 227 from that cloud."
2. Press **Take back**, which costs nothing.
3. Set **Heading** to 64°, **Push** to 30% and **Height** to 1,500 m. The arrow keys move a slider one step at a time.
4. Press **Send the cloud** again. Alma's gauge reaches 368, and the banner says "The desert is in flower, with 1 cloud." You have three stars, and **Next landscape** takes you on.

You can also drag on the map to set the heading and the push. Press `?` for the keys, or choose **Solution** if you're stuck.

## What is proved, and what is only tested

The game's core is proved, for any terrain and any aim. That covers where the water goes, who wins, taking a cloud back, the flight log's figures, which results are saved, and how a pinch is told from a drag. The proofs say what's true of each step that finishes. They don't show that a flight ends, or that the game never stops with an error.

The page is only tested. That covers its words, its figures, its pace, its drawing at chosen pixels, and that each control applies the right rule. The six levels are only tested too.

Each rule below is listed as one or the other, and [Known limits](#known-limits) has the gaps.

## The rules

### The water

A tick is one small step of the game's clock. A cactus's roots reach its own cell and the eight around it, and its slopes are its roots and all the ground that drains to them. Water is off the map if it ran off or was carried off, and what SPEC.md calls absorbed is either drunk or soaked in.

These rules are proved:

- **No water is made or lost.** Each cloud sets out with 1,000 units. The ledger's five figures count those in the cloud, running downhill, drunk, soaked in and off the map. None is negative, and they add up to what was sent.
- **A cloud condenses water only when the ground lifts it,** at one unit for each meter until it has none left to condense. That stands for the cooling, so there's no separate temperature.
- **A cloud loses water only as rain, or by carrying it off over an edge.** Rain lands on the cell under the cloud or one beside it, and nothing else adds a drop to the ground.
- **A cloud can't get through a ridge, however fast it goes.** In each row and column of the map that it enters, it clears some cell on its way.
- **A running drop can end in only three ways.** At each tick, it's drunk if it's over roots, by the first cactus if two share the cell. Otherwise it runs off the map if it's on the sea or an edge. Otherwise a dry cell below 900 m soaks up one unit, and stays damp for later clouds. Higher ground is bare rock.
- **Runoff goes downhill.** Every other drop moves to the neighboring cell that's most steeply below it, or stays if none is lower.

These are only tested:

- A cloud sinks slowly. Its rain takes a moment to fall, so it can blow over a crest, and is scattered evenly.
- The gold dots and the side view forecast the real flight, as far as the third ridge.
- The map gives each cactus's slopes its color, and they're the same slopes that the log counts. That's checked at every cell, and with real rain at a sample of them. Damp ground turns dark brown.

### Winning and stars

These rules are proved:

- **A cactus flowers exactly when its total is from its thirst to its limit,** with both ends included. That's the box on its gauge. It keeps all that it drinks, and gains nothing else.
- **A level is judged only when the water has stopped,** with no cloud in the air and nothing running. It's flooded if any cactus is over its limit, and won if they all flower. Otherwise another cloud can be sent, if there's one left.
- **A win earns three stars,** less one for each cloud more than the level's solution uses, and at least one.
- **Only wins are saved, and a save keeps every result that it has just read.** A win counts for the level that it was played on, which keeps its best result, and the other levels are left alone. So taking a cloud back never costs a star.

These are only tested:

- A win does get saved in the browser, even one that comes from taking a cloud back, and an earlier visit's save still loads. Using Solution costs no stars.
- Two tabs keep each other's results, even if they save at once or storage was full.

### The levels

These rules are only tested:

- Each level can be won, and gives two more clouds than its solution needs.
- No two levels share a title, and the game on the page is the open level's. No roots lie on the sea, on an edge or under two cactuses.
- Flights end. No level has a hollow that would trap water, every wind and heading carries a cloud east, and a spread of aims all finish.
- A level waits as you left it while you look at another, unless you had won it, when it starts afresh. It keeps its own log either way. A reload ends every game, empties every log, and opens the first level that has no stars.
- "Next landscape" goes in order, even to a level that's already won. After the last comes any that was skipped.

### Taking a cloud back

These rules are proved:

- **Take back restores the game and the aim from before the latest cloud,** however long it has flown. Start over goes back to before the first cloud, with no water anywhere.
- **"Take this cloud back", in the log, removes just that entry's cloud.** The aim becomes that cloud's, and the selection stays. The earlier clouds are untouched. The later ones move up a place, and are flown again in order with their own aims.
- **On the latest cloud, that button does just what Take back does.** It does nothing while water is moving, or for a cloud that isn't in the game.

It's only tested that the result is the same as sending the other clouds by hand, and is then judged as usual. The ground that the removed cloud dampened is dry again, and takes its share of the later clouds' water. So a cactus can lose more than it drank from that one cloud.

### The flight log

An entry gives a cloud's aim, which cloud of the game it was, and how much soaked in, ran off or was carried off. For each cactus it gives the rain on its slopes, what it drank, and its standing: short, flowering or over.

These rules are proved:

- **A cloud gets one entry, when its water stops,** and none if it's taken back sooner. The entry takes the next number, which is never reused, and is selected.
- **An entry accounts for all of its cloud's units,** and no figure is negative. Its figures are what the gauges and the ledger gained from that cloud, and what was logged never changes.
- **No entry has a cactus drinking more than landed on its slopes.** Each unit of rain counts for the cell that it lands on. The water that soaked in is enough to explain any that landed there and wasn't drunk.
- **An entry in the game has present figures too,** which are what its cloud adds in the place that it has now.
- **An entry's standings count its own cloud and the ones before it,** in the game as it now is. So when the water has stopped, the latest cloud's entry agrees with the gauges. An entry that has left the game goes by the totals that were logged.
- **A cloud is a miss exactly when no cactus drank from it.** Its entry names the larger loss: rain that landed on no cactus's slopes, or water that never fell. A tie goes to the first.
- **A log keeps its entries through Take back and Start over, and holds at most 20.** It drops one only to make room, and then the oldest whose cloud isn't in the game.
- **Selecting an entry, or "Use this aim", changes no water and no clouds.** That button sets the aim only while a cloud can be aimed.

These are only tested:

- Entries are numbered from 1, and listed newest first. Those in the game have "Take this cloud back", and the others are marked. Watching a cloud and skipping ahead give the same entry.
- A cloud that has moved up keeps its track and its rain. Its entry shows both its places, and adds a line with the present figures if its water now ends elsewhere.
- If a miss did rain on a cactus's slopes, its entry adds that dry ground took that water.
- While another cloud can be sent, the banner gives the present figures of the game's latest cloud, or why it missed, whichever entry is selected.
- You select one entry by pointer or arrow keys, and "Use this aim" leaves the selection alone. Neither changes the stars. The log's buttons work by keyboard and by touch.
- The selected entry's whole track and its rain show on the map and in the side view, even once the game is over. They give way to the live track while water is moving. In the side view, the entry and the forecast each have a labeled plot over their own ground, which is colored by whose slopes it is.

### Fingers and the mouse

A finger counts as moving once it's 8 px from where it landed. These rules are proved:

- **One finger or the mouse aims on the map.** Once a drag is under way, no other finger that lands, moves or lifts can take it over.
- **A pinch gives back the aim.** Two fingers that land on the map before either moves are a pinch. Once one has moved, or the browser has taken them over, the aim is what it was before the first landed.

These are only tested:

- The page reports each finger to those rules, and sets the aim that they give. A finger aims at the same spot whether or not the page is zoomed.
- A pinch zooms and moves the page at any stage of the game, and can bring it back from the closest zoom. It works the same, and gives back the aim, if one of its fingers lands beside the map.
- A second finger that lifts before either has moved doesn't spoil a drag. One that joins a drag doesn't zoom, so to pinch, lift both and begin again.
- A swipe from anywhere but the map or a slider just scrolls. A thumb can scroll to every control without changing the aim, upright or sideways. On a phone that's held sideways, the map leaves a thumb's width on each side for that.
- A double click or tap in a dialog, or on "Next landscape", counts as one. For 0.6 seconds, a press within a thumb's width of the last does nothing.

### The screen

These rules are only tested:

- The page fits at 1280 by 800, 1366 by 625 and 390 by 800. At a spread of widths from 320 px, nothing is wider than the screen and each slider's reading is on one line.
- An earned star is solid, and the others are hollow.
- In high contrast, light or dark, the map and the ledger keep their colors, and the rest takes the theme's. The stars, the gauges, the ledger, the map's key and the side view all still show.
- The map is painted again after the browser's graphics are reset.

## Known limits

- Stet's pages are experimental, and so is the model of a page that the proofs about saving rely on. The game has only been tried in Chromium, with touch emulated.
- Stars can still be lost, since reading and writing a save are only tested:
  - A damaged save counts as no stars, with no warning, and the next win replaces it.
  - A win that couldn't be saved is tried again at the next win, and is lost if the page closes first.
  - Two tabs can save over each other. Each puts its own wins back, but only while it's open.
  - A browser that's killed can forget its last minute of saves.
- A swipe or a pinch that starts on a slider moves the slider, and the pinch doesn't zoom. A pen counts as a finger. These aren't tested.
- Which cell a cloud clears is only tested. It can cut through the corner of a higher one, which then wrings out no rain, and the worst that has been seen is by 192 m. The step that takes it off the map isn't checked against the ground.
- The proofs take three formulas on trust, which are only tested: how the aim and the wind move a cloud, which cell a position is over, and how a diagonal slope compares with a straight one. They also take the cloud's 100 m of clearance from the code.
- It isn't proved that a game with one cloud fewer can't be won or flooded before its last cloud, though no cactus has drunk more. That's checked whenever the later clouds are flown again, and tested with aims near each level's solution.
- A game of more than 20 clouds would stop with an error when its log was full. It's tested that no level has that many.

## The code

    stet prove           # proves the rules
    stet test --scripts  # runs the tests, which need Chromium and Python
    stet release         # writes the site to site/dist

The program is in site/src. The code uses this page's words, except that it calls an aim a `Shot`.

| Where | What |
|-|-|
| rules/ | The terrain, the cloud, the runoff, the game, taking a cloud back and the flight log, with their claims |
| land/, levels.stet | The six landscapes, and how each is raised and eroded |
| picture/ | Drawing on the 2D canvas |
| session.stet, progress.stet | The state of play, and the saved stars with their claims |
| commentary.stet, commands.stet | The words for what a cloud did, and the keys |
| app.stet, views/ | The page. gesture.stet tells a drag from a pinch, with its claims, and shield.stet catches a double press |

A file's tests are beside it, under the same name, and layout.tests checks where the page's parts go. The tests share their steps in player.tests, and their levels and aims in samples.tests. The scripts in test/ drive Chromium where a page test can't, and share their steps in game.py.

The page uses Stet's look, icons, tabs, dialog and shortcuts, and leaves out these parts:

- It needs no extra/data_table. The ledger is the legend of a bar, with five fixed figures and nothing to sort, and the log is a few cards in a fixed order.
- It needs no widgets/list_keys, since the log's radio buttons already have the arrow keys.
- extra/zoomable and extra/gestures zoom a picture inside its frame and take one finger to pan. Here a pinch zooms the whole page, and one finger aims.
- It has no toasts, since a cloud's result has to stay in view while the next is aimed, and no tooltips, since the controls have visible labels.
