# Send a Cloud

A puzzle for the browser. Push a cloud from the sea over three ridges, and make it rain where the dry washes will carry the water to the saguaros. There are six landscapes, drawn on a 2D canvas.

It's written in Stet, whose pages are experimental. It has only been tried in Chromium.

    stet run --watch     # serves it at http://127.0.0.1:8080, and needs Node 22.15 or later
    stet prove           # proves the rules
    stet test --scripts  # runs the tests, which need Chromium and Python
    stet release         # writes the site to site/dist

## How to play

Drag on the map or use the sliders to set the heading and the push, choose a height, and send the cloud. The gold dots and the side view forecast its flight as far as the third ridge. Each cactus drinks from the slopes in its own color, and flowers while its total is inside the box on its gauge. Ground that has soaked up its unit turns dark brown, and takes no more.

You can take a cloud back for free: the latest with Take back, or any of them from the flight log. Fewer clouds earn more stars, and the browser keeps your best. Press `?` for the keys, or choose Solution if you're stuck.

- A level that's half played waits while you look at another, but a reload ends it.
- A browser that's killed may lose its latest wins.
- "Next landscape" goes in order, even to a level that's already won.
- An earned star is solid, and the others are hollow. In high contrast the map and the ledger keep their colors, and the rest takes the theme's.
- A swipe with one finger that starts on the map or on a slider changes the aim, and one from anywhere else just scrolls. On a phone that's held sideways, the map leaves a thumb's width on each side.
- Two fingers that land on the map before either moves are a pinch, at any stage of the game. They zoom and move the page, and the aim goes back to what it was before the first landed. It's the same if one of them lands beside the map, unless that's on a slider. A finger counts as moving once it's 8 px from where it landed, and a second that lifts before either has moved doesn't spoil a drag.
- A second finger that joins a drag already under way does nothing to it, even if it moves. The drag goes on aiming, and the page doesn't zoom. To pinch, lift both and begin again.
- A double click or tap in a dialog, or on "Next landscape", counts as one. For 0.6 seconds, a press within a thumb's width of the last does nothing.

## The flight log

Each level has a log. A cloud gets one entry when its water has stopped, whether you watched or skipped, and none if you take it back sooner. Entries are numbered from 1 and listed newest first.

- **An entry** gives the aim, which cloud of the game it was, and where its 1,000 units ended: drunk, soaked in, run off the map or carried off in the cloud. For each cactus it gives the rain that landed on its slopes, what it drank and how it stands. The places add up to 1,000, match what the cloud added to the gauges and the ledger when its water stopped, and never change. No cactus drinks more than landed on its slopes.
- **A cactus's standing,** in an entry whose cloud is in the game, is after that cloud and the ones before it, in the game as it now is. An entry that's no longer in the game gives the standings that were logged.
- **A miss** is a cloud that no cactus drank from. Its entry names the larger loss: rain that landed on no cactus's slopes, or water that never fell. A tie goes to the first. If some rain did land on a cactus's slopes, it adds that dry ground took it. The banner says the same while another cloud can be sent.
- **Entries are kept** through Take back, Start over, a win and a look at another level, but not a reload. Those whose clouds are no longer in the game are marked. A level keeps 20, and makes room by dropping the oldest of those. Numbers aren't reused.
- **One entry is selected,** by pointer or arrow keys, and a new one selects itself. Its whole track and its rain show on the map and in the side view. There the entry and the gold forecast each have their own labeled plot, over their own ground, which is colored by whose slopes it is.
- **"Use this aim"** sets the three sliders, while a cloud can be aimed, and sends nothing.
- **"Take this cloud back"** is on each entry whose cloud is in the game, and works whenever no water is moving. The game becomes what it would be if that cloud had never been sent, and the sliders go to its aim. The other clouds keep their order, and the later ones move up a place. The level is then judged as usual, and a win saves the stars for the clouds that remain. No star is ever lost, and on the latest cloud it does just what Take back does. Nothing else in the log changes the water, the clouds left or the stars.

## Where the brief was silent

- "Between its thirst and its flooding limit" includes both ends.
- A cloud holds 1,000 units, and each meter that the ground lifts it condenses one. That stands for the cooling: there's no separate temperature. Condensed water takes a moment to fall, so it can blow over a crest.
- Each cell of ground below 900 m soaks up one unit, and stays damp for later clouds. Higher ground is bare rock. Water that's "absorbed" is in that ground or in a cactus.
- Water that reaches the sea or an edge is off the map, and so is whatever a cloud carries over an edge.
- A cactus drinks all that reaches its roots, and keeps it. If two shared a cell, the first would drink from it. A level is judged only when the water has stopped.
- Each level gives two more clouds than its known solution needs. Using that solution costs no stars.
- A cactus's slopes are its roots and all the ground that drains to them. Each unit of rain counts for the cell that it lands on, which may be beside the one under the cloud.
- The selected entry also shows once a game is over. It gives way to the live track while water is moving. "Use this aim" leaves the selection alone.
- The banner speaks of the game's latest cloud, whichever entry is selected.
- When an earlier cloud is taken back, the ground that it dampened is dry again, and takes its share of the later clouds' water. So a cactus can lose more than it drank from that one cloud, just as if the others had been sent again by hand.
- A cloud that has moved up keeps its entry, with the figures that were logged, and only its standings change. The entry shows both its places, and adds a line if its water now ends elsewhere. The banner gives the present figures.
- "Take this cloud back" leaves the selection alone.

## The rules that it keeps

### Proved

These hold for any terrain and any aim. A tick is one small step of the game's clock. The proofs are about the game's rules: what the page draws, and that each control applies the right rule, are only tested.

The water:

- **No water is made or lost.** The units in the cloud, on the ground, soaked in, drunk and off the map are never negative, and always add up to what was sent. Each of the ledger's five figures counts the right one.
- **A running drop can end in only three ways.** At each tick, it's drunk if it's over roots, which reach a cactus's cell and the eight around it. Otherwise it leaves the map if it's on the sea or an edge. Otherwise a dry cell below 900 m takes one unit, and stays damp.
- **Runoff goes downhill.** Every other drop moves to the neighboring cell that's most steeply below it, or stays if none is lower. The only new drops are rain, on the cell under the cloud or one beside it.
- **A cloud condenses water only when the ground lifts it,** at one unit for each meter until it has none left to condense. It loses water only as rain or by crossing an edge.
- **A cloud can't get through a ridge, however fast it goes.** In each row and column of the map that it enters, it clears some cell on its way. Which cell is only tested, and it can cut through the corner of a higher one. The step that takes it off the map isn't checked against the ground.

Winning:

- **A cactus flowers exactly when its total is from its thirst to its limit.** That total grows by just what its roots drink.
- **A level is judged only when there's no cloud in the air and no water on the ground.** Then it's flooded if any cactus is over its limit, and won if they all flower. Otherwise another cloud can be sent, if there's one left.
- **A win earns three stars,** less one for each cloud more than the level's solution uses, and at least one.
- **Only wins are saved, and a save never costs a star.** A win counts for the level that it was played on, which keeps its best result. The other levels are left alone. So taking a cloud back can't cost a star either. Stars in a damaged save aren't covered: see below.

Taking back:

- **Take back restores the whole game and the aim,** however long the cloud has flown. Start over goes back to before the first cloud, with no water anywhere. The log keeps its entries through both.
- **"Take this cloud back" removes just that cloud.** The earlier clouds are untouched, the later ones keep their order and their aims, and the aim becomes the removed cloud's. Only its entry leaves the game. The later ones are then flown again. That this gives the same game as sending them by hand is only tested.
- **On the latest cloud, that button does just what Take back does.** It does nothing while water is moving, or for a cloud that isn't in the game.
- **The new figures for a cloud that has moved up** are what it adds to the gauges and the ledger, in its new place.

A level's log:

- **A cloud gets one entry, when its water stops.** The entry takes the next number and is selected, and what was logged never changes.
- **An entry accounts for all of its cloud's 1,000 units,** and no figure is negative. When it's written, its figures are exactly what the gauges and the ledger have gained since that cloud was sent.
- **An entry's standings come from the game as it now is,** just after its cloud, or from what was logged if that cloud has left the game. So when no water is moving, the latest cloud's entry goes by the same totals as the gauges. Putting a total into words is only tested.
- **No entry has a cactus drinking more than landed on its slopes.** Each unit of rain counts for the cactus that its cell drains to. The water that soaked in is enough to explain any that landed there and wasn't drunk.
- **A cloud is a miss exactly when no cactus drank.** The larger loss is the one that's named, and a tie goes to the rain on no cactus's slopes.
- **A log holds at most 20 entries,** including one for each cloud in the game whose water has stopped. It drops an entry only to make room, and then the oldest that isn't in the game.
- **Selecting an entry or using its aim changes no water and no clouds.** Using an aim works only while a cloud can be aimed.

Fingers on the map:

- **A pinch gives back the aim.** If two fingers land on the map before either moves, then once one has moved or the browser has taken them over, the aim is what it was before the first landed. That the page reports each finger and sets that aim, that the browser zooms, and a pinch with one finger off the map, are only tested.
- **One finger or the mouse aims,** and once a drag is under way, no other finger that lands, moves or lifts can take it over.

### Where the proofs stop

- They don't show that a flight ends, or that the game never stops with an error. They say what's true of each step that finishes.
- They take three formulas on trust, which are only tested: how the aim and the wind move a cloud, which cell a position is over, and how a diagonal slope compares with a straight one. They also take the cloud's 1,000 units and its 100 m of clearance from the code.
- With one cloud fewer, a game can't be won or flooded before its last cloud, since no cactus has drunk more. That isn't proved. It's checked whenever the later clouds are flown again, and tested with shots near each level's solution.
- A game of more than 20 clouds would stop with an error when its log was full. It's tested that no level has that many.
- A save is proved to keep every result that it has just read. The reading and writing themselves are only tested, and stars can still be lost in these ways:
  - A damaged save counts as no stars, and the next win replaces it.
  - A win that couldn't be saved is tried again at the next win, and is lost if the page closes first.
  - Two tabs can save over each other. Each puts its own wins back, but only while it's open.
  - A browser that's killed can forget its last minute of saves.
- The proofs about saving rely on Stet's experimental model of a page.

### Only tested

- How fast a cloud sinks and its rain falls, that the rain is scattered evenly, and that the forecast matches the flight.
- That each level can be won, and has two clouds to spare.
- That flights end. No level has a hollow that would trap water, every wind and heading carries a cloud east, and a spread of shots all finish.
- That no level has roots on the sea, on an edge or shared between cactuses.
- That every cell is given to the catchment that it drains to, and that the map colors the same slopes that the log counts. Real rain is tried at a sample of places.
- That a win does get saved, even one that comes from taking a cloud back, that two tabs keep each other's results, even if they save at once or storage was full, and that an earlier visit's save still loads.
- That a level is as you left it when you come back, unless you had won it, and that it keeps its own log either way.
- That the log's buttons do only what they say, and work by keyboard and by touch. That a cloud's track and rain stay the same when it moves up. The wording of a miss and of the present figures, and which entry the banner and the map show.
- That the page fits at 1280 by 800, 1366 by 625 and 390 by 800. That nothing is wider than the screen and each slider's reading is on one line, at a spread of widths from 320 px.
- That a thumb can scroll to every control without changing the aim, at a spread of sizes from 320 px wide, upright and sideways.
- That pinches on the map bring the page back from the closest zoom, while aiming, in flight and after a win. That two fingers move the view, that one aims at the same spot zoomed or not, and that a finger that joins a drag doesn't zoom.
- That a double press on a dialog's button presses nothing beneath it, by mouse or by finger.
- That the stars, the gauges, the ledger, the map's key and the side view show in high contrast, light or dark.
- That no two levels share a title, and that the game on the page is the open level's.
- That the map is painted again after the browser's graphics are reset.
- All that the page shows and does: its figures, its drawing at chosen pixels, its pace, and that each control does its job.

## The code

Everything is in site/src, but for the scripts in test/, which drive Chromium where a page test can't.

| Where | What |
|-|-|
| rules/ | The terrain, the cloud, the runoff, the game, taking a cloud back and the flight log, with their claims |
| land/, levels.stet | The six landscapes, and how each is raised and eroded |
| picture/ | Drawing on the canvas |
| session.stet, progress.stet | The state of play, and the saved stars with their claims |
| app.stet, views/ | The page. views/gesture.stet tells a drag from a pinch, with its claims |

The page uses Stet's look, icons, tabs, dialog and shortcuts. It leaves out extra/data_table, since the water ledger is the legend of a bar, with five fixed figures and nothing to sort, and the log is a few cards in a fixed order, each with its own lines for the cactuses. It leaves out widgets/list_keys, since the log's radio buttons already have the arrow keys. It leaves out extra/zoomable and extra/gestures, which zoom a picture inside its frame and take one finger to pan, since here a pinch zooms the whole page and one finger aims. It leaves out toasts, since a cloud's result has to stay in view while the next is aimed, and tooltips, since the controls have visible labels.
