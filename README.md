# Send a Cloud

A puzzle for the browser. Push a cloud from the sea over three ridges, and make it rain where the dry washes will carry the water to the saguaros. There are six landscapes, drawn on a 2D canvas.

It's written in Stet, whose pages are experimental. It has only been tried in Chromium.

    stet run --watch     # serves it at http://127.0.0.1:8080, and needs Node 22.15 or later
    stet prove           # proves the rules
    stet test --scripts  # runs the tests, which need Chromium and Python
    stet release         # writes the site to site/dist

## How to play

Drag on the map or use the sliders to set the heading and the push, choose a height, and send the cloud. The gold dots and the side view forecast its flight as far as the third ridge. Each cactus drinks from the slopes in its own color, and flowers while its total is inside the box on its gauge. Ground that has soaked up its unit turns dark brown, and takes no more.

You can take a cloud back for free: the latest with Take back, or any of them from the flight log. Fewer clouds earn more stars, and the browser keeps your best. Press `?` for the keys, or choose Solution if you're stuck.

- A level that's half played waits while you look at another, but a reload ends it.
- A browser that's killed may lose its latest wins.
- "Next landscape" goes in order, even to a level that's already won.

## The flight log

Each level has a log. A cloud gets one entry when its water has stopped, whether you watched or skipped, and none if you take it back sooner. Entries are numbered from 1 and listed newest first.

- **An entry** gives the aim, which cloud of the game it was, and where its 1,000 units ended: drunk, soaked in, run off the map or carried off in the cloud. For each cactus it gives the rain that landed on its slopes, what it drank and how it then stood. The places add up to 1,000, match what the cloud added to the gauges and the ledger when its water stopped, and never change. No cactus drinks more than landed on its slopes.
- **A miss** is a cloud that no cactus drank from. Its entry names the larger loss: rain that landed on no cactus's slopes, or water that never fell. A tie goes to the first. If some rain did land on a cactus's slopes, it adds that dry ground took it. The banner says the same while another cloud can be sent.
- **Entries are kept** through Take back, Start over, a win and a look at another level, but not a reload. Those whose clouds are no longer in the game are marked. A level keeps 20, and makes room by dropping the oldest of those. Numbers aren't reused.
- **One entry is selected,** by pointer or arrow keys, and a new one selects itself. Its whole track and its rain show on the map and in the side view. There the entry and the gold forecast each have their own labeled plot, over their own ground, which is colored by whose slopes it is.
- **"Use this aim"** sets the three sliders, while a cloud can be aimed, and sends nothing.
- **"Take this cloud back"** is on each entry whose cloud is in the game, and works whenever no water is moving. The game becomes what it would be if that cloud had never been sent, and the sliders go to its aim. The other clouds keep their order, and the later ones move up a place. The level is then judged as usual, and a win saves the stars for the clouds that remain. No star is ever lost, and on the latest cloud it does just what Take back does. Nothing else in the log changes the water, the clouds left or the stars.

## Where the brief was silent

- "Between its thirst and its flooding limit" includes both ends.
- A cloud holds 1,000 units, and each meter that the ground lifts it condenses one. That stands for the cooling: there's no separate temperature. Condensed water takes a moment to fall, so it can blow over a crest.
- Each cell of ground below 900 m soaks up one unit, and stays damp for later clouds. Higher ground is bare rock. Water that's "absorbed" is in that ground or in a cactus.
- Water that reaches the sea or an edge is off the map, and so is whatever a cloud carries over an edge.
- A cactus drinks all that reaches its roots, and keeps it. If two shared a cell, the first would drink from it. A level is judged only when the water has stopped.
- Each level gives two more clouds than its known solution needs. Using that solution costs no stars.
- A cactus's slopes are its roots and all the ground that drains to them. Each unit of rain counts for the cell that it lands on, which may be beside the one under the cloud.
- The selected entry also shows once a game is over. It gives way to the live track while water is moving. "Use this aim" leaves the selection alone.
- The banner speaks of the game's latest cloud, whichever entry is selected.
- When an earlier cloud is taken back, the ground that it dampened is dry again, and takes its share of the later clouds' water. So a cactus can lose more than it drank from that one cloud, just as if the others had been sent again by hand.
- A cloud that has moved up keeps its entry, with the figures that were logged. The entry shows both its places, and adds a line if its water now ends elsewhere. The banner gives the present figures.
- "Take this cloud back" leaves the selection alone.

## The rules that it keeps

### Proved

These hold for any terrain and any shot. Those about a tick are claimed of `Game.tick`, which is the step that the page takes.

- **No water is made or lost.** The units in the cloud, on the ground, soaked in, drunk and off the map are never negative, and always add up to what was sent. Each of the ledger's figures counts its own place.
- **Each drop meets the right fate at each tick.** It's drunk if it's over roots, which reach a cactus's cell and the eight around it. Otherwise it leaves the map if it's on the sea or an edge. Otherwise a dry cell below 900 m takes one unit, and stays damp. Nothing else takes water from the ground.
- **Runoff goes downhill.** Each of the other drops moves from its own cell to the neighbor that's most steeply below it, or stays if no neighbor is lower. The only new drops are that tick's rain, on the cell under the cloud or one beside it.
- **A cactus flowers exactly when its total is from its thirst to its limit.** At each tick, that total grows by just what its roots drank.
- **A level is judged only when there's no cloud in the air and no water on the ground.** Then it's flooded if any cactus is over its limit, and won if they all flower. Otherwise another cloud can be sent, exactly when there's one left.
- **A cloud condenses water only when the ground under it lifts it,** at one unit for each meter until it has none left to condense. It loses water only as rain or by crossing an edge. However fast it goes, it ends each step above the ground that it has crossed, so it can't get through a ridge.
- **Take back restores the whole game and the aim,** however long the cloud has flown. Starting over goes back to before the first cloud, with no water anywhere. The log is left out of this on purpose.
- **"Take this cloud back" leaves the game as if that cloud had never been sent.** The earlier clouds are untouched, each later one is flown again in order with its own aim, and the aim is that cloud's. Only its entry leaves the game. On the latest cloud the game, the aim and the log are just as Take back leaves them. It does nothing while water is moving, or for a cloud that isn't in the game.
- **A cloud's present figures are what it adds to the gauges and the ledger** in the game as it now is.
- **A cloud gets one entry, at the tick when its water stops.** Nothing else adds or removes one. It takes the next number, and selects itself.
- **An entry's places add up to 1,000, and none is negative.** When it's written, they're exactly what the game's gauges and ledger have gained since that cloud was sent. An entry never changes.
- **No cactus drinks more from a cloud than that cloud rained on its slopes.** Each unit of rain is counted for the cactus that its cell drains to, and at least as much soaked in as landed on slopes and wasn't drunk.
- **A cloud is a miss exactly when no cactus drank,** and the loss that's picked is the larger, with a tie going to the rain on no cactus's slopes.
- **A log holds at most 20 entries,** with one for each cloud of the present game whose water has stopped. It drops one only when it's full, and then the oldest that isn't in the game.
- **Selecting an entry or using its aim leaves the game as it was,** with its water and its clouds. Using an aim sets just the aim, and only while a cloud can be aimed.
- **Only a win is saved,** whatever the player does. Recording it goes by the level that it was played on. That keeps the fewer of its clouds and that level's best, and leaves the other levels alone, so it never costs a star. Nothing else is saved, so taking a cloud back can't cost one either. A win earns three stars, less one for each cloud over par, and at least one.

### Where the proofs stop

- They cover calls that return. They don't show that a flight ends, or that nothing panics. Indexes and number ranges that the compiler can't prove are checked at run time.
- A step is proved to clear some cell in each column and row that it crosses, and to be lifted only by ground between its ends. Which of those cells it takes is only tested, and it may clip the corner of another. The step that takes a cloud off the map isn't followed.
- No claim says what's drawn, or how often the page ticks.
- The claims and the code share three formulas, which are only tested: the cloud's step on the wind, which cell a position is over, and how a diagonal slope compares with a straight one. They also share the cloud's 1,000 units and its 100 m of clearance, and the short loop that flies a later cloud again, which is tested against sending it by hand.
- With one cloud fewer, a game can't be won or flooded before its last cloud, since no cactus has drunk more. That isn't proved. It's checked whenever the later clouds are flown again, and tested with shots near each level's solution.
- The log's claims are about one level. A game with more than 20 clouds would panic on a full log, and it's tested that no level has that many.
- The stars' rules are proved of the results in memory, and so is that a save keeps all that it has just read. The reading and writing themselves are only tested, and a save that can't be read counts as no stars. A browser has no lock on that storage, so a tab puts back any of its wins that another saves over, for as long as it's open. A win that couldn't be saved is tried again at the next win. A browser that's killed can forget its last minute of saves.
- The claims about saving rely on Stet's experimental model of a page.

### Only tested

- How fast a cloud sinks and its rain falls, that the rain is scattered evenly, and that the forecast matches the flight.
- That each level can be won, and has two clouds to spare.
- That flights end. No level has a hollow that would trap water, every wind and heading carries a cloud east, and a spread of shots all finish.
- That no level has roots on the sea, on an edge or shared between cactuses.
- That every cell is given to the catchment that it drains to, and that the map colors the same slopes that the log counts. Real rain is tried at a sample of places.
- That a win does get saved, even one that comes from taking a cloud back, that two tabs keep each other's results, even if they save at once or storage was full, and that an earlier visit's save still loads.
- That a level is as you left it when you come back, unless you had won it, and that it keeps its own log either way.
- That the log's buttons do only what they say, and work by keyboard and by touch. That a cloud's track and rain stay the same when it moves up. The wording of a miss and of the present figures, and which entry the banner and the map show.
- That the page fits at 1280 by 800, 1366 by 625 and 390 by 800.
- That no two levels share a title, and that the game on the page is the open level's.
- That the map is painted again after the browser's graphics are reset.
- All that the page shows and does: its figures, its drawing at chosen pixels, its pace, and that each control does its job.

## The code

Everything is in site/src, but for one script in test/.

| Where | What |
|-|-|
| rules/ | The terrain, the cloud, the runoff, the game, taking a cloud back and the flight log, with their claims |
| land/, levels.stet | The six landscapes, and how each is raised and eroded |
| picture/ | Drawing on the canvas |
| session.stet, progress.stet | The state of play, and the saved stars with their claims |
| app.stet, views/ | The page |

The page uses Stet's look, icons, tabs, dialog and shortcuts. It leaves out extra/data_table, since the water ledger is the legend of a bar, with five fixed figures and nothing to sort, and the log is a few cards in a fixed order, each with its own lines for the cactuses. It leaves out widgets/list_keys, since the log's radio buttons already have the arrow keys. It leaves out toasts, since a cloud's result has to stay in view while the next is aimed, and tooltips, since the controls have visible labels.
