# Send a Cloud

A puzzle for the browser. Push a cloud from the sea over three ridges, and make it rain where the dry washes will carry the water to the saguaros. There are six landscapes, drawn on a 2D canvas.

It's written in Stet, whose pages are experimental. It has only been tried in Chromium.

    stet run --watch    # serves it at http://127.0.0.1:8080, and needs Node 22.15 or later
    stet prove          # proves the rules
    stet test           # runs the tests, which need Chromium
    stet release        # writes the site to site/dist

## How to play

Drag on the map or use the sliders to set the heading and the push, choose a height, and send the cloud. The gold dots and the side view forecast its flight as far as the third ridge. Each cactus drinks from the slopes in its own color, and flowers while its total is inside the box on its gauge.

You can take a cloud back for free. Fewer clouds earn more stars, and the browser keeps your best. It doesn't keep a level that's half played. Press `?` for the keys, or choose Solution if you're stuck.

## Where the brief was silent

- "Between its thirst and its flooding limit" includes both ends.
- A cloud holds 1,000 units, and each meter that the ground lifts it condenses one. That stands for the cooling: there's no separate temperature. Condensed water takes a moment to fall, so it can blow over a crest.
- Each cell of ground below 900 m soaks up one unit, and stays damp for later clouds. Higher ground is bare rock. Water that's "absorbed" is in that ground or in a cactus.
- Water that reaches the sea or an edge is off the map, and so is whatever a cloud carries over an edge.
- A cactus drinks all that reaches its roots, and keeps it. A level is judged only when the water has stopped.
- Each level gives two more clouds than its known solution needs. Using that solution costs no stars.

## The rules that it keeps

These are proved for any terrain and any shot, by the claims in site/src/rules.

- **No water is made or lost.** The units in the cloud, on the ground, soaked in, drunk and off the map are never negative, and always add up to what was sent.
- **Runoff goes downhill.** After each tick, every drop on the ground has come from a higher cell beside it that had water, or has just fallen under the cloud, or lies where no neighbor is lower.
- **A cactus flowers exactly when its total is from its thirst to its limit.** As the water runs, that total never falls, and gains no more than lay over its roots.
- **A level is won exactly when** every cactus flowers, with no cloud in the air and no water on the ground.
- **Passing over the ground condenses water only by lifting the cloud,** at one unit for each meter, and leaves the cloud clear of that ground.

These are only tested.

- Which of its fates a drop meets: that roots do drink and how far they reach, that dry ground takes one unit, and that the sea and the edges take the rest.
- The cloud's path on the wind, that it's given the height of the right ground, and that the forecast matches the flight.
- That each level can be won and has no hollow that would trap water, and that a spread of shots all come to an end.
- That the colored catchments agree with where water runs, at a sample of places.
- All that the page shows and does: its figures, its drawing at chosen pixels, the controls and the saved stars.

## The code

Everything is in site/src.

| Where | What |
|-|-|
| rules/ | The terrain, the cloud, the runoff and the game, with their claims |
| land/, levels.stet | The six landscapes, and how each is raised and eroded |
| picture/ | Drawing on the canvas |
| session.stet, progress.stet | The state of play, and the saved stars |
| app.stet, views/ | The page |

The page uses Stet's look, icons, tabs, dialog and shortcuts. It leaves out extra/data_table, since the water ledger is the legend of a bar, with five fixed figures and nothing to sort. It leaves out toasts, since a cloud's result has to stay in view while the next is aimed, and tooltips, since the controls have visible labels.
