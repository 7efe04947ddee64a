# Follow That Extension Cord

A whole street fair runs from one socket, and nobody remembers where it is. Follow tangled cords under tables, up poles and through knots, to find the plug that feeds each dead stall, and then the socket. Each cord that you trace joins a tidy diagram in your notebook.

It's a page of HTML and SVG, written in Stet. Stet's pages are experimental, and this one has only been tried in Chromium.

    stet run --watch    # serves it at http://127.0.0.1:8080, and needs Node 22.15 or later
    stet prove          # proves the claims
    stet test           # runs the tests, some of which need Chromium
    stet release        # writes the site to site/dist

## How to play

- Click a stall to pick up its cord, and drag the street to follow it. Pinch or Ctrl-scroll to zoom.
- Click the plug at the far end. The right one is pressed home. A wrong one comes out, and you'll hear about it.
- Click the cord to mark your place, which is free. A tug shows the next stretch, and counts as a hint.
- If the strip that you reach is dead too, follow its own cord. A loose plug looks like any other, and only tracing its cord mends it.
- With a keyboard, the arrows move a crosshair (faster with Shift), Enter touches what's under it, and + and - zoom.

Help everyone who asks and find the socket, and you can stand back to see the whole fair. A clean run gets three stars, and up to six hints gets two, where a wrong plug counts as three hints.

There are 999 streets, each with a Friday, a Saturday and a Sunday. Later evenings have more stalls and fewer colors of cord. Each color also has its own marking. The browser saves the game that you're playing.

## The rules that it keeps

| Rule | Proved | Only tested |
|-|-|-|
| Every appliance has exactly one path to the socket. | In any wiring there's such a path, and no other, even if cords may be followed backward. | That the page draws each cord and plug where the fair has it. |
| Pulling a plug darkens exactly what lies beyond it. | After a pull, something has power exactly if it had before and its path doesn't use that plug. | That the street, the diagram and the stallholders' words agree with that. |
| Crossings are wide enough to read. | Cords lie on a grid. Where two meet, or one meets itself, they cross at a right angle, and each runs straight on for a cell both ways. They never run together, or cross at a plug. | The smoothed curves that are drawn cross at 60° or more, and cords in neighboring cells don't touch. |
| Two cords of the same color never vanish under the same object. | No two cords of one color enter the plot of the same table, rug or other cover, and no cord enters one twice. | That each cover is drawn within its plot, and no other cord's curve strays under it. |

It's also proved that a cord is traced only by touching its plug while holding it, and then stays traced.

The planner that makes a fair isn't proved. It proposes cords, and the last two rules are checked on every one as it's laid. That each cord runs between the things that the wiring joins is checked on every fair as it's made. That the planner finishes is only tested. `stet test` tries it, and measures the curves, on five streets, and `slow/every_fair.sh` does the same on all 2,997 fairs.

The errands, the score, the diagram's layout, the camera, clicks, keys and saving are only tested. No test listens to the sounds.

## The code

All of it is in site/src.

| Folder | What it has |
|-|-|
| rules | The wiring, the power, the tangle and the game, with all of the claims |
| planner | Makes a fair from its number: places things, routes cords and gathers a crowd |
| shapes | Geometry: curves, the camera, the diagram's layout, and what a click is aimed at |
| story | What people say |
| state | The saved game, the viewport and the sound |
| art | The drawings |
| views | The parts of the page |

It uses Stet's look, icons, dialog, extra/panes and extra/gestures. These parts might have fitted, and were left:

- **extra/zoomable** can always zoom out to the whole picture, and the player is meant to see only a patch.
- **extra/tree_view** draws rows that fold. The diagram is a drawing, with colored cords, plugs and loose ends.
- **widgets/toasts** would cover the street, and each move already gets an answer from someone at the fair.
- **widgets/shortcuts** is for commands across a page. The few keys here only steer the street.
- **widgets/tooltips** isn't needed, since every button outside the diagram has words, apart from the sound's.
