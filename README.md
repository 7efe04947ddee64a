# Follow That Extension Cord

This is a puzzle about following a line by eye. A whole street fair runs from one socket, and nobody remembers where it is. You follow tangled cords under tables, up poles and through knots, seeing only a patch of the street at a time, to find the plug that feeds each dead stall. Each cord that you trace joins a tidy diagram in your notebook.

It's a page of HTML and SVG, written in Stet. Stet's pages are experimental, and this one has only been tried in Chromium.

## Run it and play it

You need Stet, and Node 22.15 or later. Run this in the project's folder, and open http://127.0.0.1:8080.

    stet run --watch

A first visit opens Friday on street 253. Here is its first errand.

1. Press "Help Mabel". Her popcorn machine is dead, and you're now holding its green cord.
2. Drag the street to follow that cord, until it ends at the green plug in the power strip marked B.
3. Click that plug. Mabel says, "That plug had worked loose. Listen to it pop! The first bag is yours." Her stall lights up, and the notebook ticks her job.

If you lose the cord, press "Tug for a hint" until it becomes "Try this plug", and press that. To win, help everyone who asks, find the socket, and answer the repair calls. The bar below the street offers each job in turn.

## What's proved, and what's only tested

`stet prove` proves these things for every fair and every position in a game:

- Each stall has one path to the socket, and the lights follow the plugs.
- On the grid that they're laid out on, the cords can be told apart.
- Jobs, hints and wrong plugs are counted as the rules say, and you can always win.
- The diagram's layout has the right symbols, and tape is given only to cords in the open.

In the rules below, **(proved)** covers what comes before it in the same item. All the rest is only tested. In particular, no proof says what's drawn or said, what a press counts for, that a button makes the right move, or that a game is saved and reopened as it was.

The planner that makes the fairs isn't proved either. Instead, its work is checked every time, and the proofs are about fairs that pass. Each cord is checked against the rules for the grid, and has to run between the things that the wiring joins. Each errand has to come from a stall beyond its loose plug, and each call has to have exactly one right plug. A test makes all 2,997 fairs, to see that they pass and haven't changed.

Most other tests try a few fairs and windows. Only those of the page run the JavaScript that's shipped. They read its paths, classes and boxes, so none looks at the painted pixels or listens to the sounds, and all their touches are emulated.

## The rules

### What must always hold

- Your game is cleared only when you've chosen to clear it.
- A press costs you a hint or a wrong plug only for what was under it when you made it.
- You can always see some of the street, unless you've opened something over it.

### The fair

- There are 999 streets, each with a Friday, a Saturday and a Sunday. Later evenings have more stalls and fewer colors of cord. Each color also has its own marking.
- Every stall has exactly one path to the socket, even if cords may be followed backward **(proved)**. Nothing is plugged into a stall.
- Cords lie on a grid. Where two meet, or one meets itself, they cross at a right angle, and each runs straight on for a cell both ways. They never run together, or cross at a plug **(proved)**.
- The smoothed curves that are drawn cross at 60° or more, with one on top, and cords don't touch anywhere else.
- A *cover* is a table, a rug or anything else that a cord can vanish under. No two cords of one color enter the same cover's plot, and no cord enters one twice **(proved)**.
- Covers stand apart, each is drawn within its plot, and no other cord's curve strays under it. Each plug is in an outlet, clear of covers and other cords.

### Cords, plugs and lights

- Click a stall to pick up its cord. Click the cord to mark your place, or tug it to be shown the next stretch.
- Picking up, marking and tugging change no plug and no light **(proved)**.
- Touching the plug of the cord that you hold traces that cord, and nothing else does. It then stays traced **(proved)**. If the strip that you reach is dead too, follow its own cord.
- Touching any other plug pulls it, or puts it back. A plug moves only then, or when you push them all back **(proved)**.
- Something is lit exactly if every plug on its path is in, and none of them is loose. Only tracing its cord mends a loose plug **(proved)**. It looks like any other.
- So pulling a plug darkens exactly what lies beyond it, and putting it back restores the lights. The game's list of the stalls that lit up or went dark is exact **(proved)**.

### Jobs and the win

- An errand is done exactly when the cords from its stall to its loose plug are traced, even if a plug that you pulled keeps the stall dark. The socket is found by tracing a cord into it **(proved)**.
- You win at the first move after which every job is done and no plug is out, and everything is lit at that moment. No move undoes an errand, a call or the win **(proved)**.
- The page says so if only a pulled plug holds up the win, or the next call.
- You can win from any position with no further hint or wrong plug, so every fair has a clean run. No move makes the rules hang or crash, short of 2^63 hints or wrong plugs **(proved)**.

### Repair calls

Two machines are sparking, and Hattie wants the one plug that cuts off both, and puts out as few other stalls as it can. That's the plug of their *meeting strip*, the first strip that their paths to the socket share.

- Friday has one call, Saturday two and Sunday three, or fewer if no pair is left. Each is the pair of stalls with the most cords on its two paths, counting shared cords once, among those with no errand and no earlier call. A pair is left out if its meeting strip is plugged into the socket, or is an earlier call's. Ties go by the stalls' signs in alphabetical order, each pair's earlier sign first.
- Calls come one at a time, after the errands and the socket. Each opens at the first move after which every earlier job is done and no plug is out **(proved)**. It has no names until then.
- A call is done at the first move after which both cords are traced all the way to the socket, and the right plug is the only one out. Cords traced earlier count, and both machines are then dark **(proved)**. Pull in the street or in the diagram, and plug back in yourself.
- Both machines spark while they have power, are marked in the diagram, and are named under the street. The sparks stay inside their stalls and below the cords, and stand still with reduced motion. Nothing points out the right plug.
- The cord that's offered for a call is one that it needs, and that you can pick up **(proved)**. The next-job button and the call's line in the notebook both pick it up.

### Hints, wrong plugs and stars

Until you win, each of these is counted once and stays counted, and nothing else is **(proved)**:

- It's a hint to tug short of the plug, or to try another untraced cord of your color.
- It's a wrong plug to pull an untraced plug while you hold another cord, or to pull any but the right one during a call.

So marking your place is free. So is pulling plugs while you hold nothing and no call is open, and so is trying a plug that's already out, which means that a clean run needn't have followed every cord. An answer says when a try has cost a hint.

A clean run gets three stars, up to six hints gets two, and more gets one, where a wrong plug counts as three hints. Only this much of that scale is proved: you start with three, a try of another untraced cord of your color or a wrong plug during a call loses the third, and none is lost after the win.

### What a press counts for

On the street:

- Drag to look around, and pinch or Ctrl-scroll to zoom. With a keyboard, the arrows move a crosshair (faster with Shift), Enter touches what's under it, and + and - zoom without moving it. Of a mouse's buttons, only the main one counts.
- A press counts for what was under it as it went down, even while the street glides. But one that comes while it's still sliding after a flick stops it, and makes no move. You can drag on from there.
- A double click, tap or Enter counts once, even if its first half closed a dialog. To press the same spot again, wait half a second, or move the view yourself.
- A plug's reach is wider than it looks, since fingers need that. It takes in part of a strip's lamp and, rarely, the edge of a passing cord that you don't hold, so a click there can count as a wrong plug.
- A click on another cord is a try of it, even under a cover, unless it's right by the cord's start, where cords are picked up.
- A click in a grid cell that your cord runs through is never taken for another cord's plug, or for a try of another cord of its color **(proved)**. So a click where two such cords cross is taken for yours. Finding a click's cell is only tested, and so is a click where your cord is drawn outside its cells, which costs nothing either.
- No click passes through the thumbnail or the finale's banner.

In a diagram:

- A tap does what a mouse's click at its middle does, however broad the finger. A cord counts as part of its plug, since fingers need that.
- The rest of a double click or a held key pulls nothing while a call is open. Two taps that are too slow for the browser's double tap are two presses.

### The diagram

- It has one symbol for each stall with an errand or in the open call, for the cord that you hold, and for each end of a traced cord, and no others. Whatever a traced cord is plugged into is to its left **(proved)**.
- Its lines meet their strips, and nothing overlaps.
- "Show the diagram" is offered while a call has no cord left to trace, and any of the notebook's diagram is out of view. It shows the whole diagram with the call's names, shrunk if the window is too small, until you pull a plug, close it or finish the call. Opening and closing it are no moves. Only its plugs can be pressed, and putting one back leaves it open.

### Tape

- The taped cords are exactly the traced ones, whether their plugs are in or out. Tape is only a picture, so a click on it does what a click on that spot would do without it.
- A piece is a silver rectangle, about a cell long and half a cell wide, that lies across the cord. There's about one to every five cells that lie in the open, from end to end, and every cord gets at least one. The places depend only on the fair, so they never shift.
- None is given to a part of a cord that's under a cover, up a pole or overhead **(proved)**. The ground between two poles gets a piece only where the cord has no better place nearby.
- A piece touches no other cord, which would then look traced, and no other piece, cover, pole or plug. A stretch that's too crowded for that goes without.

### The view

- You see only a patch until you've won. Then you can stand back to see the whole fair, and pull what you like. It stays in view as the window changes size, unless you've zoomed in.
- The street, the buttons and the notebook fit across any window from 320 px wide.
- The street stays at least 120 px high, with fonts up to 24 px, in any window from 320 by 480, either way up. The bar below it scrolls if its words and buttons need more room. Over a low street the thumbnail shrinks, and the finale's banner covers less than half, and scrolls too.
- Forced high-contrast colors aren't supported.

### Saving and going on

- The browser saves the one game that you're playing, as a list of moves, which are judged by today's rules whenever it's opened. A save that can't be read opens a new game.
- A won Friday or Saturday leads to the next evening, and a won Sunday leads to the next street's Sunday, with street 1 after 999. Going on is offered in any won game, and takes two presses, since it asks first.
- Opening the same fair keeps your game. "Start over" clears it, and so does opening another fair or going on. The dialog says which will happen, and there's no undo. Both dialogs open clear of the button that opened them, so another press on that spot only closes them.
- A game that was saved before there were calls goes on without them, even if it has no moves yet. Any new game has them.

## Working on it

    stet prove             # proves the claims
    stet test --scripts    # runs the tests, many of which need Chromium
    stet release --scripts # writes the site to site/dist

**A test may stall.** With motion on, headless Chromium on a busy machine now and then stalls, idle, just after reloading a game with a cord in hand. The fault is older than the present handling of presses and glides, and its cause isn't known.

If you mean to change what the planner makes, save under a new key, record the new fingerprints in test/same_fairs.stet, and run slow/every_fair.sh.

Spec functions, slow models, the checks on a new fair and the tests' own measurements may look like copies of the code that they check. Keep them apart from it, since one slip would otherwise change both.

### The code

It's all in site/src, and the page begins in app.stet.

| Folder | What it has |
|-|-|
| rules | The wiring, the power, the tangle and the game, with most of the claims. Those about several moves are in promises.stet |
| planner | Makes a fair from its number: places things, routes cords, gathers a crowd and chooses the errands and calls |
| shapes | Geometry: curves, the camera, the diagram's layout, where tape goes, and what a point of the street is aimed at |
| story | What people say |
| state | The saved game, the player's moves, the viewport, the window's size and the sound. presses.stet says what a press counts for |
| art | The drawings |
| views | The parts of the page. bar_buttons.stet says which buttons the bar shows, and fair_chooser.stet is "Choose a fair" |

### The tests

| Where | What they try |
|-|-|
| x.tests, beside x.stet | That module. Those of app.stet and the views open the page, and read back what it shows |
| The other .tests files in site/src | One theme each, across the page: calling, clearing, fitting, gliding, pressing, saving and taping |
| site/src/helpers | These are shared by the page tests. games.tests has moves to start from, and guest.tests opens a game and plays it. It's today's game, unless a test says `era: :before_calls` or gives a save's exact text |
| test/same_fairs.stet | That every fair is still the one that saved games were played in |
| test/*.mjs | What a page test can't set: a finger's breadth, large text, the mouse's middle button and Ctrl-scroll. They drive Chromium themselves, through test/support |
| slow/every_fair.sh | All 999 streets, for the tests whose titles begin "in every fair", which otherwise try five. It takes several minutes, so you have to run it yourself |

### Stet's parts

The page uses Stet's look, icons, dialog, extra/panes and extra/gestures. These parts might have fitted, and were left:

- **extra/zoomable** can always zoom out to the whole picture, and the player is meant to see only a patch.
- **extra/gestures' Taps** hears only the street's pointer, so it misses a double Enter, and a double click that begins in the dialog.
- **widgets/dialog's confirm** opens in the middle of the window, which may be under a finger.
- **extra/tree_view** draws rows that fold. The diagram is a drawing, with colored cords, plugs and loose ends.
- **widgets/toasts** would cover the street, and each move already gets an answer from someone at the fair.
- **widgets/shortcuts** is for commands across a page. The few keys here only steer the street.
- **widgets/tooltips** isn't needed, since every button outside the diagram has words, apart from the sound's.
