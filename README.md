# Follow That Extension Cord

A whole street fair runs from one socket, and nobody remembers where it is. Follow tangled cords under tables, up poles and through knots, to find the plug that feeds each dead stall, and then the socket. Each cord that you trace joins a tidy diagram in your notebook.

It's a page of HTML and SVG, written in Stet. Stet's pages are experimental, and this one has only been tried in Chromium.

    stet run --watch       # serves it at http://127.0.0.1:8080, and needs Node 22.15 or later
    stet prove             # proves the claims
    stet test --scripts    # runs the tests, some of which need Chromium
    stet release --scripts # writes the site to site/dist

## How to play

- Click a stall to pick up its cord, and drag the street to follow it. Pinch or Ctrl-scroll to zoom.
- Click the plug at the far end. The right one is pressed home. A wrong one comes out, and you'll hear about it.
- A plug's reach is wider than it looks, since fingers need that. It takes in part of a strip's lamp and, rarely, the edge of a passing cord that you don't hold, so a click there can count as a wrong plug.
- Click the cord to mark your place, which is free. A tug shows the next stretch, and counts as a hint.
- Each click on another cord of your color counts as a hint too, even under a cover, unless you've traced that cord or you click right by its start, where cords are picked up. Other colors are free. Where two cords of your color cross, a click on the crossing is taken for yours.
- If the strip that you reach is dead too, follow its own cord. A loose plug looks like any other, and only tracing its cord mends it.
- With a keyboard, the arrows move a crosshair (faster with Shift), Enter touches what's under it, and + and - zoom.
- A double click, tap or Enter on the street counts once. To press the same spot again, wait half a second.
- While the street glides by itself, a press counts for what was under it when it went down. A press while it's still sliding after a flick stops it, and makes no move. You can drag on from there.
- Trying a plug that's already out is free.

Help everyone who asks, find the socket, and answer the repair calls. You win only once every job is ticked and no plug is out, and the page says so if that's all that's left. Once you've won you can stand back to see the whole fair, and pull what you like. It stays in view as the window changes size, unless you've zoomed in.

A clean run gets three stars, and up to six hints gets two, where a wrong plug counts as three hints.

There are 999 streets, each with a Friday, a Saturday and a Sunday. Later evenings have more stalls and fewer colors of cord. Each color also has its own marking. A won Friday or Saturday leads to the next evening, and a won Sunday leads to the next street's Sunday. Going on is offered in any won game, and takes two presses, since it asks first.

The browser saves the one game that you're playing. Opening the same fair keeps it. "Start over" clears it, and so does opening another fair or going on. The dialog says which will happen, and there's no undo. Both dialogs open clear of the button that opened them, so another press on that spot only closes them. A save that can't be read opens a new game.

### In a diagram

- A tap does what a mouse's click at its middle does, however broad the finger.
- A cord counts as part of its plug, since fingers need that.
- Two taps that are too slow for the browser's double tap are two presses.

### Small windows and large text

The street stays at least 120 px high, with fonts up to 24 px, in any window from 320 by 480, either way up. The bar below it scrolls if its words and buttons need more room. Over a low street the thumbnail shrinks, and the finale's banner covers less than half, and scrolls too. Forced high-contrast colors aren't supported.

### Tape

Each cord is taped down at the move that traces it, so the taped cords are exactly the traced ones, in earlier saves too. Tape stays when you pull the plug. It changes no light, tally or saved game, and a click on it does what a click on that spot would do without it.

- **A piece** is a silver rectangle, about a cell long and half a cell wide, that lies across the cord.
- **Where.** There's about one to every five cells that lie in the open, from end to end, and every cord gets at least one. There's none on a cover, up a pole or overhead. The ground between two poles gets a piece only where the cord has no better place nearby. The places depend only on the fair, so they never shift.
- **One cord each.** A piece touches no other cord, which would then look traced. A stretch that's too crowded for that goes without.

### Repair calls

Two machines are sparking, and Hattie wants the one plug that cuts off both, and puts out as few other stalls as it can. That's the plug of their *meeting strip*, the first strip that their paths to the socket share.

- **Which.** Friday has one call, Saturday two and Sunday three, or fewer if no pair is left. Each is the pair of stalls with the most cords on its two paths, counting shared cords once, among those with no errand and no earlier call. A pair is left out if its meeting strip is plugged into the socket, or is an earlier call's. Ties go by the stalls' signs in alphabetical order, each pair's earlier sign first.
- **When.** Calls come one at a time, after the errands and the socket. Each opens at the first move after which every earlier job is done and no plug is out, and has no names until then. The page says so if only a pulled plug holds it up.
- **Doing one.** It's done at the first move after which both cords are traced all the way to the socket, and the right plug is the only one out. Cords traced earlier count. Pull in the street or in the diagram, and plug back in yourself. In the diagram, the rest of a double click or a held key pulls nothing while a call is open.
- **Wrong plugs.** While a call is open, each pull of any other plug is one wrong plug, traced or not, whatever you hold. The right plug is scored as at any other time, so it's a wrong plug only if it's untraced and you hold another cord.
- **What you see.** Both machines spark while they have power, are marked in the diagram, and are named under the street. The next-job button and the call's line in the notebook pick up the next cord that it needs. Nothing points out the right plug.
- **"Show the diagram"** is offered while a call has no cord left to trace, and any of the notebook's diagram is out of view. It shows the whole diagram with the call's names, shrunk if the window is too small, until you pull a plug, close it or finish the call. Opening and closing it are no moves. Only its plugs can be pressed, and putting one back leaves it open.
- **Earlier games.** A game that was saved before there were calls goes on without them, even if it has no moves yet. Starting over, or opening another fair, has them.

## The rules that it keeps

These three must always hold. They're about the page, so they're only tested:

- Your game is cleared only when you've chosen to clear it.
- A press costs you a hint or a wrong plug only for what was under it when you made it.
- You can always see some of the street, unless you've opened something over it.

These four come from the spec:

| Rule | Proved | Only tested |
|-|-|-|
| Every appliance has exactly one path to the socket. | In any wiring there's such a path, and no other, even if cords may be followed backward. | That the page draws each cord and plug where the fair has it. |
| Pulling a plug darkens exactly what lies beyond it. | After a pull, something has power exactly if it had before and its path doesn't use that plug. | That the street, the diagram and the stallholders' words agree with that. |
| Crossings are wide enough to read. | Cords lie on a grid. Where two meet, or one meets itself, they cross at a right angle, and each runs straight on for a cell both ways. They never run together, or cross at a plug. | The smoothed curves that are drawn cross at 60° or more, and cords in neighboring cells don't touch. |
| Two cords of the same color never vanish under the same object. | No two cords of one color enter the plot of the same table, rug or other cover, and no cord enters one twice. | That each cover is drawn within its plot, and no other cord's curve strays under it. |

These are proved for every fair and every position in a game:

- **Lights.** Something is lit exactly if every plug on its path is in, and none of them is loose. Only tracing its cord mends a loose plug.
- **Moves.** A plug moves only when you touch it or push them all back. Putting a pulled plug back restores the lights, though a wrong plug stays counted. A cord is traced only by touching its plug while holding it, and then stays traced. Picking up, marking and tugging change no plug and no light, but where they leave your place on the cord is only tested. No move makes the rules hang or crash, short of 2^63 hints or wrong plugs.
- **Jobs.** An errand is done exactly when the cords from its stall to its loose plug are traced, even if a plug that you pulled keeps the stall dark. The socket is found by tracing a cord into it. No move undoes an errand.
- **Calls** open in order, and are done, just when "Repair calls" says. At the move that does one, both machines are dark, both are traced to the socket, and only the right plug is out. No move undoes one. The cord that's offered for a call is one that it needs, and that you can pick up. Which stalls are chosen for the calls is only tested.
- **The win** comes at the first move after which every job is done and no plug is out, and everything is lit at that moment. No later move takes away the win or a star.
- **You can always win,** from any position, with no further hint or wrong plug. Trace the cords that the next job offers, push the plugs back, and pull each call's right plug. A game starts with no hints or wrong plugs, so every fair has a clean run.
- **Tallies.** Until you win, each of these is counted once, and nothing else is:
  - A hint, for a tug short of the plug, or for trying another untraced cord of your color.
  - A wrong plug, for pulling an untraced plug while you hold another cord, or for pulling any but the right one during a call.

  So marking your place is free. So are pulling plugs while you hold nothing and no call is open, and trying a plug that's already out, which means that a clean run needn't have followed every cord.
- **Stars.** You start with three. Trying another untraced cord of your color loses the third, and so does a wrong plug during a call. The rest of the scale is only tested, including that a clean run ends with three.
- **News.** After you touch a plug or push them all back, the game's list of the stalls that lit up or went dark is exact.
- **The diagram** has one symbol for each stall with an errand or in the open call, for the cord that you hold, and for each end of a traced cord, and no others. Whatever a traced cord is plugged into is to its left. That the lines meet their strips, and that nothing overlaps, are only tested.
- **Tape** is never given to a part of a cord that's under a cover, up a pole or overhead. The rest is only tested: that every cord gets some, how much, just where each piece lies, and that only traced cords show theirs.
- **A click** in a grid cell that your cord runs through is never taken for another cord's plug, or for a try of another cord of its color. The rest is only tested: finding a click's cell, a click where your cord is drawn outside its cells, and that a click reaches the cord, plug or stall that it's on.

The proofs stop at the grid, the game's rules and the diagram's layout. None says what's drawn or said, that a button makes the right move, or that a game is saved and reopened as it was.

### Checked as a fair is made

The planner isn't proved. It proposes cords, and the table's last two rules are checked on every one as it's laid. Each fair is then checked to have cords that run between the things that the wiring joins, and errands that come from appliances beyond their loose plugs. Each call is checked to have exactly one right plug, which cuts off both machines, while any other that does so feeds more stalls. The proofs are about fairs that pass.

### Only tested

| What | Where it's tried |
|-|-|
| The planner finishes, passes those checks, and makes the same puzzle and calls that saved games were played in. | All 2,997 fairs, by test/same_fairs.stet |
| Nothing is plugged into a stall. Each plug is in an outlet, clear of covers and other cords, and a click on it reaches it. A click on either edge of the cord that you hold costs nothing. An answer says when it has cost a hint. Covers stand apart. The curves keep to the table, and the piece on top at a crossing spans the other cord. The diagram stays tidy through random games. The calls are the pairs that a slow model chooses. | Five streets by `stet test`, and all 999 by slow/every_fair.sh |
| Every cord has tape from end to end, about one piece to five open cells. A piece lies square across its cord, and touches no other cord, piece, cover, pole or plug. | Five streets by `stet test`, and all 999 by slow/every_fair.sh |
| Just the traced cords are drawn with tape, each piece where it belongs. It stays put through pulls and reloads, shows in an earlier save, and changes no save or tally. A click on it goes to its cord. | Friday 253 and Sunday 871 |
| "Show the diagram" is offered only when it's needed, shows all of it with the call's names, makes no move, and closes when it should. | Street 253, and Sunday 871 in six windows from 320 px wide |
| The page draws every cord, plug and piece on top where it belongs, in its color. | Three fairs |
| The street shows what each plug darkens, and the diagram is drawn as it's laid out. | One Sunday each |
| A call's names, sparks, marks, help and answers, and the notice that a plug holds it up. Sparks stay inside their stalls, below the cords, and stand still with reduced motion. | Street 253 and Sunday 262. The names in five windows, from 320 px wide |
| A game from before there were calls goes on without them. | Saves of the first fair |
| Each kind of saved move means what it did. | One saved game |
| No click passes through the thumbnail or the finale's banner. A double press on the street makes one move. Zoom keys leave the crosshair still. Only a patch shows until you've won, and the whole street then stays in view as the window changes. | The first fair |
| With your own fair chosen, only "Start over" clears the game. | Five ways out of the dialog, in two fairs |
| No number of taps on one spot clears the game, whether on the bar or on the button that opens the dialog. Going on takes two presses. | Street 253. The bar on each evening, in one window each, and the dialog in 15 windows |
| A press on a gliding street makes the move that was under it. One after a flick stops the street, and makes none. | Four causes of a glide on Friday 253, and 40 flicks on Sunday 253 |
| In both diagrams, a tap does what a click does. | 44 points on Sunday 253, with fingers of radius 1 and 15 px, by test/fingers.mjs |
| The street is 120 px high and at least half uncovered, and all of the bar is within reach. | Sunday 253 with fonts of 16 and 24 px, in five scenes and six windows, and its third call in three more, by test/large_text.mjs |
| The street, the buttons and the notebook fit across any window from 320 px wide. | Eleven widths, either way up, on one Sunday |
| The order of the layers, the camera, gestures, keys and saving. | Examples, mostly on the first fair |

The first three rows run as native code, and only the page tests and the two .mjs scripts run the JavaScript that's shipped. Those read paths, classes and boxes, so none looks at the painted pixels, or listens to the sounds. All their touches are emulated.

A saved game is a list of moves, which are judged by today's rules whenever it's opened. If you mean to change what the planner makes, save under a new key, record the new fingerprints in test/same_fairs.stet, and run slow/every_fair.sh.

## The code

All of it is in site/src.

| Folder | What it has |
|-|-|
| rules | The wiring, the power, the tangle and the game, with most of the claims. Those about several moves are in promises.stet |
| planner | Makes a fair from its number: places things, routes cords, gathers a crowd and chooses the errands and calls |
| shapes | Geometry: curves, the camera, the diagram's layout, where tape goes, and what a click is aimed at |
| story | What people say |
| state | The saved game, the viewport, double presses, taps that the browser has moved, and the sound |
| art | The drawings |
| views | The parts of the page |

It uses Stet's look, icons, dialog, extra/panes and extra/gestures. These parts might have fitted, and were left:

- **extra/zoomable** can always zoom out to the whole picture, and the player is meant to see only a patch.
- **extra/gestures' Taps** hears only the street's pointer, so it misses a double Enter, and a double click that begins in the dialog.
- **widgets/dialog's confirm** opens in the middle of the window, which may be under a finger.
- **extra/tree_view** draws rows that fold. The diagram is a drawing, with colored cords, plugs and loose ends.
- **widgets/toasts** would cover the street, and each move already gets an answer from someone at the fair.
- **widgets/shortcuts** is for commands across a page. The few keys here only steer the street.
- **widgets/tooltips** isn't needed, since every button outside the diagram has words, apart from the sound's.
