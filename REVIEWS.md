# Reviews

## 2027-01-08, at e4c6451

The built site was played in headless Chromium, by mouse, emulated touch and keys, in windows from 320 to 1920 px wide. One bug was found.

### Bug: a press meant for "See it all" can erase the won game

- **Input.** Win Friday 253 and reload, so that the bar offers "See it all". On a touch screen at 1024 by 768, double tap the lower half of that button, with the taps 250 ms apart.
- **Right answer.** She stands back and sees her won Friday, as after one tap. README.md has the game cleared only by "Start over" or by opening another fair, and she chose neither.
- **What it did.** The second tap pressed "On to Saturday". The save became a Saturday with no moves, so the win, its stars, the diagram and the tape were gone, with no warning and no undo.
- **How often.** At that size, every time with the taps 250 to 450 ms apart, and never at 200 ms or less. At 390 by 844, on the button's middle, every time at 450 ms, two times in three at 400 ms, and never at 350 ms or less. A mouse's double click didn't do it.
- **One click can do it too.** At 1280 by 800, make the winning move, and point at the lower half of "See it all". About 1.6 s after the win, "On to Saturday" takes that spot by itself. A click at 1.3 s kept the game, and one at 1.8 s erased it.

### For the owner to decide

1. **Plugs can be tried for free, once they're out.** The tallies' claim charges only for pulling a plug while she holds another cord. On a new Friday 253, holding nothing, pull all 15 plugs. Press "Help Mabel", and click each green plug. The carousel's goes back in, and the popcorn machine's traces her cord, with 0 wrong plugs and 0 hints. So she can keep three stars without following the cord, which a hint for trying cords was meant to stop. Should trying a pulled plug cost something?
2. **A slow double tap in the notebook's diagram can cost a wrong plug.** At 390 by 844, during Friday 253's call, pull the bouncy castle's plug, and double tap it to put it back. With the taps 250 ms apart it goes back. At 450 ms it comes out again, and counts as a second wrong plug. The browser calls those two single taps, but the street waits half a second. Should the diagram too?
3. **On a small phone, "Start over" opens under her finger.** At 375 by 667, tap the middle of "Friday on street 253", and tap there again 0.6 s later. The second tap presses "Start over", and the game is gone. A quicker double tap is ignored. The two buttons overlap at 360 by 640 and 390 by 664 too. Should "Start over" move, or ask first?
4. **A save that can't be read opens as a new Friday 253, without a word.** This was seen only with a save that was cut short by hand.

### Tried, and found sound

- **The proved rules, on the page.** 60 random games of Friday 253, of 250 moves each, were compared with a separate model at 600 positions. The taped cords, the pulled plugs, the number of lit stalls, the tallies and whether the call was open all agreed.
- **All 2,997 fairs, as native code.** Each has a call, and every cord has tape. No sampled click on the held cord picks up another whose start is close by. Tape on the ground between poles is common, and didn't seem to hang in the one picture that was looked at.
- **Doing things twice.** Double clicks and taps on the bar's other buttons, the fair's dialog and the whole diagram, and a doubled or held Enter. They cost nothing more, except on "Tug for a hint", where each press is a hint.
- **Replacing the game.** Another tab changed the evening and the street, including while the whole diagram was open.
- **Odd input.** 14 odd street numbers, saved moves that name no cord, and a save of 20,000 moves. Full storage warns, and saves everything once there's room.

Not tried: a real phone, Safari, Firefox, or the sounds.

## 2027-01-08, second review, at 52b1942

This looked where the first review didn't, again in headless Chromium. One more bug was found. No code has changed, so the first review's bug and questions still stand.

### Bug: in the whole diagram, a tap on the right strip pulls another plug

- **Input.** The ticket's case 6, on a touch screen: on Sunday 253 at 390 by 844, reach the third call, trace what it needs, and press "Show the diagram". The answer is strip E. Tap the middle of the letter E.
- **Right answer.** No move and no cost, since README.md says of the whole diagram that "Only its plugs can be pressed". A mouse's click on that spot does nothing, and a tap on the same letter in the notebook only goes to the strip.
- **What it did.** It pulled strip B's plug, closed the diagram, and counted a wrong plug. Hattie said, "Wrong plug! It doesn't feed the cotton candy spinner or the lemon squeezer." That reads as a verdict on strip E, which feeds both. The otherwise clean game then ended with two stars.
- **How often.** The right strip's letter was tapped once in each of the 60 calls of streets 251 to 260. That pulled a wrong plug in 29, pulled the right one in 15, and did nothing in 16. Those taps had a radius of 1 px. With a radius of 15 px, a tap on the middle of the cotton candy's symbol cost a wrong plug too.

### For the owner to decide

1. **A press on a moving street counts where it's lifted.** A finger that's put down to stop a flick doesn't stop it. The street slid about 45 to 85 px under a touch of 120 ms, which then counted as a tap. On Sunday 253 at 390 by 844, two runs of 40 such touches cost 5 hints and 2, and several swapped the cord in her hand. The glide after marking a place does the same. On Friday 253 at 1280 by 800, mark the popcorn machine's cord ten cells from its end, and 0.3 s later press the middle of its plug for 0.1 s. That pulls the Ferris wheel's, as a wrong plug. At 0.4 s it traces the cord. Should a press stop the street, and should that press be free?
2. **In the diagram, a cord's whole length pulls its plug.** In case 6's diagram, a click on the cotton candy's cord, at the end away from its plug, costs a wrong plug. The caption and README.md speak only of plugs. Should pointing along a cord cost a star?
3. **With large text, the bar can squeeze out the street.** Take Sunday 253's third call, with the cotton candy's cord in hand and strip F's plug out. At 390 by 664 the street is 269 px high with the browser's usual 16 px font, 126 px with 20, and 7 px with 24. At 375 by 553 it's gone with 20. Should the street keep a least height?
4. **In a dark high-contrast theme, the diagram's names can hardly be read.** With forced colors they're dark blue on black, apart from the call's two. Should such themes be supported?

### Tried, and found sound

- **All 2,997 fairs, in the JavaScript that's shipped.** Each was opened with a saved clean run, and was won with no hint or wrong plug. Its cords, colors and tape matched native code's, and just the traced cords were taped. The slowest took 0.6 s to open.
- **A whole game by keyboard.** Friday 253 was won with three stars. A second Enter after "See it all" doesn't erase the game.
- **"Show the diagram"** was offered exactly when the diagram was cut off, at 168 positions of scrolling and resizing. It stays open when the phone is turned, a tap outside it makes no move, and taps on seven of its plugs reached them in three windows, down to 568 by 320.
- **Gestures over a wrong plug.** A two-finger tap, a canceled touch, and a drag away and back cost nothing.
- **Saving.** With storage blocked, the game plays on and warns. After Back, a cached page shows the game that another tab saved meanwhile.
- **Sound and dark mode.** Moves start their notes, muting outlasts a reload, and the whole diagram is readable in dark mode.

Not tried: a real phone, Safari, Firefox, a screen reader, or listening to the sounds. All touches were emulated.
