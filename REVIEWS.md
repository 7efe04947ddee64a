# Reviews

## 2027-01-08, at e4c6451

The built site was played in headless Chromium, by mouse, emulated touch and keys, in windows from 320 to 1920 px wide. One bug was found.

### Bug: a press meant for "See it all" can erase the won game

- **Input.** Win Friday 253 and reload, so that the bar offers "See it all". On a touch screen at 1024 by 768, double tap the lower half of that button, with the taps 250 ms apart.
- **Right answer.** She stands back and sees her won Friday, as after one tap. README.md has the game cleared only by "Start over" or by opening another fair, and she chose neither.
- **What it did.** The second tap pressed "On to Saturday". The save became a Saturday with no moves, so the win, its stars, the diagram and the tape were gone, with no warning and no undo.
- **How often.** At that size, every time with the taps 250 to 450 ms apart, and never at 200 ms or less. At 390 by 844, on the button's middle, every time at 450 ms, two times in three at 400 ms, and never at 350 ms or less. A mouse's double click didn't do it.
- **One click can do it too.** At 1280 by 800, make the winning move, and point at the lower half of "See it all". About 1.6 s after the win, "On to Saturday" takes that spot by itself. A click at 1.3 s kept the game, and one at 1.8 s erased it.

### For the owner to decide

1. **Plugs can be tried for free, once they're out.** The tallies' claim charges only for pulling a plug while she holds another cord. On a new Friday 253, holding nothing, pull all 15 plugs. Press "Help Mabel", and click each green plug. The carousel's goes back in, and the popcorn machine's traces her cord, with 0 wrong plugs and 0 hints. So she can keep three stars without following the cord, which a hint for trying cords was meant to stop. Should trying a pulled plug cost something?
2. **A slow double tap in the notebook's diagram can cost a wrong plug.** At 390 by 844, during Friday 253's call, pull the bouncy castle's plug, and double tap it to put it back. With the taps 250 ms apart it goes back. At 450 ms it comes out again, and counts as a second wrong plug. The browser calls those two single taps, but the street waits half a second. Should the diagram too?
3. **On a small phone, "Start over" opens under her finger.** At 375 by 667, tap the middle of "Friday on street 253", and tap there again 0.6 s later. The second tap presses "Start over", and the game is gone. A quicker double tap is ignored. The two buttons overlap at 360 by 640 and 390 by 664 too. Should "Start over" move, or ask first?
4. **A save that can't be read opens as a new Friday 253, without a word.** This was seen only with a save that was cut short by hand.

### Tried, and found sound

- **The proved rules, on the page.** 60 random games of Friday 253, of 250 moves each, were compared with a separate model at 600 positions. The taped cords, the pulled plugs, the number of lit stalls, the tallies and whether the call was open all agreed.
- **All 2,997 fairs, as native code.** Each has a call, and every cord has tape. No sampled click on the held cord picks up another whose start is close by. Tape on the ground between poles is common, and didn't seem to hang in the one picture that was looked at.
- **Doing things twice.** Double clicks and taps on the bar's other buttons, the fair's dialog and the whole diagram, and a doubled or held Enter. They cost nothing more, except on "Tug for a hint", where each press is a hint.
- **Replacing the game.** Another tab changed the evening and the street, including while the whole diagram was open.
- **Odd input.** 14 odd street numbers, saved moves that name no cord, and a save of 20,000 moves. Full storage warns, and saves everything once there's room.

Not tried: a real phone, Safari, Firefox, or the sounds.
