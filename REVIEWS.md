# Reviews

## 2027-01-08, at 592ba2e

I found three small bugs, all in what the page says. None loses a gram, a cent or a saved score.

### What I tried

All of it was on the served page in Chromium, at 1366 × 768 and 390 × 800.

- **22 whole days,** from Monday to Saturday, following the advice with random presses mixed in. A
  separate model, which read only the page, checked the trays, scale, bags, patience, offense, tastes
  and till every tenth of a second, and then the receipt and the table of grams. They always agreed,
  and the bench's controls and the closing buttons stayed on the screen.
- **The taste ticket's** cases 1 and 2, the ticket of case 7, a second taste, a taste at opening and
  one during a wrap.
- **Controls:** a touch screen, dark mode, Caps Lock, keys while the dial has the focus, each way out
  of Pause, giving up a day, and pausing just as the day ends.
- **Seeds and storage:** the seeds 0 and 4,294,967,295, ones that aren't valid, damaged records and
  full storage.

I didn't listen to the sounds, or try another browser.

### Bugs, worst first

Each starts on Monday with `?seed=6`, and the dial at 2 mm.

1. **The awning hides what a customer says as they leave.**
   - Input: at 390 × 800, clamp the bacon, cut 8, weigh them all and wrap them for No. 1.
   - Right: "Just the thing." can be read, as a waiting customer's "I was before No. 3!" can. Leavers
     stay for two seconds so that they can have their say.
   - Seen: the bubble is behind the awning, and only scraps of letters show. Another sale hid "See
     you next week." in the same way. At 1366 × 768, the awning cuts off the tops of the words.
2. **The advice says to press a number that isn't on the keypad.**
   - Input: clamp the bacon, cut 12, scrap the tray, and turn the dial to 1.5 mm.
   - Right: advice that can be followed, such as a thicker setting or two runs. No. 1 needs at least
     13 of these slices, and the keypad stops at 12.
   - Seen: "How many slices of about 12 g will bring the scale to 151–199 g? Press that number."
     Advice like this came up on 14 of the 22 days. Once it was for 7 g slices and 158–192 g, which
     takes 23.
3. **The advice says to put a slice back while that's disabled.**
   - Input: clamp the ham, cut one slice and weigh it. Then cut one each at 2.5, 3 and 3.5 mm, which
     takes all three trays.
   - Right: it says to free a tray or scrap what's on the scale. The two-item ticket ruled out "Wrap
     it" while Wrap is disabled, and this is the same mistake.
   - Seen: "Wrong food for No. 1. Put some back, or click another ticket." "Put 1 back" is disabled,
     and nothing says why.

### For the owner to decide

README.md names the first two, and I saw each as it describes.

- **Should Taste work during a wrap?** The ticket says that it needs no free hands, and a wrap isn't
  among its reasons to disable the button. Wrap for No. 1 and light No. 2: Taste is disabled, and T
  does nothing. So anyone else with under 2.5 seconds left can't be kept. Allowing it would take a
  slice out of the parcel that's being wrapped.
- **Should a taste lift a tip past 40%?** The ticket says that its seconds count toward the tip like
  any other. Cut six slices of bacon, give No. 3 one at once, and wrap the other five for them. They
  have about 90 s left, of the 88 that they came with, and tip $1.24 on $3.10. Without the cap, it
  would be $1.26.
- **Should a finished piece silence the rest of the advice?** Weigh eight slices of bacon, which fit
  No. 1's ticket, and then cut the rest of the piece at 6 mm. The advice says "The bacon is down to
  its heel" in place of "Wrap it", and does so until another piece is clamped.

## 2027-01-08, a second look, at 8655093

I found three more small bugs, again in what the page shows. None loses a gram, a cent or a saved
score. The code hasn't changed since the review above, so its bugs and questions still stand.

### What I tried

I looked where that review didn't, on the built site in Chromium.

- **The taste ticket's** cases 3 to 6, and a first parcel that's wrapped with one second left. All
  gave the tickets' figures.
- **Controls:** double clicks on the buttons that pause, resume, give up or go on to the next day,
  presses held while the page changes, keys after the focused button has gone, dragging the dial as a
  run starts, and digits typed with Shift or on the number pad.
- **Saved scores and coming back:** a worse day in a second tab, a day that ends in a loss, leaving
  the page and going Back, and replaying a seed after giving up. The best takings were kept, the day
  came back paused, and the replay opened just as it had before.
- **Screens:** 14 sizes from 320 × 568 to 2560 × 1440, high contrast, and sorting the table of grams.
  No size scrolled the page sideways. Phones shorter than 791 pixels scroll down to reach Wrap.
- **A Saturday in real time,** cutting 1 mm cheese until 206 slices were on the scale. It ran at about
  50 frames a second, and patience kept time. Tones started, and none did while the sound was off.
- **6,000 days** from seeds across the whole range. Each was made without a panic. All along their
  18,000 first pieces, the dial's ends were thick and thin enough for five or six slices to reach
  Saturday's weights, and for four to stay under its limit.

I didn't hear the sounds, or try a screen reader or another browser.

### Bugs, worst first

1. **The slicer says that a slice suits a ticket that it can't be part of.**
   - Input: on Saturday with `?seed=141`, No. 1 wants four slices of ham, 74–86 g in all. Clamp the
     ham, set the dial to 6 mm and cut 2.
   - Right: "suits nobody". The next slice alone is heavier than No. 1's whole order, so any parcel
     with it is refused. The list is what a player goes by to combine orders.
   - Seen: "Next slice 91 g · suits No. 1", while the advice above it says "Slices of about 91 g won't
     fit No. 1's ticket." The two lines also disagree on Saturday with `?seed=6`, for No. 4 and
     bacon at 6 mm.
2. **In high contrast, every day shows three stars.**
   - Input: turn on forced colors, as Windows' contrast themes do. I used Chromium's emulation. Open
     Monday with `?seed=6`, and let everyone walk out.
   - Right: no stars, or stars that look unearned, since the takings are $0.00.
   - Seen: three solid stars, over "The next star is at $20.00." On the opening screen, every day but
     the chosen one has three too, even if it was never played. In a light theme, the Sound button
     also can't be seen while the sound is on.
3. **A day that's started again can open with its first customers off the screen.**
   - Input: at 390 × 800 with `?seed=6`, open Saturday and swipe the line to its end. Press Pause,
     "Give up the day" and "Open the shop".
   - Right: the new day starts at the front of the line, with No. 1's lit ticket in view, as it did
     the first time.
   - Seen: only Nos. 3, 4 and 5 show, and no ticket on the screen is lit. Nos. 1 and 2 are off the
     left edge and losing patience, while the advice says "No. 1 wants bacon."

### For the owner to decide

Unless it says otherwise, each starts on Monday with `?seed=6`, and the dial at 2 mm.

- **Should Wrap warn of a bag that's sure to be left behind?** On Wednesday, weigh three 4 mm slices
  of cheese for No. 1, and wait until they have 1 s left. The advice says "Wrap it", and Wrap
  says "Goes in their bag". They walk out as the wrap ends, and the 118 g costs $1.77. The two-item
  ticket asks for that outcome, but says nothing of a warning.
- **Should the line scroll to the lit ticket after a sale?** At 390 × 800 on Saturday, swipe to No. 5
  and sell them six slices of ham. The light goes back to No. 1, who's off the screen, and Taste and
  Wrap are now for them. The scale does name them.
- **Should a stalled slicer hide "Wrap it"?** Weigh eight slices of bacon, which fit No. 1's ticket.
  Cut one each at 2.5, 3 and 3.5 mm, and press 1 at 4 mm. The advice says "Weigh or scrap one", though
  weighing tray 3 would spoil the parcel, and goes on saying so while the wrap has Weigh disabled.
  This belongs with the question above about a finished piece.
- **Should "Try Monday again" bring the same Monday?** With no seed in the address, it brings other
  customers. The day's seed is never shown, so that day can't be replayed or sent to a friend.
