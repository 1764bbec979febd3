# Reviews

## 2027-01-08, at 592ba2e

I found three small bugs, all in what the page says. None loses a gram, a cent or a saved score.

### What I tried

All of it was on the served page in Chromium, at 1366 × 768 and 390 × 800.

- **22 whole days,** from Monday to Saturday, following the advice with random presses mixed in. A
  separate model, which read only the page, checked the trays, scale, bags, patience, offense, tastes
  and till every tenth of a second, and then the receipt and the table of grams. They always agreed,
  and the bench's controls and the closing buttons stayed on the screen.
- **The taste ticket's** cases 1 and 2, the ticket of case 7, a second taste, a taste at opening and
  one during a wrap.
- **Controls:** a touch screen, dark mode, Caps Lock, keys while the dial has the focus, each way out
  of Pause, giving up a day, and pausing just as the day ends.
- **Seeds and storage:** the seeds 0 and 4,294,967,295, ones that aren't valid, damaged records and
  full storage.

I didn't listen to the sounds, or try another browser.

### Bugs, worst first

Each starts on Monday with `?seed=6`, and the dial at 2 mm.

1. **The awning hides what a customer says as they leave.**
   - Input: at 390 × 800, clamp the bacon, cut 8, weigh them all and wrap them for No. 1.
   - Right: "Just the thing." can be read, as a waiting customer's "I was before No. 3!" can. Leavers
     stay for two seconds so that they can have their say.
   - Seen: the bubble is behind the awning, and only scraps of letters show. Another sale hid "See
     you next week." in the same way. At 1366 × 768, the awning cuts off the tops of the words.
2. **The advice says to press a number that isn't on the keypad.**
   - Input: clamp the bacon, cut 12, scrap the tray, and turn the dial to 1.5 mm.
   - Right: advice that can be followed, such as a thicker setting or two runs. No. 1 needs at least
     13 of these slices, and the keypad stops at 12.
   - Seen: "How many slices of about 12 g will bring the scale to 151–199 g? Press that number."
     Advice like this came up on 14 of the 22 days. Once it was for 7 g slices and 158–192 g, which
     takes 23.
3. **The advice says to put a slice back while that's disabled.**
   - Input: clamp the ham, cut one slice and weigh it. Then cut one each at 2.5, 3 and 3.5 mm, which
     takes all three trays.
   - Right: it says to free a tray or scrap what's on the scale. The two-item ticket ruled out "Wrap
     it" while Wrap is disabled, and this is the same mistake.
   - Seen: "Wrong food for No. 1. Put some back, or click another ticket." "Put 1 back" is disabled,
     and nothing says why.

### For the owner to decide

README.md names the first two, and I saw each as it describes.

- **Should Taste work during a wrap?** The ticket says that it needs no free hands, and a wrap isn't
  among its reasons to disable the button. Wrap for No. 1 and light No. 2: Taste is disabled, and T
  does nothing. So anyone else with under 2.5 seconds left can't be kept. Allowing it would take a
  slice out of the parcel that's being wrapped.
- **Should a taste lift a tip past 40%?** The ticket says that its seconds count toward the tip like
  any other. Cut six slices of bacon, give No. 3 one at once, and wrap the other five for them. They
  have about 90 s left, of the 88 that they came with, and tip $1.24 on $3.10. Without the cap, it
  would be $1.26.
- **Should a finished piece silence the rest of the advice?** Weigh eight slices of bacon, which fit
  No. 1's ticket, and then cut the rest of the piece at 6 mm. The advice says "The bacon is down to
  its heel" in place of "Wrap it", and does so until another piece is clamped.
