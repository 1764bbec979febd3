# One Slicer, Long Line

This is a game about serving a crowded deli counter from one slicer. Each ham, bacon and cheese is
generated with its own taper and its own fat or holes, so the same dial setting gives heavier or
lighter slices as you work along it. The aim is to take as much money as you can, and up to three
stars, before the last customer leaves. A day takes about three minutes, and there are six, each
busier than the last.

To start it, run `stet run --watch` and open http://127.0.0.1:8080. That needs Node 22.15 or later.
The game is a page of HTML and SVG, written in Stet. Stet's pages are experimental, and this one has
only been tried in Chromium.

## Serving a customer

Open http://127.0.0.1:8080/?seed=6, and press "Open the shop". Monday's No. 1 has the lit ticket, and
wants 151–199 g of bacon, cut 1.5–3 mm thick.

1. Click the bacon in the case to clamp it on the slicer.
2. Leave the dial at 2 mm, and press 8. The slicer cuts eight slices onto a tray by itself.
3. When it stops, press "All" on that tray. The scale shows 152 g, which fits the ticket.
4. Press "Wrap for No. 1". They pay $4.86 and a tip, and No. 2's ticket lights up.

A line of advice under the counter always suggests what to do next, and Pause lists the keys.

## The rules

### The day

- The door shuts at three, and the day ends when the last customer has gone.
- An address with a seed, such as `?seed=7`, always brings the same customers and pieces. A seed is a
  whole number from 0 to 4,294,967,295. With no seed or any other value, each try brings a random day.
- The browser saves your best takings for each day, and the sound switch. A reload loses the day in
  play.

### The slicer

- Clamping a piece takes a second. Changing foods first takes four seconds to wipe the blade. Only a
  fallen slice dirties it, so clamping the wrong food on a clean blade costs no wipe.
- An idle slicer takes any setting of the dial, and any piece unless you're wrapping.
- It cuts a slice every 0.8 seconds, as thick as the dial says, until it has cut the number that you
  pressed. It runs on while you wrap. Stop ends a run, and another number replaces what's left of it.
- When a piece runs out, the rest of the run is dropped. The next piece needs clamping, but no wipe.
- Slices are weighed in whole grams, so neighbors may tie. A piece's slices, its scraps and what
  remains of it always add up to its starting weight.

### The trays and the scale

- A tray holds one food at one thickness, and the slicer waits if it has no tray to fill.
- A slice on a tray dries out 25 seconds after it was cut. Slices keep on the scale, but one that's
  put back after its time is scrapped at once.
- With free hands and something on the scale, you can wrap it for anyone who's waiting. A wrap takes
  2.5 seconds, and nothing can change the parcel meanwhile.

### Tickets

- A ticket has one or two **items.** Each is a food, with tolerances for two of its weight, thickness
  and number of slices. Any thickness that it asks for is on the dial, and any count is on the keypad.
- Nobody asks for two items on Monday. Three customers do on Tuesday, four on Wednesday and five on
  each later day, chosen by the seed. The second item is another food, drawn like any item of that
  day, and comes with 20 seconds more patience.
- The **lit** ticket is the lowest number that's waiting, unless you click another. The scale, the
  advice and the number on the wall are for the **recipient.** That's the lit customer, except that a
  wrap stays with the one it began for, so you can light the next ticket meanwhile.
- Each item is its own parcel, wrapped in either order. A parcel is accepted exactly when it holds
  just one food, the customer still needs that food, and it's within each of their tolerances for it,
  ends included.
- A refusal scraps only that parcel. The complaint is "Wrong food" if any slice's food isn't on the
  ticket, else "Mixed foods" if it has both, else "Already bagged" if that food is in the bag, and
  otherwise it names a tolerance.
- The first parcel of two waits in the customer's **bag.** It never dries, and can't be taken back,
  thrown away or given to anyone else. Nothing is paid, nobody is passed over, and patience runs on.
- A ticket's last parcel completes the **sale,** which serves one customer. If they walk out first,
  their bag becomes scraps at once. Wrap doesn't warn of that.

### Patience

- A second of waiting costs a second of patience. Someone who has none left walks out, though never
  while their parcel is being wrapped.
- A sale passes over everyone who's still waiting with an earlier number, bag or no bag. They take
  offense, and lose eight seconds each time. Nothing else causes offense, and nothing clears it.

### Tastes

- Taste, or T, gives the scale's top slice to the lit customer, whatever it is and whatever they
  asked for. They say something about it, and their ticket then says "Tasted".
- They gain ten seconds, even if that's more patience than they came with. Their bar is full until
  they're back under that.
- A taste is free, fills no item and affects nobody else. It takes no time, and works during a wipe or
  a clamp.
- Each customer gets one. The button is disabled, and T does nothing, when the lit customer has had
  theirs, the scale is empty, nobody is waiting or a parcel is being wrapped.

### Money

- Only buyers pay. They pay for each parcel's weight at its own food's price, to the nearest cent.
- The tip is 40% of the whole bill, times the share of their patience that they have left. It's never
  more than 40%, even after a taste. Someone who was passed over leaves none.
- Scraps cost half their price. The receipt lists them as the heels of finished pieces, slices that
  dried out, refused parcels, whatever you threw away, tastes, bags that were left behind, and
  whatever was on the bench at closing.
- Takings are sales and tips, less scraps.

### The advice and other hints

- The advice gives the first of these that applies: the day is over, the scale fits the recipient's
  ticket and isn't being wrapped, the slicer has no tray, a piece is down to its heel, or you're
  wrapping. Otherwise it gives the next step for the recipient's item, looking in turn at the scale,
  the trays, a run that's under way, the clamp, the dial and the keypad.
- Whatever it says to press is there, and enabled. With no tray to put a slice back on, it says to free
  one. During a wrap it doesn't point to Weigh or the case, and it offers another ticket only if someone
  else is waiting.
- When even the fewest slices that would do are more than 12, it says to press 12, and that more will
  be needed.
- The advice, the scale's checklist, Wrap's warning and the slicer's "suits" list go by unfilled items.
  Of two, the advice and the checklist take the one whose food is on the scale, else the one that's
  clamped, else the first. If both foods are on the scale, they take the one that was put there first.
- The slicer says that it suits a waiting ticket exactly when one or more slices like the next one, in
  food, thickness and weight, would fit one of its items. They may do so by themselves, or added to
  what's on the scale if that isn't being wrapped. The keypad's limit, what's left of the piece and
  which ticket is lit don't matter. Mixing thicknesses can still fill a ticket that isn't listed.

### The screen

- At 1366 × 768 and 390 × 800, the tickets are readable and every control shows without scrolling
  down. At closing time, the list of visitors and the table of grams may run below the screen.
- The line scrolls sideways, and stops short of the prices, which a phone doesn't show. A sale doesn't
  scroll it, even if the ticket that's lit next is out of view.
- Nothing covers what customers say, whether they're coming in, waiting or leaving.
- An earned star is solid, and an unearned one is hollow.
- In high contrast, all the words and buttons take the theme's colors, light or dark. A ring marks the
  lit ticket, the clamped piece, the chosen day and the Sound button while it's on.

## Known limits

- On a phone, a day that's given up and opened again keeps the line's old scroll, so No. 1 can be out
  of view.
- In high contrast, only the dial's label shows its setting.

## What's proved

The first three are SPEC.md's. The proofs are about the shop's rules in site/src/rules, and not the
page that shows them. They count time in tenths of a second, and don't rule out a crash.

- **Every gram is accounted for** (`stock.stet`, `report.stet`). Each piece adds up, counting its
  slices on the trays, on the scale, in bags and sold. At closing, the trays, the scale and the bags
  are empty, and each row of the table of grams adds up. The receipt's sales and scraps together weigh
  all that was cut.
- **The ticket decides** (`item.stet`, `ticket.stet`, `shop/`). A parcel is accepted exactly when the
  rule under "Tickets" says so, and the reason for a refusal is always true.
- **Only those passed over take offense** (`line.stet`, `shop/`). A sale offends everyone who's still
  waiting with an earlier number, once, and nobody else. Nothing else causes offense or clears it.
- **A ticket is sold whole or not at all** (`line.stet`, `shop/`). A buyer leaves with exactly one
  fitting parcel for each item, and is served as soon as the last is wrapped.
- **A buyer gets what was weighed** (`shop/`, `move.stet`). Nothing changes a parcel during its wrap,
  and the slices that count as sold are exactly those in buyers' parcels. All of a refused parcel
  becomes scraps.
- **A bag keeps** (`stock.stet`, `shop/`, `move.stet`). Nothing changes what's in it until its owner
  buys it, or walks out and all of it becomes scraps at once.
- **Each customer can have one taste, of one slice** (`line.stet`, `shop.stet`, `move.stet`). You can
  give it exactly when they're waiting and haven't had one, and the scale has slices that aren't being
  wrapped. It turns the top slice, and no other, into scraps, and adds exactly ten seconds. It affects
  no other customer, bag, sale or grudge, and doesn't delay a wipe, a clamp or the slicer. That it
  goes to the lit ticket is only tested.
- **The slicer runs while you wrap** (`move.stet`, `shop/`). While it has slices left to cut, a clamped
  piece and a tray for them, it keeps its pace and the dial's thickness. That it goes on until it has
  cut the number that you pressed is only tested, so no proof says that starting a wrap won't stop it.
- **The dial, the case and Wrap respond** (`move.stet`, `shop/`). The dial and the case answer while
  the slicer is idle, though the case doesn't during a wrap. Wrap answers and takes its time as "The
  trays and the scale" says.
- **A slice stays what it was** (`stock.stet`, `shop/`). Wherever it's moved, it keeps the food,
  thickness and weight that it was cut with. A tray holds one food at one thickness. That the weights
  follow the piece's shape is only tested.
- **Slices dry out on time** (`stock.stet`, `shop/`). None stays on a tray past its time, and drying
  takes none sooner. That nothing else scraps a good slice from a tray or the scale while you work is
  only tested.
- **Patience runs down evenly** (`line.stet`, `shop/`). Waiting and being passed over cost just what
  "Patience" says. Someone walks out exactly when they have none left and their parcel isn't being
  wrapped. Nothing changes for anyone who has left.
- **Changing foods means wiping the blade** (`slicer.stet`, `shop.stet`, `shop/`). Each slice smears it,
  a wipe takes its full time, and no food is cut while another is on it. Any two slices of different
  foods were cut at least five seconds apart.
- **Only buyers pay** (`line.stet`, `report.stet`). Each bill and tip is what "Money" says, and someone
  who's waiting or has walked out pays nothing, even with a bag. The day's tips keep to the same limit
  as each one does.
- **Items stay within the dial and the keypad** (`day.stet`). That an item's weight can be hit is only
  tested, and it may take more than one run.
- **The slicer lists just the tickets that it could fill** (`forecast.stet`). That's proved for any given
  slice. That it's given the one that falls next, and that the page prints the list, is only tested.

## What's checked as the game runs

Each new piece is checked, and drawn again if it fails. Its 4 mm slices must have more than half as
many different weights as there are slices, and any four 6 mm slices in a row must reach 74 g.

## What's only tested

- **A day can be played through.** It's proved that everyone is due before the door shuts, but not that
  they come in, or that Weigh puts a slice on the scale. A simulated clerk plays whole days, and serves
  more of Saturday's crowd by cutting for several tickets between wipes. Other days are played at
  random, and their receipts checked. One Monday is played on the page, for three stars.
- **The receipt's own figures are right.** Those are its sales, tips and takings, the cost of scraps,
  the weight of each kind of scrap, and the stars. The stars are also read back without color, on each
  side of every goal of the week.
- **A seed brings the same customers and pieces,** whichever food runs out first. The tests also check
  how many ask for two items each day, their second items and their extra patience.
- **The advice is sound.** On generated benches, what it says to cut, weigh or wrap can fill the item.
  It takes the coming slices to weigh what the next one does. Examples test its order, and which item
  it and the checklist go by. Through 60 days of random play, each move that it names is tried, and
  works.
- **Items can be filled.** All 237 items of the week are filled from every half millimeter of 132
  pieces, going on to the piece that really comes next, with no slice to spare. Each is also served on
  the slicer at six places along a piece, within the shortest patience. These tests know every weight,
  may turn the dial once, and have only one customer at a time.
- **The page shows and does what it should.** That includes the tolerances on tickets, what customers
  say, what each button and key does, and that the clock keeps time and stops for Pause. Every
  tolerance that can be printed is read back, and so is every ticket on the page through one week.
  Chromium checks that the controls fit the two screens, with its own fonts.
- **Words can be read.** On both screens, one script follows the speech bubbles frame by frame for two
  minutes of a Monday. Another measures the contrast of the words in Chromium's light and dark forced
  colors, leaving out drawings and faded controls. No real contrast theme has been tried.

No test listens to the sounds, or checks how the animations look.

## The code

    stet test           # a few of the tests need Chromium
    stet test --scripts # also runs test/, which needs Python 3.10 or later
    stet prove

In site/src, `rules/` has no vars or views, and `rules/shop.stet` is the place to start reading it.
`game.stet` holds the day that's being played, `art/` has the drawings, and `views/` has the controls.

A test file is named for the module beside it, or else for its subject. Those that end in `_on_page`
play the page, and those that end in `_by_tick` play the rules alone. `helpers/` has the steps and
samples that they share, and no tests. The scripts in test/ drive Chromium themselves, since Stet's
page tests can't stop an animation partway or force colors.

The page uses Stet's look, icons, dialog, shortcuts and data table. It leaves out toasts, which would
cover the controls of a running game, and tooltips, which wait for a resting pointer. Speech bubbles
and the line of advice do both jobs.
