# One Slicer, Long Line

A game about serving a crowded deli counter from one slicer. Each ham, bacon and cheese is generated
with its own taper and its own fat or holes, so the same dial setting gives heavier or lighter slices
as you work along it. A day takes about three minutes, and there are six, each busier than the last.

It's a page of HTML and SVG, written in Stet. Stet's pages are experimental, and this one has only
been tried in Chromium.

    stet run --watch    # serves it at http://127.0.0.1:8080, with Node 22.15 or later
    stet test           # a few of the tests need Chromium
    stet test --scripts # also runs test/, which needs Python 3.10 or later
    stet prove

## How to play

1. **Clamp** a piece from the case. Changing foods costs four seconds of wiping.
2. **Set the dial,** and press how many slices to cut. The slicer runs while you do something else.
3. **Weigh** slices from the trays until they fit the lit ticket, and **wrap** them.
4. To serve someone out of turn, click their ticket first.
5. From Tuesday, some tickets have two foods. Wrap each by itself. The first waits in a **bag.**
6. To keep someone sweet, light their ticket and give them a **taste** from the scale.

Pause lists the keys. The browser remembers your best takings for each day. Add `?seed=7` to the
address to get the same customers and pieces as a friend. A seed is a whole number from 0 to
4,294,967,295, and anything else brings a random day.

## The rules

### What's proved

The first three are SPEC.md's. The proofs are about the shop's rules, and not the page that shows
them. They count time in tenths of a second, and don't rule out a crash.

- **Every gram is accounted for** (`rules/stock.stet`, `rules/report.stet`). A piece's slices on the
  trays, on the scale, in bags and sold, its scraps and what remains of it always add up to its
  starting weight in whole grams. At closing, the trays, the scale and the bags are empty, and each
  row of the table of grams adds up. The receipt's sales and scraps together weigh all that was cut.
- **The ticket decides** (`rules/order.stet`, `rules/ticket.stet`, `rules/shop.stet`). A wrapped
  parcel is accepted exactly when it holds just one food, the customer still needs that food, and it's
  within each of their tolerances for it, ends included. The reason for a refusal is always true.
- **Only those passed over take offense** (`rules/line.stet`, `rules/shop.stet`). A completed sale
  offends everyone who's still waiting with an earlier number, once, and nobody else. Nothing else
  causes offense, and nothing clears it.
- **A ticket is sold whole or not at all** (`rules/line.stet`, `rules/shop.stet`). A buyer leaves
  with exactly one fitting parcel for each item, and is served as soon as the last is wrapped.
- **A buyer gets what was weighed** (`rules/shop.stet`, `rules/move.stet`). Nothing changes a parcel
  during its wrap, the customer gets the slices that were on the scale, and the slices that count as
  sold are exactly those in buyers' parcels. All of a refused parcel becomes scraps.
- **A bag keeps** (`rules/shop.stet`, `rules/move.stet`). Nothing changes what's in it, unless its
  owner walks out. All of it then becomes scraps at once.
- **One taste each, of one slice** (`rules/line.stet`, `rules/shop.stet`, `rules/move.stet`). You can
  give a taste exactly when the customer is waiting and hasn't had one, and the scale has slices that
  aren't being wrapped. Each taste turns the scale's top slice, and no other, into scraps. That it
  goes to the lit ticket is only tested.
- **A taste affects nobody else** (`rules/line.stet`, `rules/move.stet`). The taster gains exactly ten
  seconds. Nobody else's patience changes, no bag or sale changes, and nobody takes offense or gets
  over it. A taste doesn't delay a wipe, a clamp or the slicer.
- **The slicer runs while you wrap** (`rules/move.stet`, `rules/shop.stet`). While it has slices left
  to cut, a clamped piece and a tray for them, it cuts one every 0.8 seconds, as thick as the dial
  says, even during a wrap. That it goes on until it has cut the number that you pressed is only
  tested, so no proof says that starting a wrap won't stop it.
- **The dial, the case and Wrap respond** (`rules/move.stet`, `rules/shop.stet`). An idle slicer takes
  any setting of the dial, and any piece unless you're wrapping. With free hands and something on the
  scale, you can wrap for anyone who's waiting, which takes 2.5 seconds.
- **A slice stays what it was** (`rules/stock.stet`, `rules/shop.stet`). Wherever it's moved, it keeps
  the food, thickness and weight that it was cut with. A tray holds one food at one thickness. That
  the weights follow the piece's shape is only tested.
- **A slice lasts 25 seconds on a tray** (`rules/stock.stet`, `rules/shop.stet`). None stays on a tray
  past that age, and drying takes none sooner. That nothing else scraps a good slice from a tray or
  the scale while you work is only tested.
- **Patience runs down evenly** (`rules/line.stet`, `rules/shop.stet`). A second of waiting costs a
  second of it, and being passed over costs eight. Someone walks out exactly when they have none left
  and their parcel isn't being wrapped. Nothing changes for anyone who has left.
- **Changing foods means wiping the blade** (`rules/slicer.stet`, `rules/shop.stet`). Each slice
  smears it, a wipe takes four seconds, and no food is cut while another is on it. Any two slices of
  different foods were cut at least five seconds apart.
- **Only buyers pay** (`rules/line.stet`, `rules/report.stet`). They pay for each parcel's weight at
  its own food's price, to the nearest cent, and tip from 0 to 40% of the bill by the patience that
  they have left. Someone who was passed over never tips, and someone who's waiting or has walked out
  pays nothing, even with a bag. The day's tips are at most 40% of its sales.
- **Orders stay within the slicer's range** (`rules/day.stet`). Any thickness that a ticket asks for is
  on the dial, and any slice count is on the keypad. That a ticket's weight can be hit is only tested,
  and it may take more than one run.
- **The slicer lists just the tickets that it could fill** (`rules/forecast.stet`). A waiting ticket is
  listed exactly when more of a given slice would fit an unfilled item, as "What the slicer suits" says.
  That this is the slice that falls next, and that the page prints the list, is only tested.

### What's checked as the game runs

Each new piece is checked, and drawn again if it fails. Its 4 mm slices must have more than half as
many different weights as there are slices, and any four 6 mm slices in a row must reach 74 g.

### What's only tested

- **That a day can be played through.** It's proved that everyone is due before the door shuts, but
  not that they come in, or that Weigh puts a slice on the scale. A simulated clerk plays whole days,
  and serves more of Saturday's crowd by combining orders. Other days are played at random, and their
  receipts checked. One Monday is played on the page, for three stars.
- **The receipt's own figures:** its sales, tips and takings, the cost of scraps, the weight of each
  kind of scrap, and the stars.
- **That a seed brings the same customers and pieces,** whichever food runs out first.
- **Who asks for two foods:** how many each day, their second items and their extra patience, and
  that the people, times and first items are the ones that a seed brought before there were two.
- **That the advice is sound.** On generated benches, what it says to cut, weigh or wrap can fill the
  item. It takes the coming slices to weigh what the next one does. Examples test which item it and
  the checklist go by. Through 60 days of random play, each move that it names is tried, and works.
- **That orders can be filled.** All 237 orders of the week are filled from every half millimeter of
  132 pieces, going on to the piece that really comes next, with no slice to spare. Each is also
  served on the slicer at six places along a piece, within the shortest patience. These tests know
  every weight, may turn the dial once, and have only one customer at a time.
- **All that the page shows and does.** That includes the tolerances on tickets, what customers say,
  what each button and key does, and that the clock keeps time and stops for Pause. Every tolerance
  that can be printed is read back, and so is every ticket on the page through one week. Chromium
  checks that the controls fit the two screens, with its own fonts.
- **That the stars are the ones you earned.** They're read back without color, on each side of every
  goal of the week.
- **That words can be read.** On both screens, one script follows the speech bubbles frame by frame for
  two minutes of a Monday. Another measures the contrast of the words in Chromium's light and dark
  forced colors, leaving out drawings and faded controls. No real contrast theme has been tried.

No test listens to the sounds, or checks how the animations look.

### What the slicer suits

- The slicer lists a waiting ticket exactly when one or more slices like the next one (same food,
  thickness and weight) would fit one of its unfilled items, either by themselves or added to what's
  on the scale. A parcel that's being wrapped doesn't count as on the scale.
- The keypad's limit, what's left of the piece and which ticket is lit don't matter.
- Mixing thicknesses can still fill a ticket that isn't listed.

### The advice

- When the scale fits the lit ticket and isn't being wrapped, it says so, even if the slicer is stalled
  or a piece is down to its heel.
- Whatever it says to press is there, and enabled. With no tray to put a slice back on, it says to free
  one. During a wrap it doesn't point to Weigh or the case, and it offers another ticket only if someone
  else is waiting.
- When even the fewest slices that would do are more than 12, it says to press 12, and that more will
  be needed.

### Two foods on one ticket

- Nobody asks for two on Monday. Three customers do on Tuesday, four on Wednesday and five on each
  later day, chosen by the seed. The second item is another food, drawn like any order of that day,
  and comes with 20 seconds more patience.
- Each item is its own parcel, wrapped in either order, and judged against the unfilled item of its
  food. A refusal scraps only that parcel. The complaint is "Wrong food" if any slice's food isn't on
  the ticket, else "Mixed foods" if it has both, else "Already bagged" if that food is in the bag.
- The first parcel that's accepted waits in the customer's bag. It never dries, and can't be taken
  back, binned or given to anyone else. Nothing is paid, nobody is passed over, and patience runs on.
- The second completes the sale. Each parcel is priced by its own food to the nearest cent, and the
  tip is worked out on their sum. That serves one customer, and passes over each earlier number
  that's still waiting once, bag or no bag.
- Someone who walks out pays nothing, and their bag becomes scraps at once, as "Left behind". Wrap
  doesn't warn of a bag that will be left behind.
- The checklist, Wrap's warning, the "suits" list and the advice go by unfilled items. Of two, the
  checklist and the advice take the one whose food is on the scale, else the one that's clamped, else
  the first. If both foods are on the scale, they take the one that was put there first.
- At 1366 × 768 and 390 × 800, the tickets are readable and every control shows without scrolling
  down. The line scrolls sideways, and stops short of the prices, which a phone doesn't show. At
  closing time, the list of visitors and the table of grams may run below the screen.

### A slice to taste

- Taste, or T, gives the scale's top slice to the customer whose ticket is lit, whatever it is and
  whatever they ordered. They say something about it, and gain ten seconds of patience. It takes no
  time, and works during a wipe or a clamp.
- Each customer gets one, and their ticket then says "Tasted". The button is disabled, and T does
  nothing, when the scale is empty, nobody is waiting or the lit customer has had theirs.
- It's free, fills no item, offends nobody and clears no grudge. The slice counts as scraps at the
  usual cost, which the receipt lists as "Tastes".
- There's no taste during a wrap, though a taste needs no free hands. The slices on the scale are
  then a parcel, and nothing changes a parcel during its wrap.
- A tip stops at 40%. An early taste gives all ten seconds, even if that's more patience than the
  customer came with. Until they're back under that, their bar is full and they tip 40%.

### What can be seen

- Nothing covers what customers say, whether they're coming in, waiting or leaving.
- An earned star is solid, and an unearned one is hollow.
- In high contrast, all the words and buttons take the theme's colors, light or dark. A ring marks the
  lit ticket, the clamped piece, the chosen day and the Sound button while it's on.
- A sale doesn't scroll the line, even if the ticket that's lit next is out of view.

### Where the brief was silent

- Being passed over costs eight seconds of patience each time, and the whole tip.
- Customers pay by weight, and tip up to 40% by the patience that they have left. Scraps cost half
  their price. Takings are sales and tips, less scraps.
- Scraps are refused parcels, the heel of each finished piece, slices left on a tray 25 seconds
  after they were cut, whatever you throw away, tastes, bags that are left behind, and whatever is
  on the bench at closing.
- Neighboring slices may tie, since they're weighed in whole grams.
- Slices keep on the scale, but one that's put back after its 25 seconds is scrapped at once.
- Only a fallen slice dirties the blade, so clamping the wrong food on a clean one costs no wipe.
- A tray holds one food at one thickness, and the slicer waits if it has no tray to fill.
- When a piece runs out, the rest of the run is dropped. The next piece needs clamping, but no wipe.
- Nobody walks out while their parcel is being wrapped.
- The door shuts at three, and the day ends when the last customer has gone.
- Trying a day again brings new customers, unless the address has a seed.
- A reload loses the day in play. Only the best takings and the sound switch are saved.

## The code

In site/src, `rules/` has no vars or views, `game.stet` holds the day that's being played, `art/`
has the drawings, and `views/` has the controls. The scripts in test/ drive Chromium themselves, since
Stet's page tests can't stop an animation partway or force colors.

The page uses Stet's look, icons, dialog, shortcuts and data table. It leaves out toasts, which would
cover the controls of a running game, and tooltips, which wait for a resting pointer. Speech bubbles
and the line of advice do both jobs.
