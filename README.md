# One Slicer, Long Line

A game about serving a crowded deli counter from one slicer. Each ham, bacon and cheese is generated
with its own taper and its own fat or holes, so the same dial setting gives heavier or lighter slices
as you work along it. A day takes about three minutes, and there are six, each busier than the last.

It's a page of HTML and SVG, written in Stet. Stet's pages are experimental, and this one has only
been tried in Chromium.

    stet run --watch    # serves it at http://127.0.0.1:8080, with Node 22.15 or later
    stet test           # a few of the tests need Chromium
    stet prove

## How to play

1. **Clamp** a piece from the case. Changing foods costs four seconds of wiping.
2. **Set the dial,** and press how many slices to cut. The slicer runs while you do something else.
3. **Weigh** slices from the trays until they fit the lit ticket, and **wrap** them.
4. To serve someone out of turn, click their ticket first.

Pause lists the keys. The browser remembers your best takings for each day. Add `?seed=7` to the
address to get the same customers and pieces as a friend.

## The rules

The first three are the brief's. These four are proved, for every call that returns:

- **Every gram is accounted for.** A piece's slices on the trays, on the scale and sold, its scraps
  and what remains of it always add up to its starting weight in whole grams (`rules/stock.stet`).
- **The order decides.** A parcel is bought exactly when it isn't empty, is all the right food, and
  is within each of the order's tolerances, ends included (`rules/order.stet`, `rules/line.stet`).
- **Only those passed over take offense.** A sale offends everyone who's still waiting with an
  earlier number, and nobody else. A refusal or a long wait offends nobody (`rules/line.stet`).
- **The slicer never cuts one food while another is on the blade** (`rules/shop.stet`). That cutting
  smears the blade, and how long a wipe takes, are only tested.

The rest is only tested. That includes that a ticket prints its order's tolerances, that the parcel
on the scale is the one that's handed over, all the money, and the figures and drawings on the page.
Tests also check that a sample of the fussiest orders can be filled all along a piece, and that a
simulated clerk serves more of Saturday's crowd by combining orders. No test listens to the sounds or
watches the animations.

Where the brief was silent:

- Being passed over costs eight seconds of patience each time, and the whole tip.
- Customers pay by weight, and tip up to 40% by the patience that they have left. Scraps cost half
  their price. Takings are sales and tips, less scraps.
- Scraps are refused parcels, the heel of each finished piece, slices left on a tray 25 seconds
  after they were cut, whatever you throw away, and whatever is on the bench at closing.
- A tray holds one food at one thickness, and the slicer waits if it has no tray to fill.
- Nobody walks out while their parcel is being wrapped.
- The door shuts at three, and the day ends when the last customer has gone.
- Weights are whole grams, so two neighboring slices can weigh the same, especially thin ones.

## The code

In site/src, `rules/` has no vars or views, `game.stet` holds the day that's being played, `art/`
has the drawings, and `views/` has the controls.

The page uses Stet's look, icons, dialog, shortcuts and data table. It leaves out toasts, which would
cover the controls of a running game, and tooltips, which wait for a resting pointer. Speech bubbles
and the line of advice do both jobs.
