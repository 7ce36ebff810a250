# The Wing in the Slate

A split slate shows one perfect wing. Breed the dragonflies in your pond until one of them has it.

1. **Compare.** Pick a shed wing to lay it over the fossil on the light table. The notes below it
   score six regions, and say how each trait differs.
2. **Pair.** Choose a mother and a father. The forecast gives their young's odds of matching each
   trait, and where there's no chance, it says what would help.
3. **Rear.** Set the food and the warmth, and raise a brood of eight. Food makes the cells finer, and
   warmth draws them out.

Each record goes in the drawer. At 95% the wing flies again, and there's always another slate, to
which the winner comes along. The game is saved in your browser.

It's a page of HTML and SVG, written in Stet. Stet's pages are experimental, and this one has been
tried only in Chromium.

    stet run --watch       # serves the page
    stet test              # runs the tests, some of which need Chromium
    stet test --scripts    # also runs the scripts in test/, which need Python 3 too
    stet prove             # proves the claims
    stet release           # writes the site to site/dist

## The rules that it keeps

The proofs cover the game's rules, and not the page around them. So for every rule below, these are
**only tested**:

- all that the page draws, by reading its figures and paths back
- that each button and slider does what its label says
- that a saved game comes back as it was, after a reload or in another tab
- that a wing can be grown at all. The proofs only say what's true if it is.

### Veins divide a wing into closed cells, with no gaps or overlaps

This is **checked on every wing**, and the check is **proved** to be enough. Cells are grown in
floating point, rounded to whole micrometres, and put through an exact check. In any mesh that passes,
each cell is closed and has an inside, each point of the micrometre grid within the outline is in
exactly one cell, and no point outside it is in any.

A mesh that fails is thrown away and grown again, as about one in fifteen is. After 40 failures in a
row, the code panics and no wing is drawn. That growing succeeds is **only tested**, on random and
extreme genes. So is that the main veins follow the cells' borders, that each cell lies in the region
that it's counted in, and that the page draws the mesh that was checked.

### Each mesh grows afresh

This is **only tested**: no two wings in a game share a mesh, and the same pair has a new brood each
season, even if a season is played over. It rests on chance, as each wing draws one of a billion
seeds.

### The stated cell count is exact

The count is the number of cells in that mesh, and it's **proved** that the six regions' counts add
up to it. It's **tested** against Euler's formula for the net of veins, and against the cells that
the page draws. Nothing is painted over those, apart from the borders and labels on the map of
regions.

### Likeness is judged region by region, from shape and spacing

A region's *shape* is the area that it shares with the fossil's, out of the area that either covers,
measured every 0.4 mm along the wing. Its *spacing* compares the mean length and width of its cells
with the fossil's, and loses three points for each percent of difference. Shape counts double, and
the wing's likeness is the mean of its six regions.

It's **proved** that each region is judged once, against the same region of the fossil, and that the
scores follow from the measurements by those rules, rounded down. So is that shape or spacing scores
100% just when those measurements are the same, and that a wing can't reach 95% while any region is
under 70%. Taking the measurements is **only tested**, against the cells themselves.

The Regions view draws a heavy border just where one region meets another. Its labels stand beside the
wing and point to their regions, with type of at least 11 pixels and none over another. That's **only
tested**, on screens from 320 to 1,920 pixels wide, and the look of the borders was checked by eye.

### A dragonfly's score is its wing's likeness to the fossil

It's **proved** that everyone in a starting pond or a brood is scored against that pond's fossil, that
no move changes a score, and that the game is won just when someone in the pond has 95.0% or more.

A saved game is **checked as it's loaded**. If its checksum is right, its scores are trusted, which
keeps a visit quick. Otherwise every wing is grown and judged again, and the save is refused if any
score differs. It's **proved** that a save with a wrong score can only get in by passing the checksum.
That the checksum notices damage, and that the page makes these checks, is **only tested**. The
logbook's figures can't be judged again, since most of those wings have flown. They're only checked
not to beat the drawer's best.

When a save is refused, the page says so, and allows no move until you choose to start again at slate
1. The save is then set aside in the browser's storage as `pond.unread`, and later ones as
`pond.unread.2` and so on. That's **only tested**. A tab that already has a saved game open plays on
with that one, and sets the refused save aside at its next move.

### A move that can't be saved is announced

After each brood or other move that can't be saved, the page says so, even if an earlier notice was
dismissed. There's one such notice at most, it goes once a save has worked, and play goes on. That's
**only tested**, with the storage full.

### Old saves keep loading

A game saved by any earlier version loads, with the same dragonflies, wings and scores. A change to
growing or judging must leave those as they were. This is **only tested**, on one game from the first
release, with and without a checksum, and by its scores rather than its cells.

### Every fossil is grown from genes in the starting pond

This is **proved**, and a saved game that breaks it isn't loaded. The same goes for these:

- every starting pond has the ids 0 to 7, with both sexes among them, and no two dragonflies share
  an id
- the mother is a female and the father a male
- at most eight are pinned, none of them twice, and none from the starting pond
- each wing in the drawer has a higher score than the one before, and nobody in the pond scores
  higher than the drawer's best.

It's also **proved** that, until you move to the next slate:

- the fossil and the starting pond never change, so no gene can be lost for good
- anyone in the pond can be chosen as a parent, even one who's leaving
- a brood has eight young, reared in the chosen water, and each of their genes has one copy from the
  chosen mother and one from the father
- the logbook gets each brood's parents, water and best score, the drawer gets that wing just if it's
  a record, and nothing is ever removed from either
- choosing a parent changes only that parent, and pinning only that pin, apart from the cards in the
  Pond tray. Setting the water changes only the water.

It's **proved** that the page only splits the next slate after you've answered a question, though
Stet's proofs about pages are experimental. That "Split it" is the answer that does so, and that
nothing else sends you back to slate 1, are **only tested**. So is that genes are passed on in
Mendel's proportions.

### The winner comes along to the next slate

When a won slate is left, the closest in its drawer joins the next starting pond, with the same
genes and wing and a new score. It's called "Old Violet" there, and is otherwise like the other
seven. Leaving a slate that isn't won brings nobody. A slate's number alone decides its fossil.

The winner takes the place of the lowest-scoring one of its own sex that the pond can spare, and the
later card on a tie. One can't be spared if a gene of the fossil would go with it, as can happen to
Willow on slate 88. If none of the four can be, the winner stays behind and the question doesn't
name it. In a one-off search of 180 million slates, a winner with its own fossil's genes always had
a place.

It's **proved** that:

- those rules decide who comes along, and whose place it takes
- the winner keeps its sex, and all that its wing is grown from
- the fossil and the other seven are as they'd have been
- the drawer starts with just the best wing of the new pond.

The winner's name and notes are **only tested**, as is that the whole name fits its card at four
widths from 320 to 1,280 pixels. So is that the question names the one who'll come, even if another
tab breeds a better while it's open, and that the question closes by itself, splitting nothing, once
another tab has left that slate.

### Nobody is lost to one click

The Pond tray has cards for the starting pond, the pinned, and anyone else from an earlier brood who
isn't in the drawer. One of those last who isn't a parent is marked "leaving". It takes none of the
eight pins, and pinning it or choosing it as a parent takes the mark off.

It's **proved** that, until you move to the next slate:

- nobody leaves the pond except when a brood is raised
- the starting pond, the pinned, the parents and the drawer then stay, and everyone else goes
- everyone in the pond belongs to some tray, and nobody is in one twice
- someone is leaving just when it's from an earlier brood, and isn't pinned, a parent or in the
  drawer.

Which tray has each card is **only tested**, and so is their order: a new card goes just before the
starting pond's, and the rest keep their order.

A press of "Raise a brood" that's made before this tab's last brood has finished fading in does
nothing, then or later, however slow the device. That's **only tested**: by finger, mouse and keyboard
in a Chromium that's slowed up to ten times, and by a double tap at up to sixteen.

### Scrolling never changes the game

While a finger is on a slider, its label and the forecast follow it, but the water is only set when
the finger lifts. It's left as it was if that touch scrolled the page, stopped it gliding or was
interrupted. The mouse and the keys set it at once. That's **only tested**, with emulated touch, as is
that a swipe from a card or a button changes nothing.

### The game can be won

A young whose nine traits all match the fossil's always has 95% or more. This is **checked on every
brood**, and it's **proved** that no brood skips the check. Where a region has only a few cells,
chance can hold such a twin under the goal, and then it's reared again. After 40 misses in a row,
the code panics and no brood is raised. That misses are rare is **only tested**, on real slates. In
a one-off search of the first 3,000, the worst was slate 1772, where one mesh in thirteen misses.

That the goal can be reached in good time is **only tested**: a scripted keeper wins each of the
first four slates within 30 seasons. So is the wording of a wing's notes.

### The forecast gives the true odds of the next brood

With both parents chosen, it shows their copies of each gene against the fossil's, and how many young
in four would fall under, match and go over each trait in the chosen water. It gives the chance of a
twin, for one young and for the brood. It stores nothing, and changes no inheritance, wing or score.

It's **proved** that:

- each gene's odds count the four ways of taking one copy from each parent
- no young of the brood that's then raised turns out in a way that had no chance, in any trait, and
  none is a twin when there was to be no twin
- a twin's chance is the product of the nine chances of a match, and the brood's is the chance of at
  least one in eight, rounded down to a tenth of a percent.

That those four ways are equally likely, and that each gene is passed on by itself, is **only
tested**, by breeding. So are the odds for grain, the one trait that has no gene, and that the page
follows each change of parent or water, in every tab.

### A trait is out of reach just when no descendant could match it

Where no young could match a trait, the forecast gives the first reason that's true:

1. **Change the water.** It offers the setting with the best odds, or the lower on a tie.
2. **In a later brood.** Descendants of just these two could match it, in some water.
3. **Out of reach.** It names the three best-scoring carriers of the fossil's form in the whole
   pond, with the elder first on a tie, and marks any who's leaving. A click on a name shows that
   one's card.

It's **proved** that the reason, the setting and the carriers follow those rules, that someone is
always named, and that a setting leaves the other slider alone. So is that no descendant of just
those two, in any generation or water, matches a trait that's out of reach. For each trait that's in
reach, it's **proved** that some grandchild could match it in the right water.

Once a parent is chosen, each card of the other sex says how many traits are in reach with that
parent. That count is **only tested**, as are the "leaving" mark and what a click on a name or a
setting does.

### The controls stay in view

At 1280 by 800 and 1366 by 650, the water, the twin's chance and "Raise a brood" are always in view.
One click shows the whole forecast, together with those and at least four cards. At 390 by 800 the
forecast is next to the water, in type of at least 11 pixels, and a card stays in view when its wing
is tapped. No card moves when its figure appears. All that is **only tested**, and the type's size
just by the height of its lines.

### Wings can be compared in a high-contrast theme

With forced colours, dark or light, the light table and the cards' wings keep their own backgrounds.
The fossil's mesh is blue and the living wing's rust, as their marks in the key are. A card's dot is
full for a trait that matches, half full for one that's near, and otherwise empty. Text and buttons
follow the theme.

It's **only tested**, on pictures of Chromium's two themes, that both meshes, the dots and the pins
stand out by 3:1, that the key matches, and that nothing else on the main screen fades away. How full
each dot is was checked by eye.

## Choices where the brief was silent

- There are eight genes, each with three forms. Two copies add up, and nothing mutates.
- No two meshes are alike, so even the fossil's twin scores about 98%. That's why the goal is 95%.
- The starting pond, the drawer, the current parents and up to eight pinned dragonflies can always
  breed. The rest fly off when the next brood is raised.
- A slate's number decides its fossil and its starting pond, so those are the same for everyone, but
  for a winner's place.
- A winner that has 95% against the new fossil too has won that slate, and can come along again. It's
  still "Old Violet".
- In the drawer, a winner's ticket says "wild", as anyone's from the starting pond does.
- A new slate opens on the Pond tray, in every tab.
- The key shows a wing's colour only in the views that draw it in that colour.
- On a wide screen, "Forecast" opens it between the light table and the notes, until it's pressed
  again or the page is reloaded. The light table shrinks if it has to. In one column it's always
  open.
- The line about a twin also counts the traits that are out of reach, so that's seen with the
  forecast closed.
- A carrier's name stays in the open tray if its card is there. Otherwise it opens the first of
  Pond, Brood and Drawer that has it.
- A carrier from the latest brood isn't marked "leaving", just as its card isn't.

## Limits

- Starting again after a refused save goes to slate 1, whichever slate that save was on.
- An edited save can have any slate number, lower figures in its logbook or, with a forged checksum,
  any score. Cheating doesn't matter in a game for one.
- If another tab saves while this one has moves that it couldn't save, the stored game is the other
  tab's. This one plays on unsaved, and says so, until it's reloaded.
- A browser that's killed may lose its last minute of play.
- An earlier version of the page doesn't know who's leaving, and loses them if it saves the game. It
  keeps a winner, but under the name of the one whose place it took.

## The code

- `site/src/rules/` has no vars or views. `genes` and `traits` lead to a `frame` of main veins, whose
  panels `growth`, `voronoi` and `weld` fill with cells. `mesh` checks them, and `tiling` has that
  proof. `survey` and `likeness` judge a `wing`, `pond` is the game, `trays` lists its cards, and
  `save` writes and reads it. `forecast` has a pair's odds, `advice` the reasons, and `descent` the
  proof about what's out of reach.
- `site/src/game.stet` has the state, and `site/src/views/` draws it.
- `test/` has scripts that drive the built page in Chromium, for a slow processor, a gliding page and
  forced colours, which Stet's page tests don't have.
- A save holds each wing's genes, water, seed and score, and not its cells. So a change to how wings
  grow or are judged has to leave saved wings growing and scoring as they did. The test of
  `site/src/golden/first_release.json` fails if a change moves any score in that game.

The page uses Stet's look, zoomable, data_table, tabs, dialog, toasts, tooltips and icons. The
logbook and the forecast are data_tables. The regions and the traits in a wing's notes aren't, since
they're small fixed sets of tiles with nothing to sort, and as rows they wouldn't fit under the
light table.
