# The Wing in the Slate

A split slate shows one perfect wing. Breed the dragonflies in your pond until one of them has it.

1. **Compare.** Pick a shed wing to lay it over the fossil on the light table. The notes below it
   score six regions, and say how each trait differs.
2. **Pair.** Choose a mother and a father. The page warns you if neither has a gene that the fossil
   needs, and says who does.
3. **Rear.** Set the food and the warmth, and raise a brood of eight. Food makes the cells finer, and
   warmth draws them out.

Each record goes in the drawer. At 95% the wing flies again, and there's always another slate. The
game is saved in your browser.

It's a page of HTML and SVG, written in Stet. Stet's pages are experimental, and this one has been
tried only in Chromium.

    stet run --watch    # serves the page
    stet test           # runs the tests, some of which need Chromium
    stet prove          # proves the claims
    stet release        # writes the site to site/dist

## The rules that it keeps

### Veins divide a wing into closed cells, with no gaps or overlaps

This is **checked on every wing**, and the check is **proved** to be enough. Cells are grown in
floating point, rounded to whole micrometres, and put through an exact check. In any mesh that passes,
each cell is closed and has an inside, each point of the micrometre grid within the outline is in
exactly one cell, and no point outside it is in any. "Within" means a winding number that isn't zero.

A mesh that fails is thrown away and grown again, as about one in fifteen is. After 40 failures in a
row, the code panics and no wing is drawn. That growing succeeds is **only tested**, on random and
extreme genes. So is that the main veins follow the cells' borders, and that the page draws the mesh
that was checked.

### The stated cell count is exact

The count is the number of cells in that mesh, and it's **proved** that the six regions' counts add
up to it. It's **tested** against Euler's formula for the net of veins, and against the cells that
the page draws.

### Likeness is judged region by region, from shape and spacing

A region's *shape* is the area that it shares with the fossil's, out of the area that either covers,
measured every 0.4 mm along the wing. Its *spacing* compares the mean length and width of its cells
with the fossil's, and loses three points for each percent of difference. Shape counts double, and
the wing's likeness is the mean of its six regions.

It's **proved** that shape or spacing scores 100% just when those measurements are the same, and that
a wing can't reach 95% while any region is under 70%. Taking the measurements, and the scores below
100%, are **only tested**.

### Every fossil is grown from genes in the starting pond

This is **proved**, and a saved game that breaks it isn't loaded. It's also **proved** that, until you
move to the next slate:

- the fossil and the starting pond never change, so no gene can be lost for good
- each of a brood's genes has one copy from the chosen mother and one from the father
- each wing in the drawer has a higher score than the one before, none is ever removed, and none in
  the latest brood scores higher than the drawer's best.

That the game can be won is **only tested**: the fossil's genes reach 95% in the fossil's water, and a
scripted keeper wins each of the first four slates within 30 seasons. The keeper's hints, and all that
the page shows and does, are only tested too.

## Choices where the brief was silent

- There are eight genes, each with three forms. Two copies add up, and nothing mutates.
- No two meshes are alike, so even the fossil's twin scores about 98%. That's why the goal is 95%.
- The starting pond, the drawer, the current parents and up to eight pinned dragonflies can always
  breed. The rest of a brood flies off when the next is raised.
- A slate's number decides its fossil and its starting pond, so those are the same for everyone.

## The code

- `site/src/rules/` has no vars or views. `genes` and `traits` lead to a `frame` of main veins, whose
  panels `growth`, `voronoi` and `weld` fill with cells. `mesh` checks them, and `tiling` has that
  proof. `survey` and `likeness` judge a `wing`, and `pond` is the game.
- `site/src/game.stet` has the state, and `site/src/views/` draws it.
- A save holds each wing's genes, water, seed and score, and not its cells. So a change to how wings
  grow or are judged leaves the scores in old saves out of date.

The page uses Stet's look, zoomable, data_table, tabs, dialog, toasts, tooltips and icons. The regions
and the traits aren't data_tables, since they're small fixed sets of tiles with nothing to sort, and
as rows they wouldn't fit under the light table.
