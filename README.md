# duct

A ventilation unit often needs a one-off adapter between a rectangular outlet and a round duct. This
command makes the flat patterns from which a shop cuts and folds that adapter.

You give it both openings, their offset and tilt, the metal's thickness and the size of your sheet. It
divides the surface into narrow triangles, and lays them flat at their true lengths. It makes one piece
if that fits your sheet, or else two, or else four. Each piece gets a full-size SVG drawing, with bend
lines, angles, collars, seam laps and a table of bends. You also get a small view of the finished
adapter and, if you have no plotter, tiles to print on office paper.

## Running it
From the top of the project, build the program, and then run it with a folder for the drawings:

    stet build
    tmp/main tmp/hood --rect 400x300 --round 250 --height 300 --offset 120,-45 \
      --tilt 20 --toward back --thickness 0.8 --sheet 1000x600

It saves three drawings in tmp/hood, and prints this summary:

    400x300 to Ø250, height 300, offset 120,-45, tilt 20° toward back, 0.8 mm metal
    2 pieces for a 1000x600 sheet
      piece-1.svg  700.1x394.5, 29 bends, from A (front) to B (back, lap)
      piece-2.svg  601.5x496.3, 29 bends, from B (back) to A (front, lap)
      view.svg     the finished adapter

Each piece is fitted to a sheet by itself, so two pieces may need two sheets.

Measure in millimeters, with the rectangle lying on the bench and the round opening above it. You have
to give each option that has no default.

| Option | What it gives | Default |
|-|-|-|
| `--rect WIDTHxDEPTH` | inside size of the rectangle: left to right, and front to back | |
| `--round MM` | inside diameter of the round opening | |
| `--height MM` | from the rectangle up to the round's center, without collars | |
| `--offset RIGHT,BACK` | from the rectangle's center to the round's | 0,0 |
| `--tilt DEGREES` | how far the round duct leans from upright, up to 90 | 0 |
| `--toward SIDE` | `front`, `right`, `back`, `left`, or degrees: 0 is right, and 90 is back | right |
| `--thickness MM` | of the metal | |
| `--sheet LENGTHxWIDTH` | the sheet that each piece has to fit | |
| `--rect-collar MM`, `--round-collar MM` | depth of each collar, or 0 for none | 25 |
| `--lap MM` | width of each seam's lap | 12 |
| `--tolerance MM` | how far any length may be off. A finer one makes more bends | 0.5 |
| `--seam SIDE` | put a seam up the middle of the `front`, `right`, `back` or `left`, unless that takes more pieces | the program chooses |
| `--paper SIZE` | also save tiles for `A4`, `A3`, `letter`, or two lengths from 200 to 2000, such as `610x914` | no tiles |

A run replaces the folder's piece-1.svg to piece-4.svg, view.svg and tiles.html, and removes those
that it doesn't make. A job that's refused leaves the folder as it was. The command exits with 1 if the
adapter can't be made or needs over 300 tiles, with 2 for a wrong option, and with 3 if the drawings
can't be saved. If only the summary can't be written, it exits with 101.

## Choosing the seam's side
A seam runs up the middle of a flat side, so that its lap lies flat, and the program favors short ones.
To keep a seam away from a wall or the underside, name another side, as in `--seam left`. One piece
then has its seam there, and two pieces have one of their two there, even if that makes them uneven.
Four pieces have a seam on every side anyway. Letters and pieces still count from the front, so your
seam needn't be A.

**The option never adds pieces.** If a seam on your side would take more, you get the usual pattern
and a note. If it names the sheet, a larger one would help. With `--sheet 1000x800 --seam left`, the
first example ends with:

    note: no seam is on the left, since with one there it can't be made in 1 piece for this sheet

A job that's refused without `--seam` is refused in the same words with it, even for too many tiles.

## When a piece would overlap itself
Laid flat, a low adapter is nearly a whole ring, so its ends can run into each other. So can deep tabs
around a small opening. **No sheet cures that.** If it costs you pieces, or the seam that you asked for,
the summary says so:

    note: no sheet would allow fewer pieces, since one would overlap itself
    note: no seam is on the front, since with one there a piece would overlap itself

To cure an overlap, try one of these:
- Make the `--lap` narrower. An adapter from 1150x800 to Ø160, 80 high in 2 mm metal, takes two pieces,
  but only one with `--lap 6`.
- Make the `--round-collar` or the `--rect-collar` shallower, or give 0 for none.
- Ask for a finer `--tolerance`. That makes narrower tabs, which now and then helps.
- Add more `--height`, if you have the room.

## Reading a pattern
The drawing shows the **inside** of the adapter. Print it at 100%, and check the 100 mm bar.
- Cut the black outline, which is alone in the SVG group `cut`.
- Bend blue lines up, toward you, and red lines down. `3: UP 7.12° · 338.7` means that bend 3 is
  7.12° from flat, on a line that's 338.7 mm long.
- The body's bends are numbered `1`, `2`, …, the rectangular collar's folds `C1`, `C2`, …, and the
  round collar's tabs `T1`, `T2`, …. Each series runs from the seam after "from" in the piece's
  summary line to the seam after "to".
- The table below the footer, in the SVG group `bends`, gives each one's angle and length in 3.5 mm
  type. A label that would be under 2.5 mm shows just its number, so look that up in the table.
- The tabs' lengths are rounded so that they add up: from T1 to any later tab, the figures give those
  lines' true total, to the last digit. So equal tabs may be marked 27.3 and 27.4.
- **On a very narrow panel even the number is tiny,** so count from a neighbor or from the seam. It's
  under 2.5 mm if a triangle beside the bend is under about 5.5 mm wide, if the bend is under 25 mm
  long, or if a tab has less room than about 3 by 6 mm.
- Green lines are only marks. Put each `LAP` inside the edge that has the same letter, with that
  edge on the green line.

## Printing on office paper
With `--paper A4`, the first example also saves tiles.html, and the summary counts its tiles:

      tiles.html   17 tiles on A4 paper, portrait

The whole job is portrait or landscape, whichever takes fewer tiles, and a tie is portrait.

Open that file in a browser, and print it at 100% on one side of the paper, with no added margins,
headers or footers. Each piece has a guide, and then its tiles, row by row.
1. Check the two 100 mm bars on the tiles.
2. Lay them out as on the guide's map. Each margin names the tiles that it joins. Where there's no
   metal, there's no tile.
3. Where two tiles meet, cut one along its dotted trim line. Lay it over the other so that both
   crosses match, and tape it down.
4. Measure between the centers of the two rings, and compare that with the guide's check length.

The guide also has the key and the piece's whole table of bends.

## What's proved, and what's only tested
A rule that's *proved* holds for every job, in every run that doesn't crash. One that's *checked on
every run* is tested by the program itself, before it saves anything. One that's *only tested* has been
tried on examples and on generated jobs.

A *plan* says which sides have a seam, and which edge of each seam has the lap. It *fits* if each piece
lies within the sheet, at the angle that the program picks for it, and its outline doesn't cross itself.
The *usual* plan is the one that you get without `--seam`.

### The three rules of SPEC.md
| Rule | Where it stands | What's only tested |
|-|-|-|
| Every line matches its length on the finished piece, within the tolerance. | This is **checked on every run**, and isn't proved. Each edge and diagonal of each triangle, collar and lap is within 0.001 mm of its length on the program's model of the adapter. | Only tests show that the model is the adapter that you asked for, that its round opening is within the tolerance, and that the SVG has those lengths. |
| The adapter is split into two or four only when fewer pieces won't fit the sheet. | This is **proved** of the plan. You get the fewest pieces of any plan that fits: one, two or four. | Only tests show that no other angle on the sheet would do better, and that two edges are rightly judged to cross. |
| Each seam has exactly one lap and two matching letters. | This is **proved** of the plan. Each seam has one lap, and a letter of its own on both edges. | Only tests show that the drawings have those laps and letters, on the right edges. |

### Also proved
These are rules about what the program chooses and saves. No proof looks inside a drawing or a message.
- Each quarter of the adapter is in exactly one piece, and the chosen plan fits.
- A job is refused for its sheet or for an overlap only if no plan fits, and for an overlap only if
  every plan has one. `--seam` never changes those two refusals.
- `--seam` puts a seam on your side whenever that fits without more pieces. Otherwise, or if there's one
  there anyway, you get the usual plan.
- An overlap is found to rule out fewer pieces just when every plan with fewer (one or two) has one. It's
  found to rule out your seam just when every plan with as many pieces and a seam there has one.
- The search for an overlap misses no pair of edges that the program judges to cross.
- Each bend and collar fold gets a number of its own, in order. Dividing the table into columns and
  pages keeps every entry, in order.
- Of the two ways to turn the paper, the one with fewer tiles is chosen, and a tie is portrait. A
  pattern has too many tiles just when both ways take over 300.
- A piece's tiles are listed row by row, with none twice. If one has another as its neighbor, the
  reverse is true too, and they have the very same border.
- A job exits with 0 only if each piece's drawing and the view were saved.
- Tiles are saved just when you give `--paper`, and are made from the same pieces. The paper never
  changes the split or the other drawings.
- Nothing is written or removed unless the pieces fit and their tiles are within the limit.
- No drawing is written until the folder has been locked, and the earlier drawings and tiles removed.

### Only tested
Tests check the following rules, but nothing proves them.

**The choice of plan**
- The plan that's preferred among those with the fewest pieces is the one that NOTES.md describes.
- Edges are rightly judged to cross. Those that only touch don't count.
- The sheet that a refusal suggests is large enough.
- With `--seam`, the usual plan's tiles have to be within the limit too.

**The drawings.** src/inspection.tests reads each SVG back, cuts it along its lines, and measures the
panels against the job. It's run on a few saved jobs, and on generated jobs of shop sizes with any plan.
- The panels cover the adapter once, show its inside, and don't overlap on the sheet.
- Each bend has the right style, number, angle and length, and the tabs' figures add up.
- Collars and laps are as deep as was asked, unless they come to a point.
- Each label is on the right panel, and as large as it should be. Everything is on the page, and the
  table covers nothing.

Other tests fold a drawing by its labels, which has to make the adapter and not its mirror image. Marked
angles are rounded, so generated jobs are held to 1 mm, whatever their tolerance. They also check that
each corner has the fewest edges allowed, that the bar is 100 mm long, and that the key matches the lines.

**The tiles.** src/page_inspection.tests reads tiles.html back, and compares it with the pieces' SVGs,
for a few jobs and for generated jobs and papers.
- Just the cells with metal get tiles, and each tile shows its part of the pattern at full size.
- Tiles that meet name each other, and have a trim line and matching crosses.
- The guide has the whole table, a true map and the right check length.
- No ink is near the paper's edge, and none is cut off by the box that a page is printed in.

A script also checks that Chromium prints each page on one piece of paper of the right size.

**The command**
- The options are read as this page says, and openings that would collide are refused.
- The summary, its notes, the refusals' words and the view are right.
- The files have the right names, and a folder whose path ends in `/.` is found.
- A job that's refused for its options or its openings leaves the folder alone too.
- The lock is held to the end, and the folder never holds drawings or tiles of two jobs, even if the
  disk or the power fails, the run is killed, or two runs share it.

### Not checked
No pattern has been tried on paper or in metal, and no browser but Chromium has printed the tiles. A
browser is slow to print hundreds of tiles with thousands of bends.

The tests estimate the width of text, since the font is the viewer's own. Nothing checks that a bend's
label is clear of the other words on its panel. Coordinates are rounded to 0.001 mm, so a number under
0.01 mm may stray over a line.

To repeat the proofs and the tests, run `stet prove --thorough` and `stet test --thorough --scripts`.
