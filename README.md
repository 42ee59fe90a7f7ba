# duct

Develops an offset, tilted square-to-round duct adapter into flat sheet metal patterns. It divides
the surface into narrow triangles, lays them flat at their true lengths, and writes a full-size SVG
for each piece, with bend lines, angles, collars, seam laps and a table of bends, and a small view of
the finished adapter. It makes one piece if that fits your sheet, or else two, or else four. If you
have no plotter, it also divides the patterns into tiles for office paper.

## Running it
Build it with `stet build`, which writes tmp/main. Then name a folder for the drawings:

    tmp/main tmp/hood --rect 400x300 --round 250 --height 300 --offset 120,-45 \
      --tilt 20 --toward back --thickness 0.8 --sheet 1000x600

    400x300 to Ø250, height 300, offset 120,-45, tilt 20° toward back, 0.8 mm metal
    2 pieces for a 1000x600 sheet
      piece-1.svg  700.1x394.5, 29 bends, from A (front) to B (back, lap)
      piece-2.svg  601.5x496.3, 29 bends, from B (back) to A (front, lap)
      view.svg     the finished adapter

Measure in millimeters, with the rectangle lying on the bench and the round opening above it.

| Option | What it gives | Default |
|-|-|-|
| `--rect WIDTHxDEPTH` | inside size of the rectangle: left to right, and front to back | |
| `--round MM` | inside diameter of the round opening | |
| `--height MM` | from the rectangle up to the round's center, without collars | |
| `--offset RIGHT,BACK` | from the rectangle's center to the round's | 0,0 |
| `--tilt DEGREES` | how far the round duct leans from upright, up to 90 | 0 |
| `--toward SIDE` | `front`, `right`, `back`, `left`, or degrees: 0 is right, and 90 is back | right |
| `--thickness MM` | of the metal | |
| `--sheet LENGTHxWIDTH` | the sheet that each piece has to fit | |
| `--rect-collar MM`, `--round-collar MM` | depth of each collar, or 0 for none | 25 |
| `--lap MM` | width of each seam's lap | 12 |
| `--tolerance MM` | how far any length may be off. A finer one makes more bends | 0.5 |
| `--seam SIDE` | put a seam up the middle of the `front`, `right`, `back` or `left`, unless that takes more pieces | the program chooses |
| `--paper SIZE` | also save tiles for `A4`, `A3`, `letter`, or two lengths from 200 to 2000, such as `610x914` | no tiles |

A run replaces the folder's piece-1.svg to piece-4.svg, view.svg and tiles.html, and removes those
that it doesn't make. It exits with 1 if the adapter can't be made or needs over 300 tiles, with 2 for
a wrong option, and with 3 if the drawings can't be saved. If only the summary can't be written, it
exits with 101.

## Choosing the seam's side
The program favors short seams. To keep one away from a wall or the underside, name another side, as
in `--seam left`. One piece then has its seam there, and two pieces have one of their two there, even
if that makes them uneven. Four pieces have a seam on every side anyway. Letters and pieces still count
from the front, so your seam needn't be A.

**The option never adds pieces.** If a seam on your side would take more, you get the usual pattern
and a note. If it names the sheet, a larger one would help. With `--sheet 1000x800 --seam left`, the job
above ends with:

    note: no seam is on the left, since with one there it can't be made in 1 piece for this sheet

A job that's refused without `--seam` is refused in the same words with it, even for too many tiles.

## When a piece would overlap itself
Laid flat, a low adapter is nearly a whole ring, so its ends can run into each other. So can deep tabs
around a small opening. **No sheet cures that.** If it costs you pieces, or the seam that you asked for,
the summary says so:

    note: no sheet would allow fewer pieces, since one would overlap itself
    note: no seam is on the front, since with one there a piece would overlap itself

These options can cure an overlap:
- a narrower `--lap`. 1150x800 to Ø160, 80 high in 2 mm metal, takes two pieces, but one with `--lap 6`;
- a shallower `--round-collar` or `--rect-collar`, or 0 for none;
- now and then a finer `--tolerance`, which makes narrower tabs;
- more `--height`, if you have the room.

## Reading a pattern
The drawing shows the **inside** of the adapter. Print it at 100%, and check the 100 mm bar.
- Cut the black outline, which is alone in the SVG group `cut`.
- Bend blue lines up, toward you, and red lines down. `3: UP 7.12° · 338.7` means that bend 3 is
  7.12° from flat, on a line that's 338.7 mm long.
- The body's bends are numbered `1`, `2`, …, the rectangular collar's folds `C1`, `C2`, …, and the
  round collar's tabs `T1`, `T2`, …. Each series runs from the seam after "from" in the piece's
  summary line to the seam after "to".
- The table below the footer, in the SVG group `bends`, gives each one's angle and length in 3.5 mm
  type. A label that would be under 2.5 mm shows just its number, so look that up in the table.
- The tabs' lengths are rounded so that they add up: from T1 to any later tab, the figures give those
  lines' true total, to the last digit. So equal tabs may be marked 27.3 and 27.4.
- **On a very narrow panel even the number is tiny,** so count from a neighbor or from the seam. It's
  under 2.5 mm if a triangle beside the bend is under about 5.5 mm wide, if the bend is under 25 mm
  long, or if a tab has less room than about 3 by 6 mm.
- Green lines are only marks. Put each `LAP` inside the edge that has the same letter, with that
  edge on the green line.

## Printing on office paper
With `--paper A4`, the job above also saves tiles.html, and the summary counts its tiles:

      tiles.html   17 tiles on A4 paper, portrait

Open that file in a browser, and print it at 100% on one side of the paper, with no added margins,
headers or footers. Each piece has a guide, and then its tiles, row by row.
1. Check the two 100 mm bars on the tiles.
2. Lay them out as on the guide's map. Each margin names the tiles that it joins. Where there's no
   metal, there's no tile.
3. Where two tiles meet, cut one along its dotted trim line. Lay it over the other so that both
   crosses match, and tape it down.
4. Measure between the centers of the two rings, and compare that with the guide's check length.

The guide also has the key and the piece's whole table of bends.

## What's proved, and what isn't
A *plan* says which sides have a seam up their middle, and which edge of each seam has the lap. It
*fits* if each piece lies within the sheet, and its outline doesn't cross itself. The *usual* plan is
the one that you get without `--seam`.

**Proved,** for runs that don't crash. These rules are about what the program chooses. How it draws
those choices, and how it reports them in the summary or in a refusal, is only tested.
- Each seam has exactly one lap, and a letter of its own on both edges.
- Each quarter of the adapter is in exactly one piece.
- You get the fewest pieces of any plan that fits: one, two or four. A sheet is refused only if no plan
  fits. Each piece is tried at one angle on the sheet, and that no other angle would do better is only
  tested. So is the size of sheet that a refusal suggests.
- `--seam` puts a seam on your side whenever that fits without more pieces. Otherwise, or if there's one
  there anyway, you get the usual plan. The option never changes whether a job is refused for its sheet
  or for an overlap.
- A job is refused for an overlap only if every plan has one, so that no sheet would help.
- An overlap is found to rule out fewer pieces just when every plan with fewer (one or two) has one. It's
  found to rule out your seam just when every plan with as many pieces and a seam there has one. Turning
  those findings into the summary's notes is only tested.
- The search for an overlap misses no two edges that cross. Telling whether two edges cross is only
  tested, and edges that just touch don't count.
- Each bend and collar fold has a number of its own, in order. Dividing the table into columns and
  pages keeps every entry, in order. An entry's words and figures are only tested.
- The paper is turned whichever way takes fewer tiles, and a tie is portrait. A pattern has too many
  tiles just when both ways take over 300. A piece's tiles come row by row, with none twice. Finding
  which tiles are needed is only tested. So is the rule that, with `--seam`, the usual plan has to be
  within the limit too.
- If one tile has another as its neighbor, the reverse is true too, and they have the very same border.
  That every two tiles that meet are found to be neighbors is only tested.
- A job exits with 0 only if each piece's drawing and the view were saved in your folder. Tiles are
  saved just when you give `--paper`, and are made from the same pieces. The paper never changes the
  split or the other drawings. The files' names are only tested, and so is finding a folder whose path
  ends in `/.`.
- Nothing is written or removed unless the pieces fit and their tiles are within the limit. That other
  refusals leave the folder alone is only tested.
- No drawing is written until the folder is locked, and the earlier drawings and tiles are removed. That
  the lock is held until the end is only tested.

Which plan is preferred among those with the fewest pieces is only tested. So is the rule that each
piece gets one lap, if that fits with the same seams.

**Checked on every run,** before anything is written as SVG
- Every edge and diagonal of every triangle, collar and lap is as long on the flat as on the
  adapter, within 0.001 mm.
- Each piece fits the sheet: every point of its outline is on the sheet, and the outline doesn't
  cross itself.

**Only tested**
- The drawings make the adapter that was asked for. src/inspection.tests reads each SVG back, cuts it
  along its lines, and measures the panels against the job. It's run on the files saved for a few
  jobs, and on the drawings of generated jobs of shop sizes, with any plan of seams. It checks that:
  - the lengths are right, and the marked ones and the round opening's circumference are within the
    tolerance;
  - the tabs' figures keep their running total within half a last digit;
  - the panels cover the adapter once, and don't overlap on the sheet;
  - each bend has the right style and angle, and the drawing shows the inside;
  - each side's name, seam letter and lap is on the right panel, and no label leaves its panel;
  - counting lines from the seam gives the table's numbers, each entry has its own line's direction,
    angle and length, and each label is either that line's number or whole and at least 2.5 mm;
  - everything is on the page, and the table's entries are at least 3 mm and cover nothing;
  - on a flat that holds a 40 mm circle, a seam's letter is at least 10 mm, and a side's name 3 mm;
  - collars and laps are as deep as was asked, unless they come to a point.
- Folding a drawing by its labels makes the adapter, and not its mirror image. Marked angles are
  rounded, so generated jobs are held to 1 mm, whatever their tolerance.
- On a few jobs, labels with room are whole, and a number alone is no smaller than the label would be
  without it. A small tab that isn't bent can be an exception (see NOTES.md).
- Each corner has the fewest edges that the tolerance and the limit of 15° allow.
- The page is full size, its bar is 100 mm long, and its key matches its lines.
- The tiles make the whole pattern. src/page_inspection.tests reads tiles.html back, and compares it
  with the pieces' SVGs, for a few jobs and for generated jobs and papers. It checks that:
  - the tiles are those cells in which clipping the outline leaves some area, in order;
  - each is centered and full size, and has every line and label that's within 5 mm of its cell, in
    the same place and style;
  - tiles that meet have a trim line and two matching crosses at least 100 mm apart, and name each
    other, and each has its name, the job's description and the bars;
  - the guide has the whole table, a true map and the right check length, whose ends are ringed;
  - no ink is within 7 mm of an edge, and the words in a margin or a guide cover nothing.
- Chromium prints each page on one piece of paper of the right size. No other browser has been tried.
- The folder never holds drawings or tiles of two jobs, even if the disk or the power fails, the run
  is killed, or two runs share it.
- Reading the options, the limits at which openings collide, the view and the summary.

The tests estimate the width of text, since the font is the viewer's own. Nothing checks that a bend's
label is clear of the other words on its panel. Coordinates are rounded to 0.001 mm, so a number under
0.01 mm may stray over a line. A browser is slow to print hundreds of tiles with
thousands of bends. No pattern has been tried on paper or in metal.
