# Carbon Layup Notation

This is a page for people who build bicycle frames from carbon fiber. You write down a tube's layers
in a short code. The page draws the tube's wall, lists the pieces to cut, and estimates its weight
and stiffness.

- A **ply** is one layer of fiber, wrapped once round the tube. Its angle is measured from the
  tube's axis, so 0° runs along the tube and 90° goes round it. A **patch** covers only part of the
  tube's length.
- A **mandrel** is the form that the plies are wrapped on. Its diameter is the tube's bore.
- A **layup** is the order and the angles of a tube's plies, from the mandrel outward.
- A **zone** is a stretch of the tube that has the same plies all along it. It's **balanced** if
  each slanted ply has a partner of the same material at the opposite angle, so that it won't twist
  under a pull.
- A **frame** is all of your tubes, and the materials that they share.

## Your first tube

The page is written in Stet, whose pages are experimental. With Node 22.15 or later, run this and
open http://127.0.0.1:8080.

    stet run --watch

The page starts with three sample tubes.

1. Click "New tube".
2. Type this under "Layup":

       [+-45/0]s
       HM 0 @0..120

   The first line lays +45°, −45° and 0°, and the `s` mirrors them. Those six plies are of the first
   material, SM. The second line adds a patch of the stiffer HM over the first 120 mm.
3. Enter 500 in "Length" and 30 in "Mandrel", and press Tab after each. Leave "Overlap", which is
   the extra width for a ply's seam, at 5.

The tube weighs **61.4 g**, and **2 of 2** zones are balanced. Zone A, under the patch, has a wall
of 0.85 mm, and zone B has 0.75 mm. This is the cutting list:

| Ply | Angle | Material | Lay at | Length | Width |
|-|-|-|-|-|-|
| 1 | +45° | SM | 0–500 mm | 500 mm | 99.7 mm |
| 2 | −45° | SM | 0–500 mm | 500 mm | 100.5 mm |
| 3 | 0° | SM | 0–500 mm | 500 mm | 101.3 mm |
| 4 | 0° | SM | 0–500 mm | 500 mm | 102.0 mm |
| 5 | −45° | SM | 0–500 mm | 500 mm | 102.8 mm |
| 6 | +45° | SM | 0–500 mm | 500 mm | 103.6 mm |
| 7 | 0° | HM | 0–120 mm | 120 mm | 104.3 mm |

Click "Download CSV" or "Print" to take it to the bench. Click a ply to find its code, or a zone to
see it peeled back. To see a fault, change `HM 0` to `HM 30`. The page then says "Zone A (0–120 mm)
is unbalanced. Ply 7 (+30° HM) has no partner."

The materials that come with the page have typical figures only. Before you cut anything, click each
one and enter the figures from your own data sheets.

## What is proved, and what is only tested

The page reads a code as plies, and works out a *report* from them. That has the pieces to cut, the
zones, and the *crowded places*, where too many plies end together. It's only tested that a code is
read as the right plies, and that the page shows the right report. Tapers, their bends and the trim
are explained in the reference.

### Proved

These hold for every tube and all materials, in any call that returns.

- If a code is read and the taper fits, the report is of that very tube and its mandrel, and has the
  plies that were read. Otherwise no report is made. (`report.stet`)
- A taper is refused just when it has no length, is off the tube or is too steep, and never if the
  tube is straight. (`mandrel.stet`)
- Whatever is read is within the limit on plies, and each ply is of a listed material and on the
  tube. Only a patch stops short of an end. (`notation.stet`)
- Once they've been read, repeats and mirrors expand to exactly the written order. (`stack.stet`)
- Once a patch's numbers have been read, its steps move just the edges that aren't at an end of the
  tube, by the given distance. They're refused just when a ply would have no length or would hang
  off the tube. (`patch.stet`)
- Every ply is in the cutting list once, in the order that it's laid. Its piece has a width at each
  end, and at each of the mandrel's bends that's strictly between them. (`cutting.stet`)
- Each width goes round the mandrel at its own place, over the thickest wall anywhere beneath the
  piece, with the whole overlap. A tenth of a millimeter less wouldn't. (`cutting.stet`)
- A piece that's cut straight between its widths is wide enough all along, trim included. It's never
  narrower than one that it wholly covers, except where the mandrel is smaller.
  (`proofs/cutting.stet`)
- A piece runs on by the trim at just those ends of the tube that its ply reaches. So with the ends
  sawn off, or with no trim, it lies exactly where its ply does. (`cutting.stet`,
  `proofs/cutting.stet`)
- The trim changes only the pieces. It never changes the plies, the mandrel, the crowded places, the
  zones or their weight, stiffness and balance, or a mistake in the code or the taper.
  (`report.stet`)
- Each of the list's rows has its piece's number, material, angle, place, length and widths, and the
  greatest of those. The CSV writer is given the headings and then each piece's cells once, in seven
  columns for a straight tube and fourteen for a tapered one. (`cut_sheet.stet`)
- Zones cover the tube with no gap or overlap, and only divide where a ply starts or stops. Each has
  just the plies that are there, and its thickness is the sum of theirs. (`zones.stet`)
- A zone is called balanced only if its slanted plies pair off, one to one, with plies of the
  opposite angle and the same material, at every millimeter of it. It's called unbalanced just when
  they don't, and the plies that are left over are the outermost of their kind. (`balance.stet`)
- If too many plies end within the set distance, anywhere on the tube, each of those edges is in a
  crowded place. A place runs from an edge to an edge, and only covers stretches where too many end.
  No two overlap. The code to underline is just the patches of the plies that end in one.
  (`crowding.stet`, `findings.stet`)
- A tube that has plies gets one fault for each crowded place, and for each zone that's unbalanced
  or bare. So it has none only if every zone is balanced and no edge is crowded. (`findings.stet`)
- Adding, changing or removing one tube or material leaves the others as they were, and the first
  material can't be removed. (`frame.stet`)
- Opening a file, or going back to the samples, replaces the frame only after a yes. This relies on
  Stet's experimental model of a page. (`app.stet`)
- The section's scale makes every ply at least 4 pixels tall, unless the section is at its limit of
  2000. A very short patch can still be too narrow to click. (`section.stet`)

### Only tested

Everything else is at most tested, including that the page doesn't panic or hang.

- **Reading a code** is compared with plies that are laid by hand, on generated layups in every
  spelling. That covers which codes are refused, where each ply is written, and the advice on what
  strays after a patch (`spellings.tests`).
- **Weight and stiffness** are compared with sums done by hand, the textbook formula for one slanted
  ply, and a ply-by-ply model on generated tubes (`estimates.tests`). No real tube was measured.
- **What's drawn, listed and underlined** is read back from the page, and compared with one long
  tube's report (`read_back.tests`). The summary, the materials' totals, the CSV's own text, the
  reason that a taper is refused, the guide and all other wording have examples.
- **Out-of-date results** have generated tests of what can be printed or downloaded
  (`list_on_offer.tests`), and tests of where their mark is (`mark_in_view.tests`). After each
  event, every page test checks that unmarked results are for the code that's shown, and for the
  saved sizes or newer ones (`results.stet`).
- **Saving** has tests that just what's typed is saved, and to the open tube. Others check that a
  replaced frame leaves nothing behind (`leftovers.tests`), and that one of the browser's tabs
  doesn't spoil another's work (`two_tabs.tests`).
- **Printing** is tested with Chromium's own Print. test/paper.py prints 200 plies to A4 sheets,
  straight, tapered and trimmed, and finds each row once. How the rest of a printout falls on the
  sheets isn't tested.
- **The list's fit** is tested with the widest list that the limits allow, in one font. No figure or
  material code is cut off, or has to be scrolled to sideways, on paper or in a window of 320 pixels
  or more (`cutting_list.tests`).

The page has only been tried in Chromium. A phone's keyboard and zooming with two fingers weren't
tried.

### Checked as it runs

A typed figure, a saved frame or a file is refused if a number is out of range. Whenever a frame is
read or changed, it's checked to have a tube and a material, and no id or material code twice.

## Reference

### Writing a layup

| Code | Means |
|-|-|
| `0/45/90` | Three plies. A comma or a new line works as `/` does |
| `±45`, `+-45` or `+/-45` | +45 and then −45 |
| `∓45`, `-+45` or `-/+45` | −45 and then +45 |
| `0x3`, `[0/90]2` | Repeats. `×`, `*` or `_` works as `x` does, and a count with none has to touch its bracket |
| `[0/45]s` | A mirror: 0/45/45/0. `_s` is the same |
| `[0/45/90]o` | A mirror about the last ply: 0/45/90/45/0. `_o` is the same |
| `[0/90]2s` | Shorthand applies from left to right, so this repeats and then mirrors |
| `HM [0/90]` | A material. A ply that names none is of the first in the list |
| `[±45]2 @40..120` | A patch, in mm. `mid` and `end` work too, as in `@end-80..end`. `mid` rounds down, so it's 300 on a tube of 601 mm |
| `0x3 @0..90 step 15` | Each ply is 15 mm shorter at any edge that isn't an end of the tube. `step 15 per 2` goes two at a time, and `step -15` grows |
| `# note` | A comment |

- A mirror, a material or a patch applies to just one ply, pair or group. So `0/45/90s` is
  0/45/90/90, and `HM 0/45` has one ply of HM. Put brackets round a whole stack.
- Angles and positions are whole numbers, and −90 is read as 90.
- A tube may have 200 plies, and brackets may go 12 deep. A patch has only one step, and can't be
  inside another.
- Capitals don't matter, `( )` work as `[ ]` do, and a lone `-` may be written `−`. An angle may end
  in `°`, and a material in `:`. But `±45o` is +45/−45/+45, even if the `o` was meant for a degree
  sign.
- Outside a comment, a comma with a digit directly on each side is refused, since it could be part
  of a number, as in `±22,5` or `@0..1,000`. So write `0,45,90` as `0, 45, 90`.
- An angle of two or more digits that begins with 0 is refused, with or without a sign, since
  `[0₂/90]s` often pastes as `[02/90]s`. Write `[0x2/90]s`. Counts and positions may begin with 0.

### A tube's sizes

A tube may be 3 m long. "New tube" starts with the open tube's sizes, taper included. A size is
saved as its field is left, so it's lost if the page is closed first. Printing or downloading counts
as leaving the field. Any other click that leaves it can miss, since the materials move if the list
of faults changes, and the results move if the taper or the trim does.

Decimals may follow a point or a comma. But a comma that could mark thousands, as in `31,750`, is
refused, and the field says why. Write `31.750`.

**The taper.** The mandrel keeps its first diameter up to "Taper from", widens or narrows evenly
until "Taper to", and has "End ⌀" after that. A blank place means that end of the tube, and a place
that isn't an end is a *bend*. If the end diameter is blank, or equals the first, the tube is
straight and the places have no effect. A taper's outline is drawn under the section, with its
diameters and bends.

To fit, "from" must be before "to", "to" must be on the tube, and the diameter may change by at most
1 mm in every 5 mm. That's judged as you type, and what's wrong is said beside the fields. A taper
that doesn't fit is still saved.

**The trim.** A tube is laid up too long, and "Trim" is how much is sawn off each end once it has
cured. It's from 0 to 100 mm, and is 0 in the samples. The tube's length, the positions in its code
and its taper, and the pictures are all about the finished tube. The mandrel runs on past each end
at that end's diameter, so a taper that runs to an end has a bend there.

**The rule for edges.** A place is crowded if more than 2 plies end within 5 mm, and "Most ending"
and "Within" change that for each tube. Plies that start count as well as those that stop. The
tube's own ends don't count, and nor does a bend.

### The cutting list

- A width is one wrap at the middle of the ply's thickness, plus the overlap. A patch on a thin
  stretch can be narrower than an earlier one on a thick stretch.
- On a taper, each width is given with its distance from the piece's own start. Center the widths on
  one line, and cut straight from each to the next. Lengths and angles are taken along the axis,
  with no allowance for how fibers drift round a cone.
- On screen, on paper and in the CSV, a piece's length includes the trim. Its place is measured from
  the finished tube's start, as in `−20 to 640`. The note under the list says how much is sawn off,
  if anything is.
- A picked ply's place is on the finished tube, but its cut length and its
  widths' distances include the trim.
- The list sorts by a piece's greatest width. A material's total is the area of its pieces as cut.
- A tapered tube's CSV has `At 1 mm,Width 1 mm` up to `At 4 mm,Width 4 mm` in place of `Width mm`,
  with the unused ones empty.

### Weight, stiffness and balance

- Weight is for plies that are just one wrap and the overlap, and follows the diameter all along a
  zone.
- Stiffness is from classical laminate theory, for a round, thin tube that's taken as straight at
  each place, and leaves out the seams. The whole tube's takes each short stretch as a spring in a
  row, at its own diameter. No figure says anything about strength.
- The zones' table gives the stiffness in a pull (EA), in bending (EI) and in twisting (GJ) at a
  zone's start and then at its end, or once if the diameter is the same at both. It sorts by the
  lower figure, and the strip under the section shows the lower EA.
- A woven ply at 45° needs a −45° partner like any other. A stretch with no plies is called bare,
  and not balanced.

### When the results are out of date

While the code has a mistake, one of the nine number fields is refused, or the taper doesn't fit,
the results are marked out of date. No cutting list can then be downloaded or printed, even by the
browser's own Print. The mark names the first refused field. It stays in the window for as long as
any of the results do, moves nothing, and covers no field. Opening another tube drops what was
refused.

While a taper doesn't fit, the code's faults are still listed and underlined, but no ply can be
picked once it's saved. As a saved one is mended, any results that are on the page follow what's
typed.

### Saving, files and undo

- The page has no server. Your frame is saved in the browser, and the ⋯ menu saves it as a file. A
  browser that's killed can lose the last minute's changes, with no notice.
- Opening a file or going back to the samples replaces the frame in all of the browser's tabs, and
  nothing that was typed for the old one is kept. A refused or unsaved size is dropped, a material's
  form closes, and every kind of undo ends.
- A file that leaves a figure out is refused, unless that's the trim or one of the taper's three. So
  older files and saved frames open as straight tubes with a trim of 0. Unknown fields are ignored
  with no notice, so a misspelled trim or taper is left out.
- A file or a saved frame still opens if a tube's code has a mistake or its taper doesn't fit, and
  that tube shows what's wrong.
- If the saved frame can't be read, the samples are shown with a warning. The old text isn't offered
  as a download, but the next change moves it to "frame.unread" in the browser's storage.
- Removing a material asks nothing. A tube that uses it shows a mistake when it's open.
- Removing a tube or a material can be undone for ten seconds, unless the page is reloaded. The
  editor's or a field's own undo ends when another tube is opened, or another tab rewrites its text.
- The browser's tabs share the frame, and each keeps its own open tube. A material's form follows
  another tab's changes, except in the fields that have been typed in.
- A page from before tapers or trims, if it's still open in another tab, drops them when it next
  saves. If any older page replaces the frame, the other tabs take that for an edit, and keep a
  refused size or an open form.

## The code

    stet test           # needs Chromium
    stet test --scripts # also prints to PDF, and needs Python 3.10 or later
    stet prove
    stet release        # writes the site to site/dist

In site/src, rules/ has the rules, rules/proofs/ their longer proofs, drawing/ the geometry, and
views/ the views, which app.stet puts together. The state is in four files:

- workshop.stet has the saved frame, the open tube and undo.
- sizes.stet has the sizes that are being typed.
- results.stet decides which results are shown, and why they're marked out of date.
- selection.stet has the picked ply and the open zone.

The editor is extra/code_view's `CodeField`, the tables are extra/data_table, and the tabs, menu,
dialogs, toasts and tooltips are Stet's widgets. These parts were left:

- extra/zoomable, since the section grows to keep each ply clickable, and the table has every zone.
- extra/panes, since the two columns have to become one on a phone and on paper.
- extra/undo, since the editor has the browser's own undo, and a removal has Undo in its toast.
- uploads, since a frame's file is read in the page, from a menu item, and is sent nowhere.
