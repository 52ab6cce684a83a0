# Carbon Layup Notation

A page for frame builders. Write a bicycle tube's carbon layup in shorthand, and see its stepped
lengthwise section, each zone's thickness, weight, stiffness and balance, and a cutting list.

    stet run --watch    # serves it at http://127.0.0.1:8080
    stet test           # needs Node 22.15 or later, and Chromium
    stet test --scripts # also prints to PDF, and needs Python 3.10 or later
    stet prove
    stet release        # writes the site to site/dist

It has no server. Tubes and materials are saved in the browser, and the ⋯ menu saves them as a file.
It's written in Stet, whose pages are experimental, and it has only been tried in Chromium.

## Using it

Type a code, set the tube's size, and enter the figures from your materials' data sheets. Click a
ply to find its code, or a zone to see it peeled back. The cutting list can be printed or downloaded.

While the code has a mistake, one of the tube's nine number fields is refused, or its taper doesn't
fit, the results are marked out of date. No cutting list can then be downloaded or printed, even by
the browser's own Print. The mark stays in the window for as long as any of the results do. It names
the first refused field, and opening another tube drops what was refused.
Printing or downloading counts as leaving a field, so a size that's being typed is saved and used.

A figure's decimals may follow a point or a comma. But a comma that could mark thousands, as in
`31,750`, is refused, and the field says why. Write `31.750`.

Opening a file or going back to the samples replaces the frame in all of the browser's tabs, and
nothing that was typed for the old one is kept. A refused or unsaved size is dropped, a material's
form closes, and every kind of undo ends.

| Code | Means |
|-|-|
| `0/45/90` | Plies, from the mandrel outward. A comma and a space, or a new line, works as `/` does |
| `±45`, `+-45` or `+/-45` | +45 and then −45 |
| `∓45`, `-+45` or `-/+45` | −45 and then +45 |
| `0x3`, `[0/90]2` | Repeats. `×`, `*` or `_` works as `x` does, and a count with none has to touch its bracket |
| `[0/45]s` | A mirror: 0/45/45/0. `_s` is the same |
| `[0/45/90]o` | A mirror about the last ply: 0/45/90/45/0. `_o` is the same |
| `[0/90]2s` | Shorthand applies from left to right, so this repeats and then mirrors |
| `HM [0/90]` | A material, for one ply, pair or group. Otherwise it's the first in the list |
| `[±45]2 @40..120` | A patch of one ply or group, in mm. `mid` and `end` work too, as in `@end-80..end`. `mid` rounds down, so it's 300 on a tube of 601 mm |
| `0x3 @0..90 step 15` | Each ply is 15 mm shorter at any edge that isn't an end of the tube. `step 15 per 2` goes two at a time, and `step -15` grows. A patch has only one step |
| `# note` | A comment |

Angles and positions are whole numbers. An angle is measured from the tube's axis, and −90 is read
as 90. A tube may have 200 plies and be 3 m long, and brackets may go 12 deep. One patch can't be
inside another. Capitals don't matter, `( )` work as `[ ]` do, and a lone `-` may be written `−`.
An angle may end in `°`, and a material in `:`.

Outside a comment, a comma with a digit directly on each side is refused, since it could be part of
a number, as in `±22,5` or `@0..1,000`. So `0,45,90` has to be written `0, 45, 90` or `0/45/90`. Any
other comma separates plies.

An angle of two or more digits that begins with 0 is refused, with or without a sign, since
`[0₂/90]s` often pastes as `[02/90]s`. Write `[0x2/90]s`. Counts and positions may begin with 0. A
saved frame or a file that has either kind of code still opens, and that tube shows the mistake.

## A tapered mandrel

The mandrel keeps its first diameter up to "Taper from", changes evenly until "Taper to", and has
"End ⌀" after that. It may widen or narrow. A blank place means that end of the tube, and a place
that isn't an end is a bend. If the end diameter is blank, or equals the first, the tube is straight
and the places have no effect. Older files and saved frames open as straight tubes.

- **It has to fit.** "From" must be before "to", "to" must be on the tube, and the diameter may change
  by at most 1 mm in every 5 mm. Sizes that don't fit are still saved, and still open. The tube says
  what's wrong beside the fields, and its results are withheld until that's mended.
- **A piece has a width** at each of its ends, and at each bend strictly between them, with its
  distance from the piece's own start. Each is for the mandrel's diameter there, over the thickest
  wall anywhere beneath the piece. Center the widths on one line, and cut straight from each to the
  next. The list sorts by a piece's greatest width, and a material's total is the area of the shapes.
- **The CSV** has `At 1 mm,Width 1 mm` up to `At 4 mm,Width 4 mm` in place of `Width mm`, with the
  unused ones empty. A straight tube's has its seven columns.
- **A bend** starts no zone, and isn't a ply's ending. A zone's weight follows the diameter all along
  it. The table gives EA, EI and GJ at its start and then at its end, or once if the diameter is the
  same at both, and the strip shows the lower EA. The tube's lengthwise stiffness takes each short
  stretch as a spring in a row, at its own diameter.
- **Its outline** is drawn under the section, with its diameters and bends.

## Extra length to trim off

A tube is laid up too long, and its ends are sawn off once it has cured. "Trim" is how much comes off
each end, from 0 to 100 mm. It's 0 in the samples, and in older files and saved frames.

- **A piece is cut longer** by the trim at each end of the tube that its ply reaches. Any other edge
  stays where it is, however near to an end.
- **The mandrel runs on** past each end, at that end's diameter. So a taper that runs to an end of
  the tube has a bend there, and a piece that passes it has a width there.
- **The list, the printout and the CSV** give each piece as it's cut and laid. Its length and its
  material's total include the trim. Its place is measured from the finished tube's start, as in
  `−20 to 640`, and its widths' distances from the piece's own start. The note under the list says
  how much is sawn off, if anything is.
- **Everything else is about the finished tube:** its length, the positions in its code and its
  taper, the pictures, zones, weight, stiffness and faults. The trim changes none of them, and with a
  trim of 0 each piece is just as long as its ply.

## Limits

- **Lengths and angles are taken along the axis,** even on a taper. There's no allowance for how
  fibers drift round a cone.
- **A mirror or a material** applies to just one ply, pair or group. So `0/45/90s` is 0/45/90/90, and
  `HM 0/45` has one ply of HM. Put brackets round a whole stack.
- **`±45o` is an odd mirror,** +45/−45/+45, even if the `o` was meant for a degree sign.
- **Removing a material asks nothing.** A tube that uses it shows a mistake when it's open.
- **A file's unknown fields are ignored,** with no notice. So a misspelled trim or taper is left out.
- **A browser that's killed** can lose the last minute's changes, with no notice.
- **Undo lasts ten seconds.** After that, a reload or a new frame, a removed tube or material is
  gone. The editor's or a field's own undo ends when another tube or frame is opened, or another tab
  rewrites its text.
- **A saved frame that can't be read** isn't offered as a download. The samples are shown, with a
  warning, and the next change moves the old text to "frame.unread" in the browser's storage.
- **A size is saved as its field is left,** so it's lost if the page is closed first. If it changes
  the list of faults, a click that leaves the field can miss, as the materials move. So can a click
  on the results if it changes the taper or the trim, unless that's on Download CSV or Print.
- **A page from before tapers or trims,** if it's still open in another tab, drops them when it next
  saves. And if any older page replaces the frame, the other tabs take that for an edit, and keep a
  refused size or an open form.
- **Balance is one to one.** One ply can't be the partner of two, and a woven ply at 45° needs a
  −45° partner like any other. A stretch with no plies is called bare, and not balanced.
- **Too many** is more than 2 plies within 5 mm, which can be changed for each tube. Plies that start
  count as well as those that stop, and the tube's own ends don't count.
- **The materials that come with the page** have typical figures only.

## Its rules

The page reads a tube's code as plies, and works out a *report* from them: the pieces to cut, the
zones and the crowded places. No code can make a report that breaks the rules on widths, zones,
balance and crowded edges. (`report.stet`)

Two gaps apply to the rules below. It's only tested that a code is read as the right plies, and that
what's shown or printed is the report for the tube as it now stands.

**Proved,** for every tube and all materials:

- If a code is read and the taper fits, its report is of that very tube and its mandrel, and has the
  plies that the code was read as. Otherwise no report is made. (`report.stet`)
- A taper is refused just when it has no length, is off the tube or is too steep, and never if the
  tube is straight. Which of those reasons is given is only tested. (`mandrel.stet`)
- Whatever is read has at most 200 plies, each of a listed material and on the tube. Only a patch
  stops short of an end. (`notation.stet`)
- Once they've been read, repeats and mirrors expand to exactly the written order. (`stack.stet`)
- Once a patch's numbers have been read, its steps move just the edges that aren't at an end of the
  tube, by the given distance. They're refused just when a ply would have no length or would hang
  off the tube. (`patch.stet`)
- Every ply is in the cutting list once, in the order that it's laid. Its piece has a width at each
  end, and at each bend between them. (`cutting.stet`)
- Each width goes round the mandrel, over the thickest wall beneath the piece, with the whole
  overlap. A tenth of a millimeter less wouldn't. A piece that's cut straight between its widths is
  wide enough all along, trim included. (`cutting.stet`)
- A piece is never narrower than one that it wholly covers, except where the mandrel is smaller.
  (`cutting.stet`)
- A piece runs on by the trim at just those ends of the tube that its ply reaches. So with the ends
  sawn off, or with no trim, it lies exactly where its ply does. (`cutting.stet`)
- The trim changes only the pieces. It never changes the plies, the mandrel, the crowded places, the
  zones or their weight, stiffness and balance, or a mistake in the code or the taper.
  (`report.stet`)
- Each of the list's rows has its piece's number, material, angle, place, length and widths, and the
  greatest of those. The CSV writer is given the headings and then the cells, once for each piece, in
  seven columns for a straight tube and fourteen for a tapered one. (`cut_sheet.stet`)
- Zones cover the tube with no gap or overlap, and only divide where a ply starts or stops. Each has
  just the plies that are there, and its thickness is the sum of theirs. (`zones.stet`)
- A zone is called balanced only if its slanted plies pair off, one to one, with plies of the
  opposite angle and the same material, at every millimeter of it. It's called unbalanced just when
  they don't, and the plies that are left over are the outermost of their kind. (`balance.stet`)
- If too many plies end within the set distance, anywhere on the tube, each of those edges is in a
  crowded place. A place runs from an edge to an edge, and only covers stretches where too many end.
  No two overlap. The code to underline is just the patches of the plies that end in one.
  (`crowding.stet`, `findings.stet`)
- A tube that has plies gets one fault for each crowded place, and for each zone that's unbalanced
  or bare. So it has none only if every zone is balanced and no edge is crowded. (`findings.stet`)
- Adding, changing or removing one tube or material leaves the others as they were, and the first
  material can't be removed. That the page saves just that one change is only tested. (`frame.stet`)
- Opening a file, or going back to the samples, replaces the frame only after a yes. (`app.stet`)
- The section's scale makes every ply at least 4 pixels tall, unless the section is at its limit of
  2000. A very short patch can still be too narrow to click. (`section.stet`)

These are about calls that return. That the page doesn't panic or hang is only tested. The claim
about a yes relies on Stet's experimental model of a page.

**Only tested:**

- Reading the code: which plies, repeats and numbers a text stands for, which codes are refused,
  and where each ply is written. Generated layups in the spellings above are compared with plies
  laid by hand (`spellings.tests`), which also checks the advice on what strays after a patch.
  The other messages about mistakes have examples.
- Weight and stiffness, against sums done by hand, the textbook formula for one slanted ply, and a
  ply-by-ply model on generated materials, tubes and tapers (`estimates.tests`). No real tube was
  measured.
- The summary's figures, each material's total, the wording of faults, places and the list's note,
  and the CSV file's own text.
- That what's typed is saved, and to the open tube, and what's said of a figure that's refused.
- That a list is only printed or downloaded for the code and the sizes that the page shows
  (`list_on_offer.tests`, and test/paper.py for the browser's own Print).
- That results that aren't marked are for the code that's shown, and for the saved sizes or newer
  ones. Every page test checks that after every event (`results.stet`).
- That the mark is in the window whenever out-of-date results are, and moves nothing and covers no
  field (`mark_in_view.tests`). A phone's keyboard and zooming with two fingers weren't tried.
- That nothing that was typed for a replaced frame changes the new one, or shows in its fields
  (`leftovers.tests`).
- That one of the browser's tabs doesn't spoil another's work (`two_tabs.tests`).
- The guide's wording, which is kept beside the plies that each example lays (`guide.tests`).
- That the page asks for the open tube's report, and all that it draws, lists, underlines, saves and
  prints. `read_back.tests` compares the list, the zones and the faults with one long tube's report.
- That every ply is on paper once. test/paper.py prints 200 plies to A4 sheets, straight and
  tapered, and tapered with a trim, and reads each row back. `cutting_list.tests` checks that no box
  cuts a row off. How the rest of a printout falls on the sheets isn't tested.
- That each piece's number, angle, material code, place, length and widths are whole, with no
  scrolling sideways, in a window of 320 pixels or more. `cutting_list.tests` tries the widest list
  that the limits allow, in one font.

**Checked as it runs:** a typed figure, a saved frame or an opened file is refused if a number is
out of range, and so is a file that leaves a figure out, other than the taper's three, which are then
blank, and the trim, which is then 0. A frame is checked, as it's read or changed, to have a tube and
a material, and no id or code twice.

## Where the brief was silent

- **A width** is one wrap at the middle of the ply's thickness, over the thickest place beneath it,
  plus the overlap. So a patch on a thin stretch can be narrower than an earlier one on a thick one.
- **Weight** is for plies that are just one wrap and the overlap. **Stiffness** is from classical
  laminate theory, for a round, thin tube that's taken as straight at each place, and leaves out the
  seams. Neither says anything about strength.
- **A taper** is judged as it's typed. While it doesn't fit, the code's faults are still listed and
  underlined, but no ply can be picked once it's saved. As a saved one is mended, any results that
  are on the page follow what's typed. "New tube" starts with the open tube's taper, as it does with
  its other sizes. The zones' table sorts EA, EI and GJ by the lower figure.
- **A picked ply's place** is on the finished tube, like the picture that it's over. Its cut length
  and its widths' distances include the trim.
- **A browser's tabs** share the frame, and each keeps its own open tube. A material's form follows
  another tab's changes, except in the fields that have been typed in.

## The code

site/src/rules has the rules, site/src/drawing the geometry, and site/src/views the views. The state
is in workshop.stet, results.stet and selection.stet, and the sizes that are being typed in
sizes.stet.

The editor is extra/code_view's `CodeField`, the tables are extra/data_table, and the tabs, menu,
dialogs, toasts and tooltips are Stet's widgets. These parts were left:

- extra/zoomable, since the section grows to keep each ply clickable, and the table has every zone.
- extra/panes, since the two columns have to become one on a phone and on paper.
- extra/undo, since the editor has the browser's own undo, and a removal has Undo in its toast.
- uploads, since a frame's file is read in the page, from a menu item, and is sent nowhere.
