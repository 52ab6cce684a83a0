# Carbon Layup Notation

A page for frame builders. Write a bicycle tube's carbon layup in shorthand, and see its stepped
lengthwise section, each zone's thickness, weight, stiffness and balance, and a cutting list.

    stet run --watch    # serves it at http://127.0.0.1:8080
    stet test           # needs Node 22.15 or later, and Chromium
    stet prove
    stet release        # writes the site to site/dist

It has no server. Tubes and materials are saved in the browser, and the ⋯ menu saves them as a file.
It's written in Stet, whose pages are experimental, and it has only been tried in Chromium.

## Using it

Type a code, set the tube's size, and enter the figures from your materials' data sheets. Click a
ply to find its code, or a zone to see it peeled back. The cutting list can be printed or downloaded.

| Code | Means |
|-|-|
| `0/45/90` | Plies, from the mandrel outward. A comma or a new line works as `/` does |
| `±45`, `+-45` or `+/-45` | +45 and then −45 |
| `∓45`, `-+45` or `-/+45` | −45 and then +45 |
| `0x3`, `[0/90]2` | Repeats. `×`, `*` or `_` works as `x` does, and a count with none has to touch its bracket |
| `[0/45]s` | A mirror: 0/45/45/0 |
| `[0/45/90]o` | A mirror about the last ply: 0/45/90/45/0 |
| `[0/90]2s` | Shorthand applies from left to right, so this repeats and then mirrors |
| `HM [0/90]` | A material, for one ply or group. Otherwise it's the first in the list |
| `[±45]2 @40..120` | A patch of one ply or group, in mm. `mid` and `end` work too, as in `@end-80..end`. `mid` rounds down, so it's 300 on a tube of 601 mm |
| `0x3 @0..90 step 15` | Each ply is 15 mm shorter at any edge that isn't an end of the tube. `step 15 per 2` goes two at a time, and `step -15` grows |
| `# note` | A comment |

Angles and positions are whole numbers, and an angle is measured from the tube's axis. −90 is read as
90. A tube may have 200 plies and be 3 m long, and brackets may go 12 deep. One patch can't be
inside another. Capitals don't matter, `( )` work as `[ ]` do, and `−` as a lone `-` does. An angle
may end in `°`, and a material in `:`.

## Its rules

**Proved,** for every layup once its code has been read:

- Repeats and mirrors expand to exactly the written order. (`stack.stet`)
- Every ply is in the cutting list once, in that order. Its width goes round the tube, with the
  whole overlap, everywhere along its length, and a tenth of a millimeter less wouldn't.
  (`cutting.stet`, `report.stet`)
- Zones cover the tube with no gap or overlap, and each has just the plies that are there.
  (`zones.stet`)
- A zone is called balanced only if its slanted plies pair off, one to one, with plies of the
  opposite angle and the same material, at every millimeter of it. It's called unbalanced only if
  they don't. (`balance.stet`, `report.stet`)
- If too many plies end within the set distance after an edge, that edge is in a crowded place.
  Every crowded place starts at such an edge. (`crowding.stet`)

**Only tested:**

- Reading the code, which includes working out a patch's steps, and the messages about mistakes.
- Weight and stiffness, against sums done by hand and the textbook formula for one slanted ply.
- How far a crowded place runs, and which ply is named as having no partner.
- All that the page draws, lists, underlines, saves and downloads. The printout's layout has no test.

## Where the brief was silent

- **Balance is strict.** One ply can't be the partner of two, and a woven ply at 45° needs a −45°
  partner like any other. A stretch with no plies is called bare, and not balanced.
- **Too many** is more than 2 plies within 5 mm, which can be changed for each tube. Plies that start
  count as well as those that stop, and the tube's own ends don't count.
- **A width** is one wrap at the middle of the ply's thickness, over the thickest place beneath it,
  plus the overlap. So a patch on a thin stretch can be narrower than an earlier one on a thick one.
- **Weight** is for plies trimmed to one wrap and the overlap. **Stiffness** is from classical
  laminate theory, for a straight, round, thin tube, and leaves out the seams. Neither says anything
  about strength, and the materials that come with the page have typical figures only.

## The code

site/src/rules has the rules, site/src/drawing the geometry, and site/src/views the views. The state
is in workshop.stet and selection.stet.

The editor is extra/code_view's `CodeField`, the tables are extra/data_table, and the tabs, menu,
dialogs, toasts and tooltips are Stet's widgets. These parts were left:

- extra/zoomable, since the section grows to keep each ply clickable, and the table has every zone.
- extra/panes, since the two columns have to become one on a phone and on paper.
- extra/undo, since the editor has the browser's own undo, and a removal has Undo in its toast.
- uploads, since a frame's file is read in the page, from a menu item, and is sent nowhere.
