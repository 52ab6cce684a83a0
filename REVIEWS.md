# Reviews

The ticket "What's on screen must be the tube that's open" mended the four bugs below, and the list
on a narrow phone. It settled the other questions with no change, and README.md gives them as limits.

## 2027-01-09, at 4213d6f

### Bugs, worst first

Each was seen in the built page, in Chromium. Each starts from the samples, with the down tube open.

**1. Ctrl+Z after opening a file puts a ply of the old frame into the opened tube, and saves it.**

- *Input:* Have a file whose first tube is the down tube, renamed "Seat tube", with the code
  `±45/0`. In the sample's code, select the last line, `TW 0`, with the line break before it, and
  press Backspace. Choose "Open a saved frame", open the file, and answer Replace. Press Ctrl+Z, as
  someone might who wants his frame back. There's no need to click in the editor.
- *Right answer:* The seat tube is still `±45/0`, with three pieces. README.md says that the editor's
  undo ends when another tube is opened, and this tube never had a `TW 0`.
- *What it did:* The code became `±45/0` and then `TW 0` on a second line, with no warning. That's
  saved, and is there after a reload. The list and the CSV have a fourth piece, `4,TW,0,0,620,620,140.0`.
- It also happens after "Go back to the samples", and after another tab has rewritten the code. It
  didn't happen when the top tube was the one that had been open.

**2. While a taper is being mended, an earlier code's results are shown as current, and called balanced.**

- *Input:* Write `±45`. Enter 5 in "Taper to" and 44 in "End ⌀", which is too steep, and leave the
  field. Change the code to `45/0/0`, and the trim to 20. Type 500 in "Taper to", and stay in it.
- *Right answer:* Either the results stay marked out of date, or they're for `45/0/0`: three pieces
  of 660 mm, 51.5 g, and 0 of 1 zones balanced. SPEC.md has every layer in the cutting list, and
  calls a zone balanced only when each slanted layer has a partner.
- *What it did:* The mark went, and the results of `±45` came back in full color: a +45° and a −45°
  piece of 620 mm, 33.3 g, and 1 of 1 zones balanced. The fault under the code said "unbalanced" at
  the same time. It lasts until the field is left. The CSV and the printout were right.

**3. A refused size is carried into a tube that's opened from a file.** This one is small.

- *Input:* Type 101 in "Trim". Open the file from bug 1, whose trim is 0, and answer Replace.
- *Right answer:* The seat tube shows its trim of 0, and its list. README.md says that opening
  another tube drops what was refused.
- *What it did:* Its "Trim" showed 101, and its list was withheld as out of date. The saved trim was
  still 0, but the field didn't show that.

### For the owner to decide

These aren't counted as bugs, but each could hurt a builder, and each was seen.

- **Should a page from before trims be able to wipe them?** With the last ticket's build open in a
  second tab, renaming the top tube there set the down tube's trim from 20 to 0. The newer tab's
  pieces went from 660 to 620 mm, with no notice. README.md lists this as a limit.
- **Should a file with an unknown field be refused?** One that had been edited by hand to say
  `"Trim": 33` opened with a trim of 0, and no notice.
- **Should removing a material say that other tubes use it?** Removing GL with the down tube open
  asks nothing and shows no fault. The chainstay's mistake only shows when it's opened, and after ten
  seconds GL's figures are gone.
- **Should `±45o` be refused?** A degree sign that's typed as a raised o pastes that way. `45o` is
  refused, but `±45o` is an odd mirror, and lays +45/−45/+45. The only sign is an unbalanced zone.

Two limits that you've already accepted are as README.md says: a trim that's still being typed is
lost on a reload, and a saved frame that's cut short gives way to the samples.

### What was tried, and held

- 150 generated tubes, typed into the page and compared with a separate model, at the limits of
  length, taper, overlap and trim. The same 43 were refused. For the other 107, the CSV's cells, the
  totals, the zones' balance and modulus, the weight, the stiffness and whether any edge was crowded
  all agreed.
- About 60 odd codes, such as pasted characters, open brackets and huge numbers, and 30 odd sizes.
- 200 plies in 401 zones, tapered and trimmed. A key takes about 0.25 s, and every row is printed.
- Printing with a size still being typed, with a sorted list, and with long descriptions of a
  material, on A4 and Letter. A tapered, trimmed list on a screen 390 pixels wide.
- Files that were empty, cut short, doubled, out of range or had 60 tubes. A material's code entered
  twice, Undo of a removed material, two tabs, and going Back to a page that another tab had changed.

Only Chromium was tried, and no browser was killed.

## 2027-01-09, second review, at b0f48b3

The code hasn't changed since the review above, so its three bugs are still open. This one looked
elsewhere, in the built page, in Chromium.

### Bugs

**1. With the cutting list scrolled into view, an out-of-date list is shown with no word of that.**

- *Input:* Start from the samples, with the down tube open, in a window of 1366 by 700. Scroll the
  results down to the cutting list, and the left column down to its end. Enter 350 in "Length" and
  30 in "Mandrel", leaving each with Tab. The shorter tube leaves the patch `@230..370` off its end.
- *Right answer:* Whoever reads the list can see that it's out of date. README.md says that the
  results are marked so while the code has a mistake. On this tube, ply 1 would be 350 by 99.7 mm.
- *What it did:* Both fields took their sizes, with no message. Beside them the list still gave ply 1
  as 620 by 137.4 mm, and every other piece at its old size. The "Out of date" mark was about 750
  pixels above the window, and the code's mistake was out of sight too. The only signs were that the
  angles' dials had turned gray and the text was a little paler. Download CSV did nothing, and didn't
  say why. The browser's own Print rightly withheld the list.
- On a phone of 390 by 800, the same two sizes leave the mark out of sight both from the fields and
  from the list. It's out of sight from the list after a refused size too, though that field then
  has its own message.

### For the owner to decide

These aren't counted as bugs, but each could hurt a builder, and each was seen.

- **Should the list fit a phone that's narrower than 390 pixels?** At 360, the sample down tube's
  widths are cut off so that 137.4 reads as 13, and 140.2 as 14. At 320 they're out of sight. The table
  can be scrolled sideways, and with a trim of 20 it fits both screens. At 390, a straight, untrimmed
  tube of 1200 mm with a material called `HEXCEL8W` loses each width's last digit.
- **Should `0/45/90s`, with no brackets, be refused?** It lays 0/45/90/90, where a builder may well
  mean `[0/45/90]s`. Likewise `HM: 0, 45, 90` lays one ply of HM and two of SM. Both follow
  README.md, and neither is reported as a mistake.
- **Is it enough that a killed browser loses the last changes silently?** A code that was typed one
  second before the kill was gone, and the earlier code came back with no notice. Codes typed 10 and
  65 seconds before were kept. That's within the limit in README.md.

### What was tried, and held

- 70 generated codes with nested groups, mirrors, stepped patches and comments, against a separate
  model. Each fault's wording, the underlined code and one peeled zone of each agreed. So did the ply
  and the highlighted code for 210 mouse clicks on the section.
- The editor: long lines, 2000 lines, tabs, Chinese and Hebrew comments, an input method, and
  indenting with undo and redo. Ctrl+Z in a size, after changing tubes, and behind a material's form.
- Materials: about 25 odd figures, and codes such as `S2`, `x`, `step` and one with a stray space.
- Removing six tubes and undoing them all. By touch, with a size still being typed: changing tubes,
  adding one, Undo, and both downloads.
- Storage that's full, blocked, or unreadable twice over. A hidden or frozen tab while another
  saves, and going Back with the browser's page cache off.
- Files with a byte order mark, another encoding, a repeated key, or huge or negative ids.
- Printing in dark mode, on A5, and with a form, a menu or a toast open. Sorting the list by each
  column, and odd names for a tube. Only a name of 300 letters got no CSV.

No other browser was tried, and the phones were Chromium's emulation.
