# Reviews

## 2027-01-09, of 307519e

Three bugs were found, all in bringing a drawing in. None was found in planning, choosing blanks or the PDF.

### What was tried

All of it ran on the built page in Chromium. No printer, real phone or camera photo was used.

- **The proved rules.** 40 random posters, with uneven margins, slides by hand and chosen blanks, were downloaded and read back by a separate script. Each had all of its lines at one scale inside the margins, marks that coincide, one piece, and the map's numbers.
- **The largest input.** 30,000 points on 936 sheets, and 200 protected areas. Each step took under 3 seconds.
- **Reading.** About 50 odd SVGs and coordinate files, odd lengths in the fields, and 240 generated pictures, none of which panicked. JPEGs and PNGs that were cut short were refused.
- **Keeping work.** Two tabs, a frozen tab, the Back button, full storage, Undo, Previous drawing, a double click on a plus, and taps on a phone's screen.

### Bugs

Each starts from a first visit.

1. **A saved drawing comes back upside down.**
   - Input: in Paste or open, tick "y points up, as on a graph", paste `0,0 10,0 5,10 0,0` and replace the drawing. Choose Save coordinates. Without reloading, open that file and replace the drawing.
   - Right: the same triangle, pointing up. The page wrote the file, and README.md has opening a file turn off the commas' box "so that saved coordinates come back right".
   - Seen: the y box is still ticked, and the triangle points down. Its tip was saved at `60000,4500` and comes back at `60000,85500`. Only the preview shows it, and it's easy to miss on a drawing with no clear top, which is then printed as its mirror image.
2. **A file whose lines end in a carriage return alone gains lines that aren't in it.** Some Mac spreadsheets export CSV that way.
   - Input: open a file with the bytes `0,0\r100,0\r\r0,50\r100,50\r`.
   - Right: two level lines on 12 sheets, as the same file gives with `\n` or `\r\n`. The dialog's own text box shows one pair to a line with a blank line between, which README.md says is two strokes.
   - Seen: "1 stroke, 4 points" and no warning. The poster is a Z on 14 sheets, with an invented diagonal. With the heading `x,y`, such a file is refused with "Line 1: “x” isn't a number."
3. **An SVG's arrowheads are dropped without a word.**
   - Input: paste `<svg xmlns="http://www.w3.org/2000/svg"><marker id="a" overflow="visible" orient="auto"><path d="M0-9L18 0L0 9z"/></marker><path d="M10 10L90 50" stroke="black" marker-end="url(#a)"/></svg>`, which Chromium shows as an arrow.
   - Right: the head is traced, or the preview says that an item is left out. README.md says that it takes the shapes that aren't hidden, and "says how many items it left out".
   - Seen: "1 stroke, 2 points" and no notice. The poster has just the shaft.

### For the owner to decide

Each of these was seen. They follow README.md, or it's silent on them, but they could hurt a student.

- **Should one stray dot on a sample push out a student's kept drawing?** Paste a drawing, choose Fern, click the board once, choose Empty board and reload. Previous drawing gives the dotted fern, and the student's own is gone for good. Nothing asks first.
- **Should a slip of 2 pixels forget the chosen blanks?** Add a blank, and then tap the grid on Place the seams with a finger that moves that far. It counts as a slide, so the blanks go with no notice, and neither Undo nor Back to the best slide brings them back.
- **Should an SVG that's cut short be refused,** as a picture is? `<svg><path d="M0 0h10v10H0z"/><path d="M20 0h10v10` gives its first shape, with no notice.
- **Should the preview warn that it ignores a style sheet?** `<svg><style>.a{transform:translate(60px,0)}</style><rect width="50" height="20"/><rect class="a" width="50" height="20"/></svg>` puts the two boxes on top of each other, and counts nothing as left out.
- **Should shapes that can't be seen still set the size?** A frame of 24 by 24 round `<path d="M6 9h12v6H6z"/>` is printed if a class hides it, or if it has `fill="transparent"`. That takes 28 sheets in place of 14, and halves the drawing. A stray line outside the viewBox shrinks it too.
- **Should a tracing say when a shadow or a wash has swallowed lines?** With half of a white page at grey 170, a black circle in that half is lost, and the grey is outlined in its place. Contrast 50 brings it back, but nothing suggests that.
- **Should a sheet be printed for a line that only reaches its overlap?** Paste `0,0 100,100`, set the line weight to 10 mm, and slide the grid right by seven presses. Sheet 11's nearest ink is 1.6 mm outside its seams, but it can't be skipped, as it "has drawing on it". The pen is taken to be square, so it costs a sheet and loses nothing.

## 2027-01-09, of 6c9ec15

This second review looked where the first didn't, and found five more bugs. The first two put the wrong lines on the poster. The code hasn't changed since the first review, whose bugs weren't tried again.

### What was tried

All of it ran on the built page in Chromium. No printer, real phone or camera photo was used, and the proved rules for the poster were left to the first review.

- **Drawing.** Mirror, Protect, the eraser, a drag off the board, a change of tool or a second button in mid-stroke, and the keys from a field, a menu and the dialog. Also fingers on a screen 320 pixels wide.
- **The search.** The three priorities were compared on about 1,600 posters, of the samples and of scattered shapes.
- **Pictures.** All eight Exif turns, 16-bit and palette PNGs, 200 megapixels, a page tilted by 20 to 55 degrees, and lettering, hatching and filled shapes, compared by eye. Also a file that's moved or replaced while it's open.
- **Text.** About 50 SVGs and coordinate files, with editors' prologues, prefixes, entities and other encodings.
- **Settings and storage.** Download PDF with a length half entered, choices that change nothing, and storage that's blocked or damaged.
- **Size and print.** Hundreds of islands on a 5 m poster took under a second a step. 30,000 lines that each cross it took 20 seconds to paste, and 4 for each move of the grid, with no GPU. A PDF with the widest margins and the narrowest overlap was legible in Chromium's viewer.

### Bugs

Each starts from a first visit.

1. **A filled SVG shape loses a side if its path doesn't end in `z`.**
   - Input: paste `<svg xmlns="http://www.w3.org/2000/svg"><path d="M0 60L50 0L100 60"/></svg>`, which Chromium shows as a solid triangle.
   - Right: all three sides on 13 sheets, as it gives with a `z`. SVG closes a path to fill it, and README.md says that it takes "the outlines of the shapes". This one has no stroke, so its fill is all there is to outline.
   - Seen: "1 stroke, 3 points" and no notice. The poster is a Λ on 11 sheets, with none of its 120 cm base. The test "a polygon is closed, and a polyline isn't" expects the same of a filled polyline.
2. **A thin white line in a filled shape is traced too long, with a spike at each end.** A linocut, or a highlight in black hair, has such lines.
   - Input: open a white PNG of 800 by 600 that has a black box from 100,100 to 700,500, and in that a white box from 400,220 to 404,380.
   - Right: the slit's outline runs from y 220 to 380, as it does if the slit is 8 pixels wide. README.md has a filled shape outlined, and says that nothing is invented.
   - Seen: it runs from 201 to 398, so each end has a spike of nearly 4 cm on the poster. A slit 5 wide from 400,220 to 440,380, with square ends, runs from 181 to 418, and a spike can reach the shape's own outline. The proved rule still holds, since it lets a line go anywhere inside solid ink.
3. **Fewest sheets can take more sheets than Balanced.**
   - Input: paste the three rows `70,0 80,0 75,10 70,0`, `30,50 40,50 35,60 30,50` and `40,70 50,70 45,80 40,70`, and set the width to 150 cm. On Place the seams, choose Fewest sheets.
   - Right: 20 sheets at most, which Balanced has just shown. README.md lets the search miss a slide between those that it offers, but this is one that it finds itself, and there are no protected areas.
   - Seen: 21 sheets. Night sky at 470 cm goes from 96 to 97. It happened on 9 of the posters that were compared, by one or two sheets.
4. **An SVG in UTF-16 is refused as not being an SVG.**
   - Input: save `<?xml version="1.0" encoding="UTF-16"?><svg xmlns="http://www.w3.org/2000/svg"><path d="M0 0h50v20H0z"/></svg>` in UTF-16, with a byte order mark, and open it. Chromium shows it as a box.
   - Right: the box, as in UTF-8, or a refusal that names the encoding, so that the student knows what to change.
   - Seen: it "isn't a JPEG, a PNG, an SVG or a text file of coordinates". Coordinates in UTF-16 get the same words.
5. **The picture vanishes from the dialog if its file is moved or saved again.**
   - Input: open a PNG, choose Cancel, rename the file, and choose Paste or open.
   - Right: the picture under its frame. README.md says that it stays "until it's removed, another file replaces it or the page is reloaded".
   - Seen: a broken image and no reason, so the corners can't be put on the page. The tracing is still offered. If the file was retouched and saved, it's the tracing of the old one.

### For the owner to decide

Each of these was seen. They follow README.md, or it's silent on them, but they could hurt a student.

- **Should a student be able to say which way up the page is?** A circle on an upright A4 page, seen from 47 degrees off straight on, comes out twice as wide as it's tall with "A4 or A3". At 42 degrees it's round. The page is taken to be on its side, and no control says otherwise.
- **Should reducing a picture be allowed to lose solid black lines?** Of 12 level lines, each 1 pixel thick, a PNG of 3508 by 2480 gives 11, and one of 4961 by 3508 gives 8. Those are A4 and A3 at 300 dpi. Nothing is counted as left out. Contrast 15 brings the second's back.
- **Should coordinates be refused when their brackets or commas plainly mean something else?** `[[[0,0],[100,0]],[[0,50],[100,50]]]` gives a Z in place of two lines, and the x,y,z points `0,0,0 100,0,0 100,50,0 0,50,0` give a scribble in place of a box. Neither has a warning.
- **Should an SVG's prefixed tags be read, or counted?** An `<svg:circle>` among plain shapes is dropped with no notice. A file that's all `<ns0:svg>` and `<ns0:path>`, which Chromium shows, gets "There are no lines in that."
- **Should a choice that leaves the poster as it was forget the chosen blanks?** Paste the ticket's oblong, add a blank, and enter 60.0 as the height, which shows 60. The blank goes, with no notice. So it does on a click of the orientation that's in use, if that was chosen by hand and has since become the best.
- **Should a width of `36 1/2` or `40"` be read?** `73/2` and `40in` are. These get "Width must be 1.97 to 196.85 in", though both are in that range.
- **Should a tap that slips still remove a protected area?** With Protect, a slip of 1 pixel on a phone, or 2 with a mouse, does nothing at all.
