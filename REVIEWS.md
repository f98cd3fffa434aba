# Reviews

## 2027-01-09, of 307519e

Three bugs were found, all in bringing a drawing in. None was found in planning, choosing blanks or the PDF.

### What was tried

All of it ran on the built page in Chromium. No printer, real phone or camera photo was used.

- **The proved rules.** 40 random posters, with uneven margins, slides by hand and chosen blanks, were downloaded and read back by a separate script. Each had all of its lines at one scale inside the margins, marks that coincide, one piece, and the map's numbers.
- **The largest input.** 30,000 points on 936 sheets, and 200 protected areas. Each step took under 3 seconds.
- **Reading.** About 50 odd SVGs and coordinate files, odd lengths in the fields, and 240 generated pictures, none of which panicked. JPEGs and PNGs that were cut short were refused.
- **Keeping work.** Two tabs, a frozen tab, the Back button, full storage, Undo, Previous drawing, a double click on a plus, and taps on a phone's screen.

### Bugs

Each starts from a first visit.

1. **A saved drawing comes back upside down.**
   - Input: in Paste or open, tick "y points up, as on a graph", paste `0,0 10,0 5,10 0,0` and replace the drawing. Choose Save coordinates. Without reloading, open that file and replace the drawing.
   - Right: the same triangle, pointing up. The page wrote the file, and README.md has opening a file turn off the commas' box "so that saved coordinates come back right".
   - Seen: the y box is still ticked, and the triangle points down. Its tip was saved at `60000,4500` and comes back at `60000,85500`. Only the preview shows it, and it's easy to miss on a drawing with no clear top, which is then printed as its mirror image.
2. **A file whose lines end in a carriage return alone gains lines that aren't in it.** Some Mac spreadsheets export CSV that way.
   - Input: open a file with the bytes `0,0\r100,0\r\r0,50\r100,50\r`.
   - Right: two level lines on 12 sheets, as the same file gives with `\n` or `\r\n`. The dialog's own text box shows one pair to a line with a blank line between, which README.md says is two strokes.
   - Seen: "1 stroke, 4 points" and no warning. The poster is a Z on 14 sheets, with an invented diagonal. With the heading `x,y`, such a file is refused with "Line 1: “x” isn't a number."
3. **An SVG's arrowheads are dropped without a word.**
   - Input: paste `<svg xmlns="http://www.w3.org/2000/svg"><marker id="a" overflow="visible" orient="auto"><path d="M0-9L18 0L0 9z"/></marker><path d="M10 10L90 50" stroke="black" marker-end="url(#a)"/></svg>`, which Chromium shows as an arrow.
   - Right: the head is traced, or the preview says that an item is left out. README.md says that it takes the shapes that aren't hidden, and "says how many items it left out".
   - Seen: "1 stroke, 2 points" and no notice. The poster has just the shaft.

### For the owner to decide

Each of these was seen. They follow README.md, or it's silent on them, but they could hurt a student.

- **Should one stray dot on a sample push out a student's kept drawing?** Paste a drawing, choose Fern, click the board once, choose Empty board and reload. Previous drawing gives the dotted fern, and the student's own is gone for good. Nothing asks first.
- **Should a slip of 2 pixels forget the chosen blanks?** Add a blank, and then tap the grid on Place the seams with a finger that moves that far. It counts as a slide, so the blanks go with no notice, and neither Undo nor Back to the best slide brings them back.
- **Should an SVG that's cut short be refused,** as a picture is? `<svg><path d="M0 0h10v10H0z"/><path d="M20 0h10v10` gives its first shape, with no notice.
- **Should the preview warn that it ignores a style sheet?** `<svg><style>.a{transform:translate(60px,0)}</style><rect width="50" height="20"/><rect class="a" width="50" height="20"/></svg>` puts the two boxes on top of each other, and counts nothing as left out.
- **Should shapes that can't be seen still set the size?** A frame of 24 by 24 round `<path d="M6 9h12v6H6z"/>` is printed if a class hides it, or if it has `fill="transparent"`. That takes 28 sheets in place of 14, and halves the drawing. A stray line outside the viewBox shrinks it too.
- **Should a tracing say when a shadow or a wash has swallowed lines?** With half of a white page at grey 170, a black circle in that half is lost, and the grey is outlined in its place. Contrast 50 brings it back, but nothing suggests that.
- **Should a sheet be printed for a line that only reaches its overlap?** Paste `0,0 100,100`, set the line weight to 10 mm, and slide the grid right by seven presses. Sheet 11's nearest ink is 1.6 mm outside its seams, but it can't be skipped, as it "has drawing on it". The pen is taken to be square, so it costs a sheet and loses nothing.
