# The Survey Marching Band

Paste a class survey, and each person who answered becomes a marcher in a band, seen from the stands. The band forms bars, rings and crossed tables, and takes short, straight routes from each chart to the next. It's written in Stet, whose pages are experimental, and has only been tried in Chromium.

    stet run --watch    # serves it at http://127.0.0.1:8080
    stet release        # writes the site to site/dist

## Using it

1. **Paste your survey** from a spreadsheet, or open a CSV file. The first row has the questions, and each other row is a person. Until then, a made-up example is on the field.
2. **Arrange the show.** Choose each chart's question and shape, and drag the charts into order.
3. **Click a marcher,** or find one by name, to put a plume on them and follow them through the show.
4. **Present** it on the whole screen. The arrow keys or a presenter's remote step through the charts, P plays them all, D turns on the drums, and F fills the screen.

The survey and its charts are kept in this browser until you choose **Forget it**, and are sent nowhere. Anyone who's watching can see a named person's answers, so leave out the Name column if they're private.

## How a survey is read

- A column called Name, or the like, names the marchers. Timestamps, emails and surnames aren't charted.
- Answers that differ only in case or spacing are the same answer. More than 12 different numbers are gathered into ranges. A cell with several ticked choices is one answer.
- A row of empty cells is a person who left everything blank. An empty line is skipped, unless there's only one column.
- The field has room for 600 people, and for 16 answers to a question, plus its blanks. A question with more is left out, and the preview says so. With hundreds in one group, planning a move can take a second or two.

## The rules that it keeps

These are **proved** for every move that's planned, including one that interrupts another. They're stated in site/src/rules/scene.stet, and in the types that it uses.

- Each answer sheet that was read is exactly one marcher.
- Each marcher is sent to a spot in the group for the answer that was read from their sheet, or for both answers in a crossed table. People with the same answer are never split up.
- The blanks' group has everyone whose cell was empty, and nobody else.
- No two marchers share a final spot. They may pass through each other on the way.
- Swapping two destinations within a group never shortens the total march. Each route is measured as a straight line, rounded down to a thousandth of an inch.

These are **only tested**:

- Splitting the text into sheets and columns, merging spellings, and choosing ranges.
- That planning a move finishes without an error.
- That the total is the shortest possible for those spots, which is compared with trying every seating of a small band.
- That a group's spots have elbow room and lie on its own paint, by its own sign, and that a bar's or a slice's area on the grass is true to its count. Perspective makes the far side look smaller.
- What's drawn and shown, the controls, the plume and saving.

No test hears the drums, looks at the confetti, or leaves full screen by the browser's own means.

## The code

In site/src, rules/ reads the survey and plans the marches, formations/ has the geometry, drawing/ paints the canvas, and views/ has the markup. director.stet holds the state. To check a change, run `stet prove --thorough` and `stet test --thorough --scripts`, which needs Chromium.

The page uses Stet's look, icons, dialog, tooltips, shortcuts, uploads, extra/sortable and extra/data_table. It leaves two parts that might have fitted. The roster's table already finds a name, so there's no combobox. extra/zoomable takes the arrow keys, which run the show, and its double click would put the plume on and off. The crossed table isn't a data table, since it's made of marchers.
