# The Survey Marching Band

This is a web page for showing a class survey at a school assembly. You paste the results, and each person who answered becomes a marcher in a band, seen from the stands. The band forms bars, rings and crossed tables, and takes short, straight routes from each chart to the next. The audience can follow one person through the whole show.

The page is written in Stet, whose pages are experimental, and it has only been tried in Chromium.

## Put on a show

Run `stet run --watch` in this folder, and open http://127.0.0.1:8080. A made-up example is on the field until you give it a survey. To make a site that you can host, run `stet release`, which writes it to site/dist.

Choose **Paste your survey**, paste these lines, and choose **Take the field**. The first row has the questions, and each other row is a person. You can also copy cells from a spreadsheet, or open a CSV file.

```
Name,Pet,Hand
Ada,Dog,Left
Bo,Cat,Right
Cy,dog,Right
Di,Dgo,Right
Eve,,Left
Flo,Cat,Right
```

Six marchers take the field, and the show has three charts.

1. "Pet" is bars, with Dog 2, Cat 2, Dgo 1 and (blank) 1.
2. "Hand" is a ring, with Right 4 and Left 2.
3. "Pet × Hand" is a crossed table, with these counts.

| | Right | Left |
|-|-|-|
| Dog | 1 | 1 |
| Cat | 2 | 0 |
| Dgo | 1 | 0 |
| (blank) | 0 | 1 |

Now make the show your own.

- **Tidy the answers.** Di meant Dog. With "Pet" on the field, choose **Regroup**, tick Dgo, type Dog under **Count as**, and choose **Count them** and then **Take the field**. The bars now have Dog 3, Cat 2 and (blank) 1. The form's preview has a Regroup button for each question too.
- **Arrange the charts.** Choose each one's question and shape, and drag them into order.
- **Follow somebody.** Click a marcher, or find one by name, to put a plume on them.
- **Present it.** The arrow keys or a presenter's remote step through the charts, P plays them all, D turns on the drums, and F fills the screen.

Anyone who's watching can see a named person's answers, so leave out the Name column if they're private.

## What is proved, and what is only tested

Stet proves a rule for every input, where a test only tries some. The proofs are about work that finishes, so it's only tested that reading a survey and planning a move end without an error. These things are only tested too, wherever they come up.

- Each button, key and click makes the change that was meant, to the right question, chart or person. That includes keeping a draft, and handing it over at Take the field.
- The right answers are found to be alike, by reading numbers, trimming, and ignoring case, spacing and style.
- The groups and the charts are in the right order.
- The right things are drawn, shown and stored, apart from the little that's proved of them below.

An index or a `require` that isn't proved, such as that the plume's wearer is in the band, is checked at run time. No test hears the drums, looks at the confetti, or leaves full screen by the browser's own means.

### The march

It's proved that each person is exactly one marcher, who's sent to a spot in the group for their answer, or for both answers in a crossed table. People with the same answer are never split up. No two share a final spot, though they may pass through each other on the way. Each group's spots are exactly where the chart's formation put them, unless it asks for a spot twice, and it's only tested that none does.

It's proved that swapping two destinations within a group never shortens the total march. Each route is measured straight, and rounded down to a thousandth of an inch, so by exact lengths a swap may save under two thousandths. It's only tested, on small bands, that the total is the shortest possible.

It's proved that after at most 4 seconds of the march's clock, each marcher is exactly on their planned spot, and stays there. The next march starts from those spots, or from wherever an unfinished one has put them. The straight, steady walk in between is only tested, and so are running the clock and rounding an unfinished march to the nearest inch.

### The people and their groups

It's proved that each CSV row below the headings is exactly one person, in order, with its own cells, and with the name on it or else its number. Only an empty line among several columns is skipped. A pasted question's groups come from its own column and regrouping alone. Turning the pasted text into CSV is only tested, which covers its line endings, invisible characters, separator and quotes. So is choosing the Name column and the columns to leave out. Stet's CSV reader is taken at its word.

It's proved that however a question is regrouped, the blanks are just those whose cell was empty. People who wrote alike are in the same group, which is named for what they count as, or for its range. Only a range joins people who count as different things. In a column with ranges, each number is in a range that holds it, and no other range does. With your own cuts, two numbers share a range just when no cut parts them. Choosing the commonest spelling is only tested. So are naming the ranges, and choosing when to have them, how wide they are and which numbers are far off.

### Regrouping and choices

It's proved that Count as reaches everyone who wrote alike to a chosen answer, and nobody else. It's refused just when nothing is chosen, or the text is empty or "(blank)". Undo puts back just those who wrote that answer, and Reset leaves no regrouping. Cutting and moving change nobody's Count as, and the cuts that are accepted rise and are at most 15. It's only tested that the result of Count as, Undo or Own ranges is then kept, that the cuts are the numbers that were typed, and which answers Drop a unit and Keep the largest reach.

It's proved that just the choices that are asked about become questions, however many answers their column has, so long as somebody answered it. A choice's group comes first, spelled as typed, and has just those whose answer has the choice, as told under "Asking about a choice". Those who wrote nothing are blanks, the rest are in its Not group, and no group is empty. Asking is refused just in the four cases that are told there. Asking or removing a choice moves nobody between the question's own groups, and of the other tools only Reset changes the choices.

### The show, its edits and its saves

It's proved that the band is always sent to the current chart of the current survey. Going to, adding, changing, removing or moving a chart loses no other chart, and leaves the plume on the same person. The compiler also checks that nothing moves the plume but choosing a wearer, taking it off or reading a survey.

It's proved that when you regroup without editing the text, the plume stays on the same person, and the band sets off from where it stands. A chart whose questions are still in the survey is kept, and stays on the field if it was there. It's only tested that the page can tell that the text is unchanged, and which of several equal charts the show is on.

It's proved that after an edit, two questions are never paired with one, and that a question is only paired with one that has its heading or its answers. One whose heading and earlier answers are unchanged is paired with itself, unless another has that heading and those answers too. The four steps of the pairing are only tested, against a plain model.

It's proved that a charted question is only looked for in the column that its own is paired with, and is found if it fits there. A choice is only taken for the same choice. A chart is kept if its questions are found, and a table's two are still different. With nothing drafted, a paired question has just the regrouping and choices that it had. It's only tested that a chart is carried over with its shape and questions, and where a drafted regrouping goes.

It's proved that each question with charts, regrouping or choices is either paired or listed as lost, and that none is both. It's only tested that the warning shows that list, adds any lost drafts and leaves out the example. So is the warning for a question that stops fitting.

It's proved that after an edit, the plume can only be on someone with the wearer's own name, or with the same row in the same place. It's only tested that it does stay on, and that what they wrote is hidden while presenting.

It's proved that a saved survey that can be read comes back with its regrouping, and with each saved chart whose questions it has. Writing it to the browser's storage, fetching it and erasing it are only tested, and so is splitting an older show's text as it was.

### The picture

It's proved that there's one figure for each marcher, with its feet at the camera's view of that marcher's place. The camera and the figures' colors are only tested, and so is putting the plume, tag and trail on the wearer, with the plume in front of the signs.

It's proved that just the signs whose answers were found too long get a letter, that no two in a chart get the same one, and that no letter reads like one of its answers. Finding which are too long, which the browser measures, is only tested. So is the rest of the layout:

- Each sign has its group's answer and count, and the signs and the key fit and cover nothing.
- Spots have elbow room, and lie on their own paint, by their own sign.
- A ring's lines start at their own slices, and cross no paint and no other line.
- A bar's or a slice's area on the grass is true to its count, though perspective makes the far side look smaller.

## The rules in detail

### Splitting the text

- A file has to be in UTF-8. Any other is refused, with advice on how to save it.
- A first line of just `sep=;` or `sep=,` gives the separator. Otherwise the page guesses how the text is split, and the form doesn't ask. A tab inside a quoted CSV heading is part of the heading. A title above the questions is taken for them.
- A lone column is taken for two if its heading and any of its answers have a comma. But if the heading has a comma before a space or between two digits, as in $1,000, at least half of the answers must have one, as a tick-all question's often do. Empty lines aren't counted, and nor are commas in a quoted cell, so put the heading in quotation marks to keep it whole. A semicolon or a bar can split it likewise, but only a space after one counts, and not digits around it.
- If every line has the same number of tabs, as copied cells do, and any of them is outside quotes, a ditto mark or another stray quote can't join two cells. Otherwise lines between quotation marks are one cell, and the preview warns of those, in case they're really several people. Text whose quotation marks don't pair up may be refused.
- A row of empty cells is a person who left everything blank. An empty line is skipped, unless there's only one column.

### Questions and answers

- A column called Name, or the like, names the marchers. So do Student, Pupil and Respondent, unless they have a question mark, which makes them questions. A column that's mostly emails or timestamps isn't charted, and nor is one called ID, Surname or the like. The preview lists all that will be.
- The field has room for 600 people, and for 16 groups in a question, plus its blanks. A question with more is left out until it's regrouped, and the preview says so. With hundreds in one group, planning a move can take a second or two. With 600 people and 100 questions, so can a paste, an edit or a reload.
- Answers are the same if they differ only in case, in the amount of space between words, or in the style of an apostrophe or an emoji. 150cm and 150 cm are different. A cell with several ticked choices is one answer.
- 7.5, 7.50 and 7,5 are the same number, and so are 1,000 and 1000. **1,625 is always 1625,** even among heights in meters, and 1.000 is one. 7E1, 0,625 and 1234,567 are read as words, and so is a billion or more.
- More than 12 different numbers are gathered into up to eight equally wide ranges. They're ranges of whole numbers if all of the column's numbers are whole. A range of one whole number is named "3". A range that nobody is in isn't drawn.
- Far-off numbers don't widen the ranges. With n people's numbers, and k as n/4 rounded up, take the kth smallest and the kth largest. A number is far off if it's beyond them by more than three times their difference, unless they're equal. The ranges cover the other numbers, and what's outside them goes in a group such as "Under 140" or "170 or more".

### The order of groups

Every shape has a question's groups in the same order. Until you move one, that order is automatic.

1. If more than half of the groups, not counting the blanks, are on one familiar scale, those stand first, in its order. Otherwise the groups that start with a number stand first, from lowest to highest.
2. The rest go from most to least popular, and a tie goes to the one that was written first.
3. A group called Other comes after them.

The blanks stand last, whatever you move. A range such as "Under 140" stands just before the other ranges, and one such as "170 or more" just after them. Answers that start with a time, such as 7:15, go by hour and then by minute. The page doesn't guess at a.m., p.m. or midnight, so 0:30 and 1:00 pm both come before 11:00 am.

These are the familiar scales:

- Yes, Maybe, No, Not sure, Don't know
- Strongly disagree, Disagree, Neutral, Neither agree nor disagree, Agree, Strongly agree
- Never, Rarely, Sometimes, Often, Usually, Always
- Monday to Sunday
- Spring, Summer, Autumn, Fall, Winter
- January to December

In Regroup, you move a group by dragging it, or by Space and the arrow keys on its handle. A move places all the groups that there are. New ones then go by the placed groups that somebody is still in.

- If the placed ranges or numbers still rise, a new one stands just before the next higher of them, or else just after the highest. Several new ones rise too. An answer that only starts with a number, such as 168cm, isn't one.
- If they don't rise, or none is there, it follows the placed groups, as other new groups do. But if Other is the last placed group, new groups stand before it.
- A group that's renamed whole keeps its place, even a new one. Whole groups that are joined under a new name take the first one's place, unless that name is Other.
- If a renaming would have moved a new group, it places them all, as a move does. The exception is a new word that comes to count as a number, as by Drop a unit, which stands where a new number would.

### Regrouping

Regrouping never changes the pasted text, another question's groups, or who wears the plume. A refusal says why, and changes nothing.

- **Count as** joins or renames the answers or groups that you choose, and covers everyone who wrote alike. The column is then read as though they had written your text, which can't be empty or "(blank)". It's applied once, to what was written, so it never chains. If you rename an automatic range, its people no longer count as numbers, so the other ranges may change, or turn into separate numbers.
- **Drop a unit** counts each answer that now counts as a number with that unit before or after it as the number. Case and spaces don't matter, except that a space can't be inside the number. It's refused if no answer has the unit.
- **Keep the largest** keeps 1 to 15 groups of a question without ranges, besides Other and the blanks, and counts the rest as "Other". Ties go to the group that's listed earlier. This and Drop a unit only fill in Count as, so they don't cover new answers that arrive later.
- **Own ranges** takes up to 15 rising numbers, separated by spaces, which cut the column's numbers however few they are. `150 160` makes "Under 150", "150 to 159" and "160 or more". The middle one is "150 to under 160" unless all the numbers and cuts are whole. Like the automatic ranges, a cut goes to six decimal places. No cuts means automatic again.
- **Undo** takes back one answer's Count as. **Reset** gives exactly the groups of a fresh paste, and removes the choices.

Regrouping belongs to the draft until **Take the field**, and waits there if you close the form. The button by a chart opens that same draft. If the text is unchanged, the show then stays on its chart, or goes to its first if that one is gone, and the band marches from where it stands. A question that comes to fit is charted at the show's end. One that stops fitting loses its charts, which the preview warns of, but keeps its regrouping.

### Asking about a choice

In Regroup for "Clubs", typing Sports under **Ask about a choice** adds the question "Clubs: Sports", spelled as typed, even if Clubs has too many answers to chart. Its groups are "Sports", "Not Sports" and the blanks, in that order, and one that nobody is in isn't drawn. Someone who wrote nothing is a blank, and isn't counted in "Not Sports".

- An answer has the choice if that text stands whole between commas, semicolons or the answer's ends. Nothing else parts choices, so a line break, `，` and `、` don't. It goes by what was written, whatever that counts as.
- Case, spacing and style are ignored as they are between answers. A choice may have commas in it, which are part of its text, so `Fish, chips` isn't found in `Fish; chips` or `Fish,chips`. Nor is it read as a number, so 7 isn't 7.0.
- Empty text is refused, and so is a choice that nobody ticked, one that's already asked about, and a 17th for one question.
- It's charted like any new question, and is listed after the pasted ones. It has no regrouping of its own, so its chart's button opens Clubs.
- **Remove** takes a choice away, with its charts. They stay if it's asked about again before the band takes the field.
- Choices are drafted, saved and forgotten with the rest of the regrouping. They cover added rows, and stay even if nobody ticks them any more. If nobody answers the question at all, it's gone, and its choices go with it.

### Editing the survey

If you edit the survey, your charts, regrouping and choices follow their questions, and a new question gets a chart at the end. The text can't always settle which question is which. So the questions on the field are paired with those in the text, one to one, by these steps. Each goes left to right, among those not yet paired.

1. They have the same heading and the same answers.
2. They have the same heading, which isn't empty, and no other question has it before or after.
3. They have the same answers.
4. They have the same heading, and equally many old and new questions are left with it.

Answers are the same here if they agree row for row, apart from rows added at the end. Empty headings are all the same heading, whatever number the page shows. A question with too many answers is paired like any other, but a column that nobody answered is no question. The Regroup button by a chart goes by this pairing too. A draft's regrouping of a question that isn't paired follows it, by the same steps, from the text that it was done in. It never replaces the regrouping of a question on the field that way.

One warning names each question on the field that has charts, regrouping or choices and isn't paired, and says that those will be lost. It also names any whose drafted regrouping would be. It's in the preview and in Regroup, whenever the band can take the field, and doesn't stop it. Putting the text back first loses nothing, but putting it back afterward brings nothing back. Nothing is said of the example's questions.

The pairing has limits:

- Headings and answers are compared letter for letter, apart from the space around them. Mending a cell's case changes its column's answers, and so does deleting, inserting or moving a row.
- A question whose heading and answers both change isn't found. Take the field between the two edits.
- Questions that nothing tells apart are paired in order, so their work changes places if they do. That goes for those with the same heading and answers, for reworded ones with the same answers, and for those with one heading whose answers all changed. In the last case, none is paired if one has come or gone.
- A new question takes over a deleted one's work if it has the same answers, or has the same heading and is the only one left with it.
- The example is paired like any survey. So a question that yours shares with it takes over the example's charts for it, and gets none of its own if you had removed those.

### The plume

The page says which group the plumed person is in. If their answer is counted as something else, it also says what they wrote, but never while presenting. In a choice's chart, it doesn't say what else they ticked.

Through an edit, the plume follows its wearer's name. If they have no name, or share one, it stays on only while their row is unchanged and in the same place. It comes off when you leave the example or go back to it.

### The signs

- A sign has its answer, and then its count and share on a dark panel.
- A crossed table has a count in each cell, unless it has nine or more columns. The blanks count as one.
- In a ring, a line in each sign's color ties it to its slice. Signs that are pushed away from their slices stand a little further out, to leave room for the lines.
- The plume is drawn in front of the signs, so none can hide it. Like its name tag, it may cover a little of one.
- No answer is cut short. If one doesn't fit, its sign has a letter instead, and a key under the field gives the whole answer beside that letter, in the sign's color. Letters are given afresh for each chart.
- The field shrinks if the key needs the room. In a window of 1280 by 800 or more, a question with up to eight answers of up to 60 characters can be read without scrolling, and no sign or key covers a marcher's final spot or another sign. Past those limits, the key may scroll.

### Saving

- A draft isn't stored. After Take the field, the survey, its regrouping and its charts are kept in this browser until you choose **Forget it**, and are sent nowhere. If the browser's storage is full, a notice says that they weren't saved.
- A change to a chart is saved at once, and has no undo. While the Question list has the focus, the arrow keys change the chart's question, and don't step through the show.
- A change in a second tab stops the show, and sends it back to its first chart. If two tabs regroup the same question, the last to take the field replaces the other's regrouping and choices for it, with no warning.
- If a saved survey can no longer be read, the example shows, and the text waits under Paste your survey. Once that's mended, it's a fresh paste, without its old charts and regrouping.
- An older show whose heading was cut at a comma between two digits opens as it was, with `sep=,` above its text. Delete that line to make it one question.

## The code

The code is in site/src, where rules/ reads the survey and plans the marches, formations/ has the geometry, drawing/ paints the canvas, and views/ has the markup. director.stet holds the state of the show, most of it in one `Performance`, and drafting.stet holds that of the form. Each claim stands beside the code that it's about, and these are the files to start from.

| Job | Files in rules/ |
|-|-|
| Reading the text as people and questions | splitting, sheets, columns, survey |
| Grouping a question's answers | question, answer, numbers, ranges, far_off, choice |
| Regrouping and ordering them | regroup, regrouping, answer_order, placed_order |
| Following an edit | pairing, draft, losses |
| Running and saving the show | show, performance, saved |
| Planning a march | scene, routes, floor, march |

To check a change, run `stet prove --thorough` and then `stet test --thorough --scripts`, which needs Chromium. A spec function or a test's plain model may look like a copy of the code that it checks. Keep them separate, so that one slip can't change both.

The page uses Stet's look, icons, dialog, tooltips, shortcuts, uploads, extra/sortable and extra/data_table. It leaves these parts that might have fitted. The roster's table already finds a name, and Regroup's answers are ticked where they're listed, so there's no combobox. Nor does one suggest choices, since a choice may have commas in it, and the page would have to guess where each one ends. Regroup's list is extra/sortable and not a data table or extra/tree_view, since its groups are put in order by hand and its answers can't be. Its Undo is for any one answer and not the last step, so it isn't extra/undo. extra/zoomable takes the arrow keys, which run the show, and its double click would put the plume on and off. The crossed table isn't a data table, since it's made of marchers.
