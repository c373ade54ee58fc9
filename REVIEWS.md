# Reviews

## 2027-01-08, at a1a25a3

Three bugs, all in following questions that share a title through an edit. Each was seen in Chromium. The surveys are copied cells, with a Name column first: P1, P2 and so on.

### Bugs, worst first

**1. Adding one late row erases a question's regrouping, choices and charts.**
- Input: the headings are `Why?`, `Why?` and `Comments`. The first has `Fun`, `Funn` and `Fun, Easy`, the second has Near, Cheap and Near, and nobody has commented. In the first, count Funn as Fun and ask about Easy. Take the field, and make its chart a ring. Then add P4, who wrote Fun, Near and Thanks, and take the field.
- Right: the ring has Fun 3 and "Fun, Easy" 1, and "Why?: Easy" is still charted. No heading or earlier cell changed, and README.md and the ticket say that regrouping and choices cover added rows.
- Seen: suggested bars, with Fun 2, Funn 1 and "Fun, Easy" 1. The choice and its charts are gone, and the saved regroupings are empty. The preview gives no warning, and taking P4 out again brings nothing back. With P4's comment left empty, all is kept. It's also lost with just the two `Why?` columns, if P4 is the first to answer the second.

**2. A choice moves to the other question of the same title, and its chart shows a wrong count.**
- Input: two questions are called `Why?`. The first has Fun, Easy and Fun, and the second has Near, Cheap and Near. Ask about Fun in the first, and take the field. In one edit, swap the two columns and add P4, who wrote Near and Fun.
- Right: "Why?: Fun" has Fun 3 and Not Fun 1. The ticket says that choices are followed through edits, and that a choice's count is exactly how many ticked it.
- Seen: "Why?: Fun" has only Not Fun 4, with no warning. It's saved under the Near and Cheap question.
- It also happens with no column moved. 17 people answer two questions called `Which?`. Person n wrote "Club n" in both, except that P17 wrote Club 16 in the first. Ask about Club 16 in the first, and take the field. In one edit, change P17's second answer to Club 1, and add P18, who wrote Club 17 and Club 2. Club 16 should still have 2, with a warning that the first question no longer fits and will lose its own charts. It has 1, from the second question, which has been given the first's charts too.

**3. The ticket's mend for a shared title is incomplete.**
- Input: as in the ticket's case 7, but under the second `Why?`, P1 wrote Fun and P2 wrote Cheap. In the same edit that adds P21 and Hand, replace each Easy with Cheap in the first.
- Right: the first chart is still the ring. The ticket says that a charted question keeps its charts when its namesake has too many answers, and an edit changes both rows and columns. Here the first fits both before and after, and the second never does.
- Seen: the ring is gone, with no warning, and suggested bars are in its place.

### For the owner to decide

These may be deliberate, and README.md allows most of them, but each could hurt a user.

- **Should the preview warn before regrouping is lost?** Paste another survey by mistake, take the field and paste the first again, and its regrouping, choices and charts are gone. So are a question's if an edit empties its column. So are those of two questions that share a title and both fit, if a row and a column are added at once. The preview mentions none of these losses.
- **Are two edits in one draft "at once"?** Mend the heading `Clbus` to `Clubs`, and the preview shows that its regrouping has followed. Add a row before taking the field, and its regrouping and choices are gone.
- **Should a second tab's choices be overwritten?** One tab drafts the choice Sports, and another takes the field with Music. When the first takes the field, Music and its charts go, with no warning.
- **Should more things part choices?** Someone who wrote `Sports，Music`, `Sports、Music`, or the two on separate lines of one cell, is in Not Sports. Someone who wrote `Fish,chips` is in "Not Fish, chips".
- **Should a lone tick-all column be split?** `Which clubs, if any?` over `Sports, Music`, `Art, Golf` and `Art` becomes two questions, "Which clubs" and "if any?". Most tick-all answers have commas, so the new feature makes this likelier.
- **Should Other stay last when it wasn't moved?** With Bus, Car and Other, move Bus below Car, and add someone who wrote Bike. The order is Car, Bus, Other, Bike. README.md says both that Other is last unless you move it, and that new groups follow the placed ones.

### Also tried, with nothing wrong found

- 42 random charts of 1 to 600 people, in each shape, presenting or not, with the routes read back from the canvas. Each person had one route, in their answer's color. No spot was shared, and no swap within a group helped. At 1280 by 800, no sign or key covered a spot or another sign.
- 63 random choices against a separate model, after a reload, with mixed case, accents, apostrophes, emoji, spacing and separators. The counts and refusals agreed.
- 600 people with 16 choices, and a question with 600 different answers. The slowest move took 1.2 seconds to plan, and a reload took 2.5.
- Form exports, stray quotes, cells with several lines, text that's cut short or pasted twice, huge numbers, and answers such as `(blank)` and `<b>x</b>`.
- The show's keys and Escape inside Regroup, a very long title, and Forget it with two tabs open.

## 2027-01-08, at 1481f00

A second review of the same code, which looked where the first didn't. It found four more bugs, and the three above are still open. Each was seen in Chromium. The surveys are copied cells, with a Name column first (P1, P2 and so on), except in bug 5.

### Bugs, worst first

**4. Inserting a column moves a choice to another question, if their headings are empty.**
- Input: the two columns after Name have no headings. The first has Dog, Dgo and Cat, and the second has Bus, Car and Bus. Count Dgo as Dog in the first, ask about Bus in the second, and take the field. Then insert Hand (Left, Right, Left) after Name, and take the field.
- Right: the pets still have Dog 2 and Cat 1, and the choice still has Bus 2 and Not Bus 1. Neither question's heading or answers changed, and README.md says that charts and regrouping follow their questions.
- Seen: the choice has only Not Bus 3, and is saved under the pets. The ring of Bus and Car has become a ring of the pets. Their Count as is erased, so they have Dog 1, Dgo 1 and Cat 1. There's no warning.

**5. A lone column is cut in two at a number in its heading, if even one answer has a comma.**
- Input: the one column `Would you rather have $1,000 or a puppy?`, over Puppy, Puppy, `$1,000`, Puppy, Puppy and Puppy.
- Right: one question, with Puppy 5 and "$1,000" 1. README.md says that a lone column is taken for two if at least half of its answers have a comma, and here one in six does.
- Seen: two questions, "Would you rather have $1" and "000 or a puppy?". The first has Puppy 5 and "$1" 1. The preview lists both, with no warning. `Do you walk 10,000 steps a day?` is cut too, by one `No, never` among eight answers. With those same answers, `Do you walk a lot, or not?` stays whole.

**6. Rewording two questions with the same answers gives the first the second's regrouping and charts.**
- Input: `Q1` and `Q2` both have Yes, No, Yes and Yes. Count Yes as "Has a bike" in Q1 and as "Can swim" in Q2, and take the field. Then change just the headings, to `Bike?` and `Swim?`, and take the field.
- Right: "Bike?" has Has a bike 3, "Swim?" has Can swim 3, and the show has its three charts. No answer changed and no column moved. README.md says that a reworded question is known by its answers, and that regrouping never changes another question's groups.
- Seen: "Bike?" has Can swim 3, in both its bars and Q2's ring. "Has a bike" is erased, and "Swim?" has Yes 3 in newly suggested charts. There's no warning.

**7. Mending a heading erases its regrouping, choices and charts, if it then matches another heading.**
- Input: `Why?` has Fun, Easy and Fun, and `Wyh?` has Near, Naer and Cheap. In the second, count Naer as Near and ask about Cheap. Take the field, and make its chart bars. Then change just `Wyh?` to `Why?`, and take the field.
- Right: the second keeps its bars, with Near 2 and Cheap 1, and its choice. Only its title changed, and README.md says that it's then known by its answers. Unlike in bugs 1 to 3, no cell, row or column changed.
- Seen: a suggested ring, with Near 1, Naer 1 and Cheap 1. The choice and its charts are gone, and the saved regroupings are empty. There's no warning, and putting the typo back brings nothing back.

### For the owner to decide

- **Should ranges stay in order once any group has been moved?** With heights from 140 to 174, drag "No idea" to the front, and add someone who wrote 138. "135 to 139" stands last, after "170 to 174". Own ranges can likewise put "145 to 149" before "Under 145". README.md does say that new groups follow the placed ones.
- **Should renaming one range undo the others?** With 14 different heights, count "140 to 144", which has two, as Short. The other seven ranges turn into 12 separate numbers, and Short goes from first to after them. That follows from "as though they had written your text", but README.md also says that a group that's renamed whole keeps its place.
- **Should the example's show carry into a real survey?** Remove the example's charts, and paste a survey that also asks `How do you get to school?`. That question gets no chart of its own, though the others do. With the example untouched, its chart comes first, wherever its column is.
- **Should the arrow keys change a chart?** While the Question list has the focus, the right arrow swaps the chart's question and doesn't step the show. That's the browser's way, but there's no undo.
- **Should mending an unreadable saved survey bring its show back?** The text waits, but once it's mended, its charts and regrouping are replaced by a fresh paste's. I could only get there by changing the storage by hand.
- **Should a table with nine or more columns have counts in its cells?** Eight answers and the blanks are enough to lose them, and README.md doesn't say so.

### Also tried, with nothing wrong found

- 1,540 random steps in 110 surveys, against a separate model written from README.md. They mixed Count as, Drop a unit, Keep the largest, Own ranges, moving, Undo, Reset, added rows and reloads, with negative, decimal and far-off numbers. The groups, ranges and counts agreed.
- 2,449 random surveys with commas, semicolons, bars, quotes and line breaks in their cells. Every CSV or TSV text of several columns was read exactly. Copied cells with stray quotes were sometimes refused or joined, but always with a warning. Nine lone columns were split without one, at a comma or a semicolon, much as the first review found.
- Files with a byte-order mark, CRLF or CR, an empty file, and the same file opened twice. UTF-16 with its mark and Windows-1252 are refused with advice.
- 336 layouts in eight windows from 1024 by 768 to 3440 by 1440, presenting or not, with up to 17 by 17 groups. No sign left the stage or covered another, and no key had to scroll.
- Playing a whole show with a plume, the remote's keys from a disabled or hidden button, finding people by name, and clicking them on a stage that has shrunk for its key.
- Full storage, which gets a notice, and going Back to a page whose survey another tab has forgotten, which stays forgotten.
- Answers that only look alike, such as the flags of England and Scotland, or 2⁴ and 24, which stay apart.
- 600 people with 100 questions, 600 essays, and 20,000 rows, which are refused. The slowest step took about 3 seconds.
