# Reviews

## 2027-01-08, at a1a25a3

Three bugs, all in following questions that share a title through an edit. Each was seen in Chromium. The surveys are copied cells, with a Name column first: P1, P2 and so on.

### Bugs, worst first

**1. Adding one late row erases a question's regrouping, choices and charts.**
- Input: the headings are `Why?`, `Why?` and `Comments`. The first has `Fun`, `Funn` and `Fun, Easy`, the second has Near, Cheap and Near, and nobody has commented. In the first, count Funn as Fun and ask about Easy. Take the field, and make its chart a ring. Then add P4, who wrote Fun, Near and Thanks, and take the field.
- Right: the ring has Fun 3 and "Fun, Easy" 1, and "Why?: Easy" is still charted. No heading or earlier cell changed, and README.md and the ticket say that regrouping and choices cover added rows.
- Seen: suggested bars, with Fun 2, Funn 1 and "Fun, Easy" 1. The choice and its charts are gone, and the saved regroupings are empty. The preview gives no warning, and taking P4 out again brings nothing back. With P4's comment left empty, all is kept. It's also lost with just the two `Why?` columns, if P4 is the first to answer the second.

**2. A choice moves to the other question of the same title, and its chart shows a wrong count.**
- Input: two questions are called `Why?`. The first has Fun, Easy and Fun, and the second has Near, Cheap and Near. Ask about Fun in the first, and take the field. In one edit, swap the two columns and add P4, who wrote Near and Fun.
- Right: "Why?: Fun" has Fun 3 and Not Fun 1. The ticket says that choices are followed through edits, and that a choice's count is exactly how many ticked it.
- Seen: "Why?: Fun" has only Not Fun 4, with no warning. It's saved under the Near and Cheap question.
- It also happens with no column moved. 17 people answer two questions called `Which?`. Person n wrote "Club n" in both, except that P17 wrote Club 16 in the first. Ask about Club 16 in the first, and take the field. In one edit, change P17's second answer to Club 1, and add P18, who wrote Club 17 and Club 2. Club 16 should still have 2, with a warning that the first question no longer fits and will lose its own charts. It has 1, from the second question, which has been given the first's charts too.

**3. The ticket's mend for a shared title is incomplete.**
- Input: as in the ticket's case 7, but under the second `Why?`, P1 wrote Fun and P2 wrote Cheap. In the same edit that adds P21 and Hand, replace each Easy with Cheap in the first.
- Right: the first chart is still the ring. The ticket says that a charted question keeps its charts when its namesake has too many answers, and an edit changes both rows and columns. Here the first fits both before and after, and the second never does.
- Seen: the ring is gone, with no warning, and suggested bars are in its place.

### For the owner to decide

These may be deliberate, and README.md allows most of them, but each could hurt a user.

- **Should the preview warn before regrouping is lost?** Paste another survey by mistake, take the field and paste the first again, and its regrouping, choices and charts are gone. So are a question's if an edit empties its column. So are those of two questions that share a title and both fit, if a row and a column are added at once. The preview mentions none of these losses.
- **Are two edits in one draft "at once"?** Mend the heading `Clbus` to `Clubs`, and the preview shows that its regrouping has followed. Add a row before taking the field, and its regrouping and choices are gone.
- **Should a second tab's choices be overwritten?** One tab drafts the choice Sports, and another takes the field with Music. When the first takes the field, Music and its charts go, with no warning.
- **Should more things part choices?** Someone who wrote `Sports，Music`, `Sports、Music`, or the two on separate lines of one cell, is in Not Sports. Someone who wrote `Fish,chips` is in "Not Fish, chips".
- **Should a lone tick-all column be split?** `Which clubs, if any?` over `Sports, Music`, `Art, Golf` and `Art` becomes two questions, "Which clubs" and "if any?". Most tick-all answers have commas, so the new feature makes this likelier.
- **Should Other stay last when it wasn't moved?** With Bus, Car and Other, move Bus below Car, and add someone who wrote Bike. The order is Car, Bus, Other, Bike. README.md says both that Other is last unless you move it, and that new groups follow the placed ones.

### Also tried, with nothing wrong found

- 42 random charts of 1 to 600 people, in each shape, presenting or not, with the routes read back from the canvas. Each person had one route, in their answer's color. No spot was shared, and no swap within a group helped. At 1280 by 800, no sign or key covered a spot or another sign.
- 63 random choices against a separate model, after a reload, with mixed case, accents, apostrophes, emoji, spacing and separators. The counts and refusals agreed.
- 600 people with 16 choices, and a question with 600 different answers. The slowest move took 1.2 seconds to plan, and a reload took 2.5.
- Form exports, stray quotes, cells with several lines, text that's cut short or pasted twice, huge numbers, and answers such as `(blank)` and `<b>x</b>`.
- The show's keys and Escape inside Regroup, a very long title, and Forget it with two tabs open.
