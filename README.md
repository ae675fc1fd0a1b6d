# The Story and Its Table

This web page is for an editor who gets a revised spreadsheet just before a story is published. It links each number in the story to the cell or calculation behind it. When the new table arrives, it shows which sentences have become wrong, and offers corrections in the story's own style.

It has no server, and the work stays in the browser. It's written in Stet, whose pages are experimental, and it has only been tried in Chromium.

## Try it

Run `stet run --watch`, and open http://127.0.0.1:8080.

1. Paste this story and this table, and press "Find the claims".

       Ashby had 412 cases, nearly half of the total. Elmton had 352.

       Town,Cases
       Ashby,412
       Elmton,352
       Oakham,91

2. The page marks "412", "nearly half" and "352". Each of those is a *claim*, and the cell or calculation behind it is its *source*. Each has just one likely source here, so press "Confirm 3 clear matches" to *link* them all.

3. Press "Paste or choose", paste this revision, and press "Check the story".

       Town,Cases
       Ashby,480
       Elmton,352
       Oakham,91

4. The page says "1 sentence is wrong". Press "Accept 2 corrections" and then "Copy story", and you have this:

       Ashby had 480 cases, more than half of the total. Elmton had 352.

In a real story, some claims have several sources or none. You then choose one, link the claim by hand, or say that it isn't from the table. To check words that the page missed, such as "leads", use "Mark words". Press `?` to list the keys.

## What is proved, and what is only tested

`stet test` runs the tests, `stet prove` proves the rules below, and `stet prove --list-claims` gives their exact terms. A proof covers every input, but only calls that return.

The proofs begin after the story and the table have been read, and end before anything is drawn. So finding a claim and reading its words are only tested. So is reading a table: its names, numbers, units, summary rows and order of periods, and which columns are of falls. No proof can tell that a link is the one that the sentence meant, so "Holds" only says that the words, as they were read, are true of that link. [Limits](#limits) says how that can go wrong.

**A figure is judged at the precision in which it was written.**

- It's proved that a figure with no hedge holds for just the values that round to it, so two different ones of the same precision never both hold. "About" holds for that same range, "nearly" for the part below the figure, and a bound such as "more than" for any value on its side.
- It's proved that each cell, total, sum, average, share, change and count is what the named cells come to. It has a value whenever they're there and readable, unless a blank or a lost total row stops it.
- It's proved that a row's place is one more than the number of ordinary rows ahead of it, and that a rank holds only if it gives that place and any tie. Where the falls between two columns can be ranked, a rank among them is broken for a row that didn't fall, and likewise for rises.
- It's proved that "rose" or "up" holds just if its link's second number is over its first, or its cell of changes is over zero, and likewise for a fall. "Rose 12%" never passes for a change between two numbers that isn't a rise, nor "fell 12%" for one that isn't a fall, unless the figure is zero or its link takes a fall as a positive number.
- It's proved that a confirmed claim's label is its verdict, and that the sentences listed as wrong are those with a broken claim. The heading "Every linked claim holds" is never chosen while a claim is open, broken or can't be checked, or the page is asking about a total row.
- The tests alone cover how many zeros are taken as rounding, the ranges of words such as "half", which links take a fall as positive, renames, and that the page judges against the latest table.

**Nothing is corrected because a revision blanked a cell or lost its total row.**

- It's proved that if an ordinary row keeps its name and loses a number, no sum, average, share, rank or count that needed the whole column can be checked. For a rank or a count of moves, the row must have had both numbers. A sum of chosen rows can't be checked unless each is there, has a number and isn't a summary.
- It's proved that if the original has one total row and the revision has none, no claim that uses the total can be checked. If the revision also lacks that name and has a new row, nor can an average, a rank or a count. A claim whose source can't be worked out gets no correction.
- The tests alone cover rows that share a name or have a new one, telling a last row from a note, which row is a revision's total, an original with several totals, and the rows that a panel names.

**A number with several possible sources stays unconfirmed until you choose one.**

- It's proved that each source that the search tries is proposed, once, just if the words hold for it. The search is given every row, or else a figure's proposals say that there may be others.
- It's proved that confirming in bulk only links open claims that have one proposal, about which none of the doubts under [Clear matches](#clear-matches) was found, and their repeats. The search only counts the source of a rank, or of a direction with no figure, as named if its sentence names one of that source's rows.
- It's proved that choosing for one claim changes no other but its repeats, and that neither way of confirming changes the text or a claim that you've settled. A repeat only gets its figure's source, and never if another was proposed, there may be others, or its sentence was found to rule that one out. Otherwise, if that's its one proposal, it does get it.
- It's proved that an unconfirmed claim gets no verdict. Correcting, revising and renaming confirm nothing, and editing and marking bring in no new link. Neither bulk action does anything while there's a total row to ask about.
- The tests alone cover which sources and roundings are tried, in what order they're listed, and which rows and years a sentence gives. They also cover which figures have the same number and unit, which may be years, a repeat with no proposal, that each claim is handed its own sentence and proposals, and finding the row to ask about.

**Accepting a correction changes only that claim's characters.**

- It's proved that cutting a story into claims loses no character, and that accepting leaves the rest of the text and the other claims as they were. The link keeps its source, and only takes a tighter rounding at which the new words hold. Apart from Undo, Redo and a new story, the text only changes when you accept, retype or edit.
- It's proved that accepting in bulk only changes broken claims, to words that hold and have no warning. It never changes words that read as a rank, or a claim that begins in a quotation that was found. Any other broken claim does get its first correction, if it has one with no warning.
- It's checked on every call that a correction, read afresh and apart from its sentence, holds for the table.
- The tests alone cover the other warnings, finding quotations, and that there is a correction, near the real number and in the story's style.

**Words that you mark are judged by their meaning, and only you can change them.**

- It's proved that marking and unmarking change no character, and that marking makes one unconfirmed claim while those outside it keep their places and links. Your claim gets the verdict that its meaning would get in the story, and no correction. While it's broken or can't be checked, each correction in its sentence has a warning. Retyping changes its characters alone, and keeps its source or unconfirms it.
- The tests alone cover the other rules under [Marked words](#marked-words).

**Work that an earlier page saved opens with its text and links.**

- It's proved that the text is the same, and that each claim ends where it did and keeps its decision, though it may take fewer zeros as rounding. It keeps its source too, but for one step that names rows which were saved by position. Any other claim is open.
- The tests alone cover those rows' names, where a claim now begins, its new rounding, and which words become claims.

The compiler also checks that only the controls meant for it can confirm a claim, take a bulk action, retype marked words or mark a total row, and that nothing is saved but by a change, Undo or Redo. That those controls wait to be used is only tested, and so are Undo, Redo, which links an edit keeps, and what's shown, saved and copied.

## The rules

These add to the promises above.

### Figures and phrases

The arithmetic is exact, and a tie rounds away from zero.

| Words | Hold for |
|-|-|
| $4.2 million; $4.20 million | 4,150,000 to just under 4,250,000; a tenth of that range |
| 12,000 | Exactly that, if its source is. It's also tried as rounded, down to two digits, so 12,040 is a possible source too. A claim's panel shows its rounding, and lets you change it |
| about 5,000; nearly 5,000 | 4,500 to 5,500; 4,500 up to 5,000. A hedged percentage, or a figure such as "about 100", keeps one more digit |
| half; about half; nearly half | 47.5% to 52.5%; 45% to 55%; 45% up to 50% |
| a quarter; one in five; one in 10 | 22.5% to 27.5%; 18% to 22%; 9% to 11% |
| seven in 10; nearly seven in 10; 47 out of 100 | 65% to just under 75%; 65% up to 70%; 46.5% to just under 47.5%. That goes for two or more out of 10 or 100 |
| doubled; nearly doubled | 1.9 to 2.1 times; 1.75 up to 2 |
| more than, topped, at least, or more; under, at most, by up to, of up to | Any value on that side. One that's a step or more away "holds loosely", and is offered closer words. Such a source isn't proposed |
| highest | First place alone. A tie is "joint-highest" |

- "Up to" is a ceiling only straight after "by" or "of". Anywhere else those two words are passed over, so "fell up to 12%" is "fell 12%". After a verb of rising they're read as "to", so "climbed up to 412" and "rose up to 12%" give a level and not a change.
- "Up" or "down" is a claim of its own straight before "from", or between a form of go, edge, tick, inch, creep or move and "to". Its correction is the opposite word, and it's broken with none if the number didn't move. "Up 13 percent" and "down by 50" are single claims.
- "Above", "below" or "under" straight after a word such as "fell" gives the level that was reached, so "fell below 5%" is two claims. "Rose over 5%" is a change.
- "Rose" or "Fell" with a capital is only a claim in a headline that's in capitals or title case.
- A number from 1800 to 2100 with no comma is a year, unless the original table has it as a cell or a total, or it's a round figure with a hedge, such as "nearly 2000".
- A day beside a month isn't a claim. The month has to be in full, or be Jan., Feb., Aug., Sept., Oct., Nov. or Dec.

### Tables

- A table can be copied cells, a CSV file or the first sheet of an .xlsx file, up to 1 MB. It needs a row of headings, and a column that names the rows.
- A column headed "Rank", "Position" or "#" doesn't name the rows if the other columns can tell them apart. Columns of names, years or weeks then join in from the left until they do, as in "Elmton, PA". A row such as `Total,,855` goes by its first column.
- Notes under a table are left out. A note is a line with nothing beside it, or one that begins "Source:", "Note:" or "*". But "*Oakham" with a number beside it is a row, unless the comma only cuts a note in two, as in "* Provisional, 2026" or "*Rate per 100,000".
- A change runs from the earlier period to the later, going by years, months, quarters, weeks and words such as "this year". "Previous", "prior" and "earlier" come before any other period, and "latest" comes after, unless the heading gives its own year. Otherwise it follows the table's order. Months such as "Mar-26" are taken as newest first only if each is the very month before the one above.
- A number with no sign is a fall only under a heading such as "Decline" or "Cuts".
- A calculation skips a cell that's blank in the original, and a ranking by percentage skips a row that starts at zero or less. The claim's panel names the rows that it skips, or that stop it.

### Total rows

- A table's total is its total row if it has just one, and otherwise the sum of its ordinary rows. Sums, ranks and counts skip rows named like "Total", "Subtotal" or "Average", but not "All other towns". Any other summary is an ordinary row until you mark it.
- In a table with no total row you can mark one row as the total, or unmark it. It's then treated like a row named "Total", in revisions too.
- In either table, if the first or last of three or more ordinary rows is the sum of the others in some column (zero aside), the page asks whether it's the total. Your answer is saved under the row's name, and can be undone.
- If the original has one total row, a revision's only total row is its total. Among several, it's the one with the original's name, or else the one that you mark. Otherwise it's lost. If there's also a new row, each stopped claim's panel asks whether the total was renamed, and naming or marking it settles that.
- If the original has several total rows, a revision's total is its sum too, unless you mark the only one that's left. If one has gone and there's a new ordinary row, sums, averages, ranks and counts wait for the same question.
- The page warns if a revision's total row no longer adds up.

### Revisions

- A link names its rows and columns, so a revision may reorder them. If one is missing, repeated or unreadable, the claim can't be checked. If it's missing, the page asks whether it was renamed.
- A revision keeps its original's decimal mark, unless at least two more of its cells have the other. A cell with a mark out of place is unreadable.
- A cell that's suppressed ("*", "n/a", "<5") stops the claims that a blanked one does, and neither stops a total that comes from a total row, or the count of all the rows. If a row has gone, a blank in a new row stops them too, since that may be the same row renamed.
- If a row seems to have gone, a line at the foot of the revision is taken for it, blanked, if it's that name with a footnote mark, such as "Oakham*" or "Oakham [c]". So is any other name with empty cells beside it, unless it begins with a mark, or has a colon or a verb such as "are".
- The overview lists each sentence that names a changed or missing row and has no linked or open claim. That doesn't stop the all-clear, which says how many there are. A row has changed if one of its cells is different or has gone with its column, and a new row or column changes none.

### Which rows a sentence names

- A sentence names a row by its whole name, in either case, so "Brooks" isn't "Tom Brooks". A row that two columns name, such as "Ashby, March 2026", needs each part.
- A month that's written in full, with its capital, names each row for that month. The table may have it as "March 2026", "Mar 2026", "Mar", "Mar-26", "2026 MAR" or "2026-03", and September as "Sept" too. A plain "may" names nothing. Likewise, "Q2" or "second quarter" names "Q2", "Q2 2026" and "2026 Q2".
- A month or a quarter that has a year doesn't name another year's row. The year may be written as in "March 2026", "the second quarter of 2026" or "2026 Q2", or as in "March, 2026" unless a word comes straight after it.
- A name that's only there inside a longer one, as in "North Ashby", doesn't count for a rank, a direction, a sum, a repeat or the list of unchecked sentences.

### Sources

- The page proposes cells, totals, sums, averages, shares, changes, ranks and counts. If the rows are periods, the latest is proposed whether or not it's named.
- The sum of two or more ordinary rows can be a figure, or part of a share or a change. It's proposed for exactly the rows that a sentence names, unless that's all of them, and never for a column of rates. Its change is proposed for a verb too, so in "Ashby rose while Elmton fell", one verb may have two sources.
- For a direction, a change between two periods that the sentence names is listed first, however far apart they are. A row that it names is listed ahead of the total, unless it names the total row too, and a sum of chosen rows is last.
- By hand, you can also count the rows that are more than, at least, less than or at most a number. Type it in full, even if the column is in millions. The comparison is exact.
- In a table of over 100 rows and 10,000 numbers, or one with over 50,000 shares between its columns, every cell is searched, but calculations only for the rows that the story names. Rows or columns that share a name aren't searched at all.

### Clear matches

A claim with one proposal is a clear match unless there's one of these doubts. Its panel gives the first that applies, and you can still confirm it by itself.

1. There may be other sources, because it's a figure and the table wasn't searched in full.
2. It may be a year, because it's from 1800 to 2100 and has no comma, unit or hedge.
3. It's a figure in another year. A heading's year comes after it, before the next claim or punctuation, and its source's headings only have other years. So "412 cases in 2025" waits if the 412 is under "Cases 2026", and "412 cases, against 305 in 2025" doesn't.
4. The story doesn't name its source. For a figure, the source may be a total, the latest period, or a row that its sentence or an earlier one in its paragraph named. For a rank or a direction, its own sentence has to name the row, or the total row for a total. If that sentence gives a heading's year and the source's headings have years, it has to give one of those too.

### Repeats

- Confirming a figure confirms its open repeats to the same source, whether you pick a proposal, link by hand or confirm the clear matches. The page says how many, the button's count leaves them out, and one Undo takes them all back. Choosing for one figure does this even while the page is asking about a total row. Afterward each claim is unlinked, relinked or corrected by itself, and changing a rounding confirms none.
- A repeat has the same number, unit and hedge, however it's spelled. So "4.2 million" repeats "4,200,000", "half" repeats "50%", "twice" repeats "doubled", and "around" is the same hedge as "about". A currency's sign is a unit, so "$412" repeats neither "412" nor "US$412".
- A whole number from −99 to 99 with no unit has no repeats, even with a hedge or a direction. Nor has a rank, a direction with no figure, marked words or a number that may be a year.
- A repeat's sentence rules a source out if it puts the figure in another year, or names a row when the source is only about others. So "Elmton had 412" doesn't follow "Ashby had 412". A total or an average is about every row. Naming the total row holds up a row's own number, but not its share of the total.
- A repeat with no proposal follows its figure, unless it could follow two clear matches with different sources.
- A repeat that gives a direction, where the figure gives another or none, only follows a change that went that way. So "up 37%" can follow "37%", but not if that's a share or a fall.
- Each repeat gets the tightest rounding at which it holds, and is judged at its own precision. So "48.0%" is broken for 48.2%, though "48%" holds. If you link a figure to a source that it isn't true of, its repeats are broken too.

### Corrections

- Accepting a correction tightens its link's rounding, where the same words newly linked would get a tighter one. So "about 5,000", corrected to "about 1,000", holds from 950 to 1,050.
- A correction never takes away the "below" of "fell below", or a verb such as "topped", so there may be none to offer.
- A correction that has a warning can only be accepted by itself. It has one if it's to a rank or in a quotation, reverses a direction or takes it away ("+0"), changes a count to or from one, or turns a word such as "doubled" into a percentage.
- It also has one if its cell, total, average or sum moved one way from the period before in the original, and no longer does. For a sum of Q3 and Q4, the period before is Q1 and Q2.
- Quotation marks may be single or double, straight or curly, or « and ». An apostrophe inside a word ("it's") neither opens nor closes a quotation, and one at the end of a word ("the towns' leaders") doesn't open one. Speech with no opening mark isn't a quotation.
- If the marks leave doubt, the longer quotation is taken. It runs past the apostrophe of "the towns'" if a closing mark comes before the next quotation opens. One that's never closed runs to the end of its paragraph, and the mark in "the '90s" opens one.

### Marked words

- Choose "Mark words", press the first word and the last or drag over them, and type what they mean. From the keyboard, that's `m`, the arrows and Enter.
- A mark is a run of whole words in one sentence. It replaces the claims that it takes in, and is refused if it cuts through one. Removing it brings them back unconfirmed, or if you've retyped it, finds the claims in its new words. Marks are saved, can be undone, and survive an edit as links do.
- Its meaning is one claim that the page can read, such as "doubled" or "more than half". That's proposed and confirmed as if the story had been written with it, so for a ceiling, type "at most 400" and not "up to 400". A row that's named in the marked words counts as named.
- The meaning can also be "more" or "less". Those compare two numbers that you pick, and a tie breaks both.
- Its sources are looked for in the original table. If its sentence has changed since the first revision came, or that revision was saved before there were marks, they're looked for in the revision too.
- A broken mark says what's true now. You can retype any mark's words and meaning, within one sentence.
- A new meaning keeps the source if it's the right kind, true or not, and its rounding starts afresh. So "highest" keeps its rank as "second-highest" but not as "lowest", and "more than 400" keeps its cell as "390" but not as "doubled".

### Editing and saving

- A sentence that you rewrite loses its links. The others keep theirs, unless a line break has cut one of their claims in two. One that's there twice keeps them as long as its paragraph is unchanged.
- If another tab has changed the story or its table meanwhile, Save warns once. What's typed in the form is lost on a reload. Undo works until the page is reloaded or another tab saves.
- A link, a marked total or a rename that an earlier page saved under a row's position takes the name that the original has there, or else the revision.
- An "up to" that was saved as a ceiling is judged by today's rule. Its figure's last zeros become exact, unless the original table only matches them as rounding. An "up" or a "down" that wasn't a claim then becomes an open one.
- Other saved claims keep their old bounds and rounding until their sentence is rewritten, so a saved "climbed up to 412" is still one claim about a change. A saved "fell below 5%" can't be checked, and is searched afresh when the story is next saved.

## Limits

Many of these can leave a false sentence marked "Holds", or have a true one corrected.

### Words that are missed or misread

- The page reads English, and never checks the grammar round a correction. "Climbed up to" can become "dropped up to", so reword it.
- It doesn't mark "a majority", "hundreds", or the direction in "shot up to", "was down to" or "went up sharply to". The list of unchecked sentences misses one that only says "it", or that has some other linked claim.
- It doesn't see a "never" or a "not" that's apart from its figure. It takes "passed 400" for a plain figure until you mark it, and calls "can hold up to 500" broken for 480.
- "Handed over 412" is read as a bound, and the "$4" of "between $4 and $5 million" as four dollars. It also misreads "1 204", the 3 of "3 to 4 million", "stepped down from", "raised $412" and "412 below the poverty line", though those usually find no source.
- A number that isn't a figure, as in "per 100,000 people" or a link to `/reports/412`, is corrected if it happens to match a cell.
- "Nearly a million" holds for 510,000, and "about a hundred" for 51, so write those in digits. "Up 0 percent" holds for no change, or a fall of under half a percent.

### The wrong source, or none

- "Cases rose in Ashby" can be a clear match to "# to Cases" or "Position to Cases".
- "In 2025, Ashby had 412" can be a clear match to "Cases 2026", and "412 in 2025" to the last row of a table of years. "More than 300 in 2026" can be offered only 2025's 310, since 2026's 412 just holds loosely.
- "Elmton had 60 more cases than Ashby" holds when Elmton had 60 fewer. "Ashby and Elmton each had more than 300" is only checked for one of them.
- The 412 of "412 beds" follows that of "412 cases", and isn't shown in the list of clear matches. It needs "Change the source" before it can be "Not from the table". In a table that isn't searched in full, a repeat with no match follows a link that you make by hand, though it may have a source that wasn't tried.
- "It had 412" keeps its link when the sentence before is rewritten to be about another town.
- A round figure often has several sources, and waits for you.
- One "<5" or "[c]" in the original leaves its column's total with no source. So does a last total row that's smaller than an ordinary row, as `Total south,91` is beside Ashby's 412.
- "Rose 2 percentage points" has no source in a column of proportions, nor "a deficit of $4.2 million" in a cell of −4.2. Linked by hand, they're corrected to "0.02 percentage points" and "a deficit of −$4.2 million".

### Ranks

- Words that aren't about the table's ranking can be clear matches, and be offered a new place. Among them are "the most recent figures", "Ashby's largest hospital", "one of the county's highest" and "Ashby and Elmton had the highest". "The next highest" is read as first place.
- "The highest rate" can be a clear match in a column of cases. In a table with a row for each place and year, a rank is taken over all the years.
- "Fastest" counts from the largest number, even in a column of times. In a single column of changes, "the steepest fall" can hold for a row that rose, and "the biggest rise" for one that fell.

### Tables that are misread

- A row such as "Total Recall" is taken for a total, left out of ranks, and can't be unmarked. "All other towns" is ranked like a town.
- If two rows of a ranked list have one name, and no other column tells them apart, all its rows go by position. A link can then give one town another's number.
- Periods can be read backward, so that a rise passes as "fell". That happens to months that are sorted by name or by size, and to headings in the order `FY26,FY25`, `2026,Last year` or `Now,A year ago`.
- A row such as "2026M03", "May 2026 (provisional)" or a full date isn't named by its month. A story's "Sept" or "2nd quarter" only names a row that's written in the same way. Any "May" with a capital is taken for the month, and so is a season from "2000-01" to "2011-12".
- In a CSV file, a last row such as `*Apollo 13,412` is taken for a note, unless the original had that row or the one above is named in the same way, as "Apollo 12" is.
- An .xlsx file's hidden rows are counted. Its dates are four years early if it counts from 1904, and a conditional format can turn them into percentages. The reader has only been tested on workbooks made by hand, and not on any saved by Excel.

### Revisions that mislead

- You can't say that a total row has simply gone. If a revision drops it and also adds a real new town, its totals, averages, ranks and counts can't be checked. Paste it again with a total row.
- A revision's only total row is taken for the total, even "Total excluding Ashby". A stale one gets a warning, but doesn't stop the all-clear.
- A total is corrected with no warning if a row is left out or is there twice, or if a footer such as `Last updated,2027` or `All Towns,856` is read as a row. The same goes for a blanked last row whose new name reads like a note, such as "*Oakham Vale". But if a row has gone, a note such as "Provisional figures" with empty cells beside it is taken for that row, and stops the totals.
- A blank is only compared with the original. If one revision adds a number and the next blanks it, the total is corrected to what's left, though its panel names the row.
- A change of unit gets no warning. If `0.125` becomes `12.5%`, "12.5%" is corrected to "1,250.0%". Currencies aren't compared, `45m` is 45 million even for minutes, and a `2.412` that meant 2,412 can be read as a decimal.
- A new column or period, such as `Cases (revised)` or a later month, leaves each link on the old one, and doesn't stop the all-clear.
- The warning about a turn only looks at the period before, so the 300 of "rocketed from 300" is corrected in bulk.
- The question about a rename begins on the first new row, and a wrong answer can't be undone after a reload, even by pasting the revision again.
- If you replace the story and its table in "Edit story", the old revision still judges them. Use "New story" instead.

### A frozen page

- A table of 100,000 numbers or hundreds of columns can take 10 to 20 seconds to open. One with a column for each day can take minutes, and again at each reload. With 1,095 days, 50 rows took about a minute and a half, and 100 rows took three to five minutes.
- A list whose lines have no full stops can be taken for one sentence. Editing one line then unlinks them all, and with 320 lines, opening and each correction took 25 seconds. Full stops mend both.

## The code

It's all in site/src. desk.stet and selection.stet have the state, views/ draws it, and app.stet has the claims about every handler. The other folders have no vars or views.

| Folder | What it has |
|-|-|
| numbers/ | Exact fractions, and when a written number is true of a value |
| words/ | Finding, reading and writing figures, phrases, sentences and quotations. months.stet has the one list of months |
| tables/, workbooks/ | Reading a table, with its names, notes and periods. pairing.stet matches a revision to its original, recall.stet carries over its blanks and its total, and revision.stet says what changed |
| links/ | Sources, ranks, verdicts, roundings and corrections |
| proposals/ | The search for sources. naming.stet says which rows a sentence names, and years.stet which years it gives |
| stories/ | A story's claims and the saved work. review.stet puts together what placing, sourcing, judging, correcting and warnings say of each claim, and doubts.stet says why one has to wait |
| old_work/ | A mend for each kind of work that an earlier page saved. `Work.opened` runs them in order |
| testing/ | The tests' shared tables (samples), their way through the rules (checking) and through the page (pages), and work that earlier pages saved |
| example/ | The story behind "Try it on an example" |

Tests are filed by subject, beside the code that they're about. Those at the top of site/src, in views/ and in old_work/opening.tests drive the page. A spec function, or a plain model such as proposals/plain_search.tests, is kept apart from the code that it checks.

The page uses Stet's look, data_table, panes, uploads, undo, dialog, combobox, toasts, tooltips, shortcuts and icons. It leaves diff_view, since each struck-out claim has to be a control with its own verdict. Combobox picks the rows of a sum, and a plain select picks one row, since that already goes by typing. The table doesn't sort, because data_table can't sort columns that are made as the page runs.
