# The Story and Its Table

A web page that pairs the numbers in a news story with the cells and calculations behind them. When the data is revised, it shows which sentences have become wrong. It has no server, and the work stays in the browser.

It's written in Stet, whose pages are experimental. It has only been tried in Chromium.

    stet run --watch    # serves it at http://127.0.0.1:8080
    stet test
    stet prove

## Using it

1. **Paste the story beside its table,** or try the example. The table can be copied cells, a CSV file or the first sheet of an .xlsx file, up to 1 MB. It needs a row of headings, and a column that names the rows.
2. **Link the claims.** The page marks figures and phrases such as *nearly half*, *doubled*, *fell* and *highest*, and proposes the cell, total, sum, average, share, change, rank or count behind each. Confirm the clear matches at once, and choose for the rest. You can also link a claim by hand, or say that it isn't from the table. Confirming a figure confirms its repeats too.
3. **Drop in the new table.** Each linked claim holds or is broken, and a broken one has corrections in the story's own style. Accept them, singly or in bulk, and copy the story.
4. **Mark the words that it missed,** such as *leads* or *overtook*. Choose "Mark words", press the first word and the last or drag over them, and type what they mean. From the keyboard, that's `m`, the arrows and Enter. After a revision, the overview lists the sentences that are worth a look.

Undo works until the page is reloaded or another tab saves, and `?` lists the keys.

## The rules it keeps

A proof covers every input, but only calls that return, and not what's drawn on the screen. `stet prove --list-claims` lists what's proved.

**The proofs begin after the story and the table have been read.** These are only tested, and every rule below relies on them:

- Finding a claim and reading its words, such as which end a rank counts from, or whether "up to" is a ceiling.
- Reading a table: its rows and their names, its numbers and their units, which rows are totals or other summaries, which period is the earlier, and which columns are of falls. The .xlsx reader has been tested on workbooks made by hand, and not on any saved by Excel.

Nor can a proof tell that a link is the one that the sentence meant. So "Holds" only says that the words, as they were read, are true of that link. REVIEWS.md has cases where a false sentence holds, or a true one is corrected.

**A figure is judged at the precision in which it was written.** "$4.2 million" holds from 4,150,000 to just under 4,250,000, and "$4.20 million" over a tenth of that range. The arithmetic is exact, and a tie rounds away from zero.

- Proved, of figures: a figure with no hedge holds for just the values that round to it. It's rounded at its last digit, unless its last zeros are taken as rounding. "About" holds for that same range, "nearly" for the part below the figure, and a bound such as "more than" for any value on its side. Two different figures with no hedge and the same precision never both hold.
- Proved, of values: once a table has been read, a name finds the one row or column that has it. Each cell, total, sum, average, share, change and count is what those cells come to, and has a value whenever they're there and can be read, and none that it used has been blanked. A figure is compared with that value, as an amount, a percentage or so many times. A total is what's in the table's total row, or else the sum of its ordinary rows. But where a revision has lost its total row, a total, an average or a count may have no value, as the rule below says.
- Proved, of ranks: a row's place is one more than the number of ordinary rows that are ahead of it, and it's tied if another is level. A rank holds only if its words give both that place and that tie. If a rank is linked to the falls between two columns, and that ranking can be made, it's broken for a row that didn't fall, and likewise for rises. That doesn't cover a single column of changes, where "the steepest fall" can hold for a row that rose.
- Proved, of directions: a linked "up" or "rose" holds if its link's second number is over its first, or its cell of changes is over zero, and is broken otherwise. The same goes for "down" or "fell" and a fall. "Rose 12%" is never passed for a change between two numbers that isn't a rise, nor "fell 12%" for one that isn't a fall, unless the figure is zero or the link is reversed, which means that it takes a fall as a positive number.
- Proved, of verdicts: a confirmed claim is labeled "Holds", "Holds, loosely" or "Broken" exactly when that's the verdict on its words and link. The sentences that are listed as wrong are those with a broken claim. The heading "Every linked claim holds" is never chosen while a claim is open, broken or can't be checked, or the page is asking about a total row.
- Only tested: how many of a round figure's zeros are taken as rounding, which sets the range of "about 5,000"; the exact ranges of words such as "half" and "doubled"; which links are reversed; finding a renamed row or column; and that the page judges against the latest table.

**No total, average, share, rank or count is corrected because a revision blanked a cell.**

- Proved, for a row that keeps its name: if the original had a number there and the revision has none, then no total, average or rank of that column can be checked, nor a share or a count that needs the whole column. For a rank or a count of rises or falls, the row must have had both numbers. A total that comes from a total row is still used.
- Proved: a sum of chosen rows can't be checked unless each is there, has a number and isn't a summary. A claim whose source can't be worked out gets no correction.
- Only tested: rows that share a name or have a new one, telling a last row from a note, that a blank doesn't change the count of rows, and the rows that the panel names.
- The rule doesn't cover a row that the revision leaves out altogether. The total is then corrected to what's left. That's also what happens to a blanked last row whose new name reads like a note, such as "*Oakham Vale".

**No total is corrected because a revision renamed or dropped its total row.**

- Proved: if the original has one total row and the revision is left with none, no claim that uses the total can be checked. If the revision also lacks that name and has a new row, nor can an average, a rank or a count.
- Only tested: which row of a revision is its total, including one that you name or mark; which rows are new, where some share a name; an original with several total rows; and that the page asks about the name.
- The rule doesn't cover a revision whose only total row is another one, even "Total excluding Ashby". That's taken for the total.

**A number with several possible sources stays unconfirmed until the editor chooses one.**

- Proved, of the search: of the cells and calculations that it tries, each one that the words hold for is proposed, once, at whichever rounding it matches. One that only holds loosely isn't, so "more than 300" isn't offered a 412. The search is given every row, or else a figure's proposals carry a note that there may be others.
- Proved, of confirming: confirming in bulk changes only open claims that were given exactly one source, with no such note, and their repeats. Choosing for one claim changes no other but its repeats. A number that's read as a possible year, or a figure that's found to be put in another year, is never a clear match. Neither way confirms any other claim that was given several sources or that note, even if it's a repeat. An unconfirmed claim never gets a verdict. Correcting, revising and renaming confirm nothing, and neither editing the story nor marking it brings in a link that it didn't have.
- Proved, of total rows: neither bulk action changes anything while there's a row to ask about. Finding that row is only tested, and so is treating a marked row like one named "Total".
- Checked by the compiler, for every handler: one claim is only confirmed from a source's button, its number key, the dialog for linking by hand, or the rounding of a linked claim, and the last of those confirms no repeats. Each bulk action is only taken from the view that has its button, and a row is only marked or unmarked as the total by the controls for that. Nothing is saved but by desk.stet's three functions for a change, Undo and Redo.
- Only tested: which cells and calculations are tried, which rows a sentence names, which numbers may be years, which year a figure is put in, and which roundings are tried. For whole numbers and percentages in a table of two years, that's compared with a plain search. Undo and Redo are only tested too, and so is that each claim is handed its own proposals, that an edit keeps a link at all and leaves it on the same words, and that those controls wait to be used.

**Confirming a figure confirms its repeats, and never replaces another claim's link or its "Not from the table".**

- Proved, singly and in bulk: no character of the story changes, and nor does any other claim that you've settled. A repeat only gets the source of a figure that has just been confirmed, and never if another source was proposed for it. It never gets one that its sentence has been found to rule out. Otherwise, if that source is its one proposal, with no note that there may be others, it does get it. A repeat has its figure's hedge, and neither of them is a rank, a direction with no figure, marked words or a number that's read as a possible year.
- Only tested: which figures have the same number and unit, which are small counts, what a sentence rules out, and which sources are the same, as sums are whose rows were chosen in another order. So is whether a repeat with no proposal follows, and its rounding and direction if it does; the number that the page reports; and that it all takes one Undo.

**A rank, or a direction with no figure, is never confirmed in bulk unless its sentence names a row of its source.**

- Proved: the search only marks such a source as named if the sentence that it's given names one of the source's rows, or the total row for a total. That goes for marked words too. Confirming in bulk only takes a source that's so marked.
- Only tested: what counts as naming a row, including months, quarters and longer names; the rule about years; that a sole source which is named is a clear match; that each claim is handed its own sentence and proposals; and the order of a direction's sources.

**Accepting a correction changes only that claim's characters.**

- Proved: cutting a story into claims loses no character. Accepting replaces the one claim's characters, and leaves the text before and after them and the other claims as they were. Its own link keeps its source, and its rounding only changes to a tighter one at which the new words hold. The text only changes when you accept, retype or edit, apart from Undo, Redo and starting a new story.
- Proved: accepting in bulk only changes broken claims, and only to words that hold and have no warning. It never changes words that read as a rank, and it skips a claim that begins inside a quotation that was found. Any other broken claim does get its first correction, if there is one and it has no warning. No link's source changes, and none of the text between claims.
- Checked on every call: a correction is only offered if its characters, read afresh and apart from their sentence, hold for the table.
- Only tested: which other corrections get a warning, that the tighter rounding is the one that a new link would get, finding the quotations, that there is a correction to offer, that it's near the real number and in the story's style, and what's shown, saved and copied.

**Your own claim is judged by its meaning, and its words only change when you retype them.**

- Proved, of the text: marking and removing a mark change no character of the story. No correction, single or in bulk, changes marked words. Retyping replaces that claim's characters alone, and it either keeps its source or is unconfirmed.
- Proved, of verdicts: the words that you mark start as one unconfirmed claim, and the claims outside them keep their places and links. Once it's linked, your claim gets the verdict that its meaning would get if the story said that, with the same link. "More" and "less" are judged as "rose" and "fell" are. Your claim is offered no correction. While it's broken or can't be checked, each correction in its sentence has a warning, and isn't accepted in bulk.
- Checked by the compiler, for every handler: marked words are only retyped from the dialog for that.
- Only tested: which runs and meanings are refused, where a sentence ends, that a meaning gets the proposals that it would in the story, that "more" and "less" take their two numbers in the right order, which claims come back, whether a new meaning fits the old source, and what's said to be true now. So are saving a mark, keeping it through an edit, and the list of unchecked sentences.

**Work that an earlier page saved opens with its text and links.**

- Proved: the text is the same. Each claim ends where it did and keeps its decision, though it may take fewer zeros as rounding. It keeps its source too, but for one step that gives names to rows that were saved by their positions. Any other claim is open.
- Only tested: that a link which was saved under a position takes the name that the original table has there, or else the revision, as do a marked total and a rename, and that no other link changes. So are where a claim now begins, its new rounding, and which words become claims. Words that are read differently today keep their old bounds until their sentence is rewritten. So a saved "climbed up to 412" is still one claim about a change, and a correction that was accepted earlier keeps its rounding. A saved "fell below 5%" can't be checked, and is searched afresh when the story is next saved.

## What it decides where the brief is silent

| Words | Hold for |
|-|-|
| 12,000 | Exactly that, if its source is. It's also tried as rounded, down to two digits, so 12,040 is a possible source too. A claim's panel shows its rounding, and lets you change it |
| about 5,000; nearly 5,000 | 4,500 to 5,500; 4,500 up to 5,000. A hedged percentage, or a figure such as "about 100", keeps one more digit |
| half; about half; nearly half | 47.5% to 52.5%; 45% to 55%; 45% up to 50% |
| a quarter; one in five | 22.5% to 27.5%; 18% to 22% |
| seven in 10; nearly seven in 10; 47 out of 100 | 65% to just under 75%; 65% up to 70%; 46.5% to just under 47.5%. That goes for two or more out of 10 or 100, so "one in 10" is 9% to 11% |
| doubled; nearly doubled | 1.9 to 2.1 times; 1.75 up to 2 |
| more than, topped, at least, or more, under, at most; by up to, of up to | Any value on that side. One that's a step or more away "holds loosely", and is offered closer words |
| highest | First place alone. A tie is "joint-highest" |

- "Up to" is a ceiling only straight after "by" or "of", as in "waits of up to 18 weeks". Anywhere else, the figure is proposed, judged and corrected as if those two words weren't there. So "fell up to 12%" is read as "fell 12%".
- "Climbed up to 412" is read as "climbed to 412", and likewise for the other verbs of rising, so "rose up to 12%" gives a level and not a change. A correction to that verb leaves its "up", as in "dropped up to", so reword it.
- "Up" or "down" is a claim of its own, like "rose" or "fell", straight before "from", or straight before "to" and straight after a form of go, edge, tick, inch, creep or move. If the number went the other way, its correction is the opposite word, and if the number didn't move, it's broken and has none. "Up 13 percent" and "down by 50" are single claims. The rule goes by the words alone, so it marks "stepped down from", and doesn't check the direction in "shot up to", "was down to" or "went up sharply to".
- "Above", "below" or "under" straight after a word such as "fell" gives the level that was reached, so "fell below 5%" is two claims. "Rose over 5%" is a change. A correction never takes away that "below", or a verb such as "topped", so there may be none to offer.
- "Rose" or "Fell" with a capital is only a claim in a headline that's in capitals or title case. A number from 1800 to 2100 with no comma is a year, unless the original table has it as a cell or a total, or it's a round figure with a hedge, such as "nearly 2000". Even if the table has it, such a number with no unit or hedge is never a clear match or a repeat, and has no repeats. It's still proposed, and you can confirm it by itself.
- A change runs from the earlier period to the later, going by years, months, quarters, weeks and words such as "this year". "Previous", "prior" and "earlier" come before any other period, and "latest" comes after, unless the heading gives its own year. Otherwise it follows the table's order. Months such as "Mar-26" are taken as newest first only if each row is the very month before the one above it. A number with no sign is a fall only under a heading such as "Decline" or "Cuts".
- A revision keeps its original's decimal mark, unless at least two more of its cells have the other. A cell with a mark out of place is unreadable.
- A column headed "Rank", "Position" or "#" doesn't name the rows if the other columns can tell them apart. Columns of names, years or weeks then join in from the left until they do, as in "Elmton, PA". A row such as `Total,,855` still goes by what's in the first column.
- A link names its rows and columns, so a revision may reorder them. If one is missing, repeated or unreadable, the claim "can't be checked", and the page asks whether it was renamed.
- Notes under a table are left out: a line with nothing beside it, or one that begins "Source:", "Note:" or "*". But "*Oakham" with a number beside it is a row, unless the comma only cuts a note in two, as in "* Provisional, 2026" or "*Rate per 100,000".
- If a row of the original seems to have gone, a line at the foot of the revision is taken for it, blanked, if it's that name with a footnote mark, such as "Oakham*" or "Oakham [c]". So is any other name with empty cells beside it, unless it begins with a mark, or has a colon or a verb such as "are".
- In a table with no total row, you can mark one row as the total, or unmark it. It's then treated like a row named "Total", in revisions too. If the first or last of three or more rows, summaries aside, is the sum of the others in some column (zero aside), the page asks whether it's the total. That goes for the original and for the revision. Until you answer, both bulk actions are off and there's no all-clear. An answer is saved under the row's name, and can be undone.
- A table's own total row is its total, if it has just one, and the page warns if a revision leaves that row stale. Sums and ranks skip rows named like "Total", "Subtotal" or "Average", but not "All other towns". Any other summary is counted as an ordinary row until you mark it.
- If the original has one total row and a revision has several, the total is the one with the original's name, or else the one that you mark. Until then it's missing, as it is if the revision has none. If it's missing and there's a new row, the panel of each claim that's stopped asks whether the total was renamed. Naming or marking the new total settles that.
- If the original has several total rows, its total is the sum of its ordinary rows, and so is a revision's unless you mark the only one that's left. If one of them has gone and there's a new ordinary row, sums, averages, ranks and counts wait in the same way.
- A total, average, share, rank or count can't be checked if a cell that it used in the original is now blank or suppressed ("*", "n/a", "<5"). A table's own total row is still used. Other blanks are skipped, and a row that starts at zero or less is left out of a ranking by percentage. If a row has gone, a blank in a new row stops it too, since that may be the same row renamed. The claim's panel names the rows that stop it, or that it skips.
- Work that was saved when every "up to" was a ceiling opens with its text and links, and is judged by today's rule. The last zeros of such a figure become exact, unless the original table only matches them as rounding. An "up" or a "down" that wasn't a claim then becomes one, and waits to be confirmed.
- A sentence that you rewrite loses its links, and the others keep theirs, unless a line break has cut one of a sentence's claims in two. One that's there twice keeps them as long as its paragraph is unchanged. If another tab has changed the story or its table meanwhile, Save warns once. What's typed in the form is lost on a reload.
- Accepting a correction tightens its link's rounding, where the same words newly linked would get a tighter one. So "about 5,000" that's corrected to "about 1,000" then holds from 950 to 1,050.
- A correction gets a warning, and is left out of the bulk action, if it reverses a direction or takes it away ("+0"), changes a count to or from one, or turns a word such as "doubled" into a percentage. So does one whose cell, total, average or sum of chosen rows moved one way from the period before in the original table, and no longer does. You can still accept it by itself. If the rows of a sum are periods, the ones before Q3 and Q4 are Q1 and Q2.
- Every correction to a rank gets a warning too, and is only accepted by itself.
- A claim inside a quotation gets a warning, and is never corrected in bulk. The marks may be single or double, straight or curly, or « and ». An apostrophe inside a word ("it's") neither opens nor closes a quotation, and one at the end of a word ("the towns' leaders") doesn't open one.
- If the marks leave doubt, the longer quotation is taken, so a figure just outside one may get the warning too. A quotation runs past the apostrophe of "the towns'" if a closing mark comes before the next quotation opens. One that's never closed runs to the end of its paragraph, and the mark in "the '90s" counts as opening one. Speech with no opening mark isn't seen as a quotation.
- In a table of over 100 rows and 10,000 numbers, or one with over 50,000 shares between its columns, every cell is searched, but calculations only for the rows that the story names. Rows or columns that share a name aren't searched at all. A figure's one match in such a table may not be its only source, so the page says that, and doesn't confirm it in bulk. A table of 100,000 numbers, or of hundreds of columns, can take 10 to 20 seconds to open.

### Which rows a sentence names

- A sentence names a row by its whole name, in either case. A surname alone doesn't name a row, so "Brooks" isn't "Tom Brooks". A row such as "Ashby, March 2026", which two columns name, needs each of its parts.
- A month that's written in full, with its capital, names each row for that month. The table may have it as "March 2026", "Mar 2026", "Mar", "Mar-26", "2026 MAR" or "2026-03", and September as "Sept" too. A plain "may" names nothing, even if a row is just "May".
- Likewise, "Q2" or "second quarter" names "Q2", "Q2 2026" and "2026 Q2".
- If a year comes straight after it, it doesn't name another year's row. That goes for "the second quarter of 2026" and "2026 Q2" too, and for "March, 2026" unless a word comes straight after the year.
- Such a row is named for proposals, clear matches, sums and the list of unchecked sentences. If the rows are periods, the latest is proposed too, whether or not it's named.

### Ranks, and directions with no figure

- A rank, or a direction such as "rose" or "down", is a clear match only if its own sentence names a row of its source. For a total, that's the table's total row. A name that's only there inside a longer one doesn't count.
- If the sentence gives a year that's in some column's heading, and the source's headings have years, one of those has to be in the sentence too.
- Otherwise it's still proposed, and you can confirm it by itself. The same goes for marked words with such a meaning. A link that's already saved is kept either way.
- For a direction, a change between two periods that the sentence names is listed first, even if they're far apart in a long table. A row that the sentence names is listed ahead of the total, unless it names the total row too. A sum of chosen rows is listed last.
- A figure needs less to be a clear match. Its source may also be a total, the latest period, or a row that an earlier sentence of its paragraph named.
- But a figure is neither a clear match nor a repeat if a heading's year comes after it, before the next claim or punctuation, and its source's headings only have other years. So "412 cases in 2025" waits if the 412 is under "Cases 2026", and "412 cases, against 305 in 2025" doesn't.

### Repeats

- Confirming a figure confirms its unconfirmed repeats to the same source, whether you pick a proposal, link by hand or confirm the clear matches. The page says how many, and one Undo takes them all back. The button's count leaves them out. Choosing for one figure confirms its repeats even while the page is asking about a total row.
- It never replaces another claim's link or its "Not from the table", and it changes no character of the story. Afterward each claim is unlinked, relinked or corrected by itself. Changing a rounding, correcting, editing, revising and opening saved work confirm nothing.
- A repeat has the same number, unit and hedge, however it's spelled. So "4.2 million" repeats "4,200,000", "half" repeats "50%", "twice" repeats "doubled", and "around" is the same hedge as "about". A currency's sign is a unit, so "$412" repeats neither "412" nor "US$412".
- A whole number from −99 to 99 with no unit has no repeats, even with a hedge or a direction. Nor do ranks, directions with no figure, or marked words.
- A repeat waits for you if the page proposes any other source for it, or says that there may be others. One for which it finds no source follows the figure, unless it could follow two clear matches with different sources.
- A repeat also waits if its sentence names a row, and the source is only about other rows. So "Elmton had 412" doesn't follow "Ashby had 412". A total or an average is about every row. The total row can be named too, and that holds up a row's own number, but not its share of the total.
- A repeat that gives a direction, where the figure gives another or none, is only confirmed if the source is a change that went that way. So "up 37%" can follow "37%", but not if that's a share or a fall.
- Each repeat is judged at its own precision, and gets the tightest rounding at which it holds. So "48.0%" is broken for 48.2%, though "48%" holds. If you link a figure by hand to a source that it isn't true of, the repeats that follow it are broken too.

### Your own claims

- You can mark a run of whole words in one sentence. It replaces the claims that it takes in, and is refused if it cuts through one. Removing the mark brings them back unconfirmed. Marks are saved, can be undone, and survive an edit as links do.
- Its meaning is one claim that the page can read, such as "doubled" or "more than half", or else "more" or "less". Those two compare two numbers that you pick, and a tie breaks both. Any other meaning is proposed, confirmed and judged as if the story had been written with it.
- So the meaning "up to 400" is taken as "400", unless it follows "by" or "of". For a ceiling, type "at most 400". A row that's named in the marked words still counts as named.
- Its sources are looked for in the original table. If its sentence has changed since the first revision came, or that revision was saved before there were marks, they're looked for in the revision too.
- A broken one says what's true now, and is offered no correction. You can retype any mark's words and meaning, so long as they stay in one sentence. Removing it then brings back the claims that are in its new words.
- A new meaning keeps the source if it's the right kind for that, whether or not it's true, and is otherwise unconfirmed. So "highest" keeps its rank as "second-highest" but not as "lowest", and "more than 400" keeps its cell as "390" but not as "doubled". Its rounding starts afresh.
- While it's broken or can't be checked, every correction in its sentence gets a warning.
- After a revision, the overview lists each sentence that names a changed or missing row and has no linked or open claim. That doesn't stop the all-clear, which says how many there are. A row has changed if one of its cells is different or has gone with its column, and a new row or column changes none.

### Sums and counts

- The sum of two or more chosen rows can be a figure, or part of a share or a change. It's proposed for exactly the ordinary rows that a sentence names, unless that's all of them. A summary row can't be chosen, and the claim can't be checked if a chosen row is missing or has no number.
- A sum's change is proposed for a verb too, so in "Ashby rose while Elmton fell", one verb may have two sources. No sum is proposed for a column of rates, and "North Ashby" doesn't name Ashby.
- You can link a figure to the count of rows that are more than, at least, less than or at most a number that you type. Type it in full, even if the column is in millions. The comparison is exact. It skips summary rows, and treats blanks as other counts do.

## Limits

- You can't say that a total row has simply gone. If a revision drops it and also adds a real new town, the claims that use its total, averages, ranks and counts can't be checked. Paste it again with a total row.
- If two rows of a ranked list have the same name, and no other column tells them apart, all its rows go by their positions. A link then follows the position, and can give one town another's number.
- In a CSV file, a last row such as `*Apollo 13,412` is taken for a note, unless the original had that row or the one above is named in the same way, as "Apollo 12" is. If a row has gone, a note such as "Provisional figures" with empty cells beside it is taken for that row, and stops the totals.
- A blank is only compared with the original. So if one revision adds a number and the next blanks it, the total is corrected to what's left, in bulk too, though its panel names the row.
- The page can't always tell which words are about the table's ranking. So "the most recent figures" and "one of the county's highest totals" can be clear matches, be called broken and be offered "second-most" or "second-highest". Such a correction is never accepted in bulk.
- The warning about a turn only looks at the period before. So the 300 of "rocketed from 300" is still corrected in bulk.
- A real ceiling such as "can hold up to 500" is called broken for 480, and may be corrected in bulk.
- "It had 412" keeps its link when the sentence before it is rewritten, even if "it" is now another town.
- It takes a bound that it doesn't know, such as "passed 400", for a plain figure until you mark it, and doesn't see a "never" or a "not" that's apart from its figure.
- "Up 0 percent" holds for a number that didn't move, or that fell by less than half a percent.
- A round figure is tried at each rounding, so it often has several sources and waits for you to choose.
- A row in another form, such as "2026M03", "May 2026 (provisional)" or a full date, isn't named by its month. A story's "Sept" or "2nd quarter" only names a row that's written in the same way. Any "May" with a capital is taken for the month, and a season from "2000-01" to "2011-12" for a month too.
- A figure is only held to a year that comes after it and is in a heading. So "In 2025, Ashby had 412" can be a clear match to "Cases 2026", and "412 in 2025" to the last row of a table of years.
- A repeat doesn't go by what it counts. So the 412 of "412 beds" follows that of "412 cases", and needs "Change the source" before it can be "Not from the table". In a table that isn't searched in full, a repeat with no match follows a link that you make by hand, though it may have a source that wasn't tried.
- "Last year" beside a year such as "2026" follows the table's order.
- It reads English. Words that it doesn't mark, such as "a majority" or "hundreds", aren't checked unless you mark them, and the grammar round a correction never is. The list of unchecked sentences misses one that only says "it", and one that has some other linked claim. It misreads "1 204", the first figure of "3 to 4 million", and words that only look like a direction, as in "raised $412" or "412 below the poverty line". Those usually find no source.

## The code

In site/src, desk.stet and selection.stet have the state, views/ draws it, and app.stet has the claims about every handler. The other folders have no vars or views.

| | |
|-|-|
| numbers/ | Exact fractions, and when a written number is true of a value |
| words/ | Finding, reading and writing figures and phrases, and finding quotations |
| tables/, workbooks/ | Reading tables, their rows' names, their notes, their months and quarters, and asking about a total row |
| links/ | Sources, ranks, verdicts and corrections |
| proposals/ | The search for sources |
| stories/ | A story's claims and marks, where each stands, the warnings, the repeats, the bulk actions, and the saved work with its upgrade |

It uses Stet's look, data_table, panes, uploads, undo, dialog, combobox, toasts, tooltips, shortcuts and icons. It leaves diff_view, since each struck-out claim has to be a control with its own verdict. Combobox picks the rows of a sum, and a plain select picks one row, since that already goes by typing. The table doesn't sort, because data_table can't sort columns that are made as the page runs.
