# Reviews

Bugs 1, 2 and 8 have since been fixed. The corrections in bugs 5, 9, 10 and 11 now have a warning, and aren't accepted in bulk. Questions 2 and 4 have been answered, and so has the part of question 1 about another row. README.md has the rules, and the other findings stand.

## 2027-01-09, at 14da6db

I took about 70 stories and revisions through the page, in page tests and in a release build in Chromium. They covered repeats, hedges, ranks, quotations, marks, blanks, total rows, the order of periods, and tables that were cut short or pasted twice. I also tried Undo, a double click, two tabs, clearing the work and getting it back, a hand-made .xlsx file whole and cut short, and very long and very wide tables. 12,000 random stories against extreme cells gave no panic. No proved claim failed, and nothing lost saved work or changed a character outside a claim. There was no Excel here to try.

Below, "in bulk" means pressing "Confirm N clear matches", adding the revision, and pressing "Accept N corrections". A slash separates a table's lines. Unless it says otherwise, the table is:

    Town,Cases
    Ashby,412
    Elmton,352
    Oakham,91

### Bugs, worst first

**1. A true total is rewritten when the revision renames or drops the total row, or adds a second.**

- Input: the table with `Total,1530` added, since it lists only some of the county's towns. The story is "The county had 1,530 cases in all. Ashby had 27% of them." The revision only renames that row `County`.
- Right: both can't be checked, and the page asks whether "Total" was renamed. README.md says so of a missing row, and no number has changed.
- Seen: both are broken, with no warning or question. In bulk, the story becomes "2,385 cases in all. Ashby had 17% of them", under "Every linked claim holds". If the revision drops the row, or keeps it and adds `Total excluding Ashby,1118`, then 1,530 becomes 855.

**2. A last row with a footnote mark is thrown away, and the total shrinks.**

- Input: "The towns had 855 cases in all. Ashby had 48% of them." The revision's last line is `Oakham*,` with its number blanked. `Oakham [c],` does the same.
- Right: neither can be checked. README.md says that no total or share is corrected because a revision blanked a cell, even under a new name. That's what happens if the row isn't last.
- Seen: "0 cells changed, 1 row gone". In bulk, the story becomes "764 cases in all. Ashby had 54% of them", under "Every linked claim holds". A last line of `*Oakham,91`, which still has its number, also turns 855 into 764.

**3. A percentage that's only written differently in the revision is corrected a hundredfold.**

- Input: "Ashby's rate was 12.5%." The table is `Town,Rate / Ashby,0.125 / Elmton,0.081`, and the revision is `Town,Rate / Ashby,12.5% / Elmton,8.1%`. An .xlsx file that stores 0.125 with a percent format does the same.
- Right: it holds, since the cell says 12.5%.
- Seen: it's broken, and in bulk becomes "1,250.0%", with no warning. With the two tables swapped, it becomes "0.1%".

**4. An ordinary row whose name begins with "Total" is left out of ranks, and can't be put back.**

- Input: "Barbie had the highest gross." The table is `Film,Gross / Barbie,412 / Total Recall,352 / Dune,91`, and the revision gives Total Recall 552. A firm called `Total Energies` does the same.
- Right: it's broken, or the page asks whether that row is the total.
- Seen: "Every linked claim holds". The claim's panel says "1st of 2" and doesn't name the skipped row. There's no "Unmark" for it.

**5. "One of the county's highest" and "the next highest" are read as first place.**

- Input: "Ashby has one of the county's highest totals." The revision gives Elmton 430.
- Right: the sentence is still true, and is left alone, as "one of the highest" is.
- Seen: in bulk, it becomes "one of the county's second-highest totals". "Among the two highest" becomes "among the two second-highest".
- Also: with `Town,Cases 2025,Cases 2026 / Ashby,300,412 / Elmton,520,352 / Oakham,77,91`, "Elmton had the next highest number of cases" is a clear match to first place in 2025. When a revision gives Elmton 20 for 2026, which is last, "Every linked claim holds".

**6. Some periods are read backward, so a rise passes as "fell".**

- Input: "Cases fell between February and April." The table is in alphabetical order: `Month,Cases / April 2026,450 / February 2026,300 / January 2026,400 / March 2026,500`.
- Right: no source between those months, since cases rose. README.md says that a change runs from the earlier period to the later, going by years and months.
- Seen: the first source is "February 2026 against April 2026", and it holds. In a table sorted by size (`March 2026,500 / January 2026,400 / February 2026,300`), the true "Cases rose 25% between January and March" finds no source.
- Also: with `Town,FY26,FY25 / Ashby,412,300 / Elmton,352,520`, "Cases fell in Ashby" is a clear match, and holds.

**7. A table with a column for each day freezes the page for minutes, and again at each reload.**

- Input: a one-sentence story, and 50 rows by 1,095 columns headed `1/22/20`, `1/23/20` and so on, with numbers under 10,000. That's 276 KB.
- Right: seconds. README.md gives 10 to 20 for 100,000 numbers or hundreds of columns, and this has 54,750 numbers.
- Seen, in a release build: 85 s to open, and 108 s to reload. With 100 rows (544 KB), it's 186 s and 288 s. With 50 rows by 365 days, it's 8 s and 15 s. Two browsers were running for part of each timing.

### For the owner to decide

I saw each of these. They follow README.md or a ticket, or could be wanted, but each can leave a false sentence in the story.

1. **Should a repeat wait if its sentence names another row, or counts something else?** With "Ashby had 412 cases", a wrong "Elmton had 412 cases" in the next paragraph is confirmed to Ashby's cell, holds, and is corrected with it. With "Ashby's cases rose 37%", "In a poll, 37% of residents were worried" becomes 43%. The list of clear matches shows neither repeat before she confirms.
2. **Should a year be kept out of the bulk actions?** If the total is 2,026, "The towns had 2,026 cases in 2026" becomes "2,076 cases in 2076", and "opened in January 2026" becomes "January 2076". A cell of 2019 does the same to "opened in 2019".
3. **Should a total's correction get a warning when rows have come or gone?** In bulk, 855 becomes 764 if the revision lost its last line, and 946 if that line is there twice. For the second, the page says just "0 cells changed". A footer of `Last updated,2027` makes it 2,882. `All Towns,856`, which is one off the sum, makes it 1,711 and puts Ashby second.
4. **Should a figure be a clear match in the wrong year?** "Ashby had 310 cases in 2026" is confirmed in bulk to a 310 under 2025, and holds. A rank in that place would wait.
5. **Should a source that holds loosely be proposed?** "Ashby had more than 300 cases in 2026" is offered the 310 of 2025, but not the 412 of 2026.
6. **Should a stale total row stop the all-clear?** The table warns that it no longer adds up, but the heading still says "Every linked claim holds".
7. **Should replacing the original table drop the revision?** After "Edit story" with a new story and table, the old revision still judges it, so a true figure is broken.
8. **Are these entries under Limits still acceptable?** A number that one revision adds and the next suppresses turns 855 into 764 in bulk. "Can hold up to 500" becomes "up to 480", and "rocketed from 310" becomes "rocketed from 450" above a latest 412. "It had 412" still holds after the sentence before it names another town.

## 2027-01-09, at a48ab02

The code is as it was for the review above, so its bugs stand, and this one looked elsewhere. I took about 120 stories through a release build in Chromium. They covered ranked lists, tables with a row for each place and year, superlatives, comparisons, numbers in words, linking by hand, renames, bulleted lists and hand-made .xlsx files.

I found nothing wrong with shortcuts inside dialogs, a double click or a held key on "Accept", or full storage, which the page reports. A 7,000-word story opened in 2 s, and a table of 30,000 rows in 5 s. 1,775 random steps of marking, retyping, editing, revising, Undo and Redo gave no panic, and each of those 71 stories was the same after a reload.

"In bulk", the slashes and the usual table are as above.

### Bugs, worst first

**8. In a ranked list, a link follows the position, so one town is given another's number.**

- Input: "Ashby had 412 cases." The table is `Rank,Town,Cases / 1,Ashby,412 / 2,Elmton,352 / 3,Oakham,91 / Total,,855`. She confirms the only source, which is listed as "1: Cases". The revision is `Rank,Town,Cases / 1,Elmton,430 / 2,Ashby,412 / 3,Oakham,91 / Total,,933`.
- Right: it holds, since Ashby still has 412. README.md says that a revision may reorder the rows, and it does hold in a ranked list with no total row.
- Seen: it's broken, with no warning, and "Accept 1 correction" writes "Ashby had 430 cases". If a revision swaps two towns' numbers, the false sentence holds. The same happens with no total row if two towns share a name (`2,Elmton,OH,352 / 3,Elmton,PA,91`), or if one name is a number, such as the film `1917`.

**9. "The most recent figures" is taken for a rank, and rewritten.**

- Input: "Ashby had 412 cases, the most recent figures show." The revision gives Elmton 430.
- Right: the sentence is still true, and is left alone.
- Seen: "most" is a clear match, and in bulk it becomes "the second-most recent figures show", with no warning. Likewise "Ashby's second-largest hospital", "For the second-most part", "hoping for the second-best" and "its second-highest count since 2019". Each was true as written, and none is about Ashby's place among the towns.

**10. A rank for one year is taken over all the years, if the table has a row for each place and year.**

- Input: "Ashby had the highest number of cases in 2026." The table is `Town,Year,Cases / Ashby,2025,300 / Ashby,2026,412 / Elmton,2025,390 / Elmton,2026,352`. The revision only changes Elmton's 2025, to 420.
- Right: it holds, since nothing in 2026 has changed.
- Seen: it's a clear match, as "1st of 4". In bulk, it becomes "the second-highest number of cases in 2026", with no warning.

**11. "Fastest" and "steepest fall" can be counted from the wrong end, and she can't turn them round.**

- Input: "Elmton had the second-fastest response." The table is `Town,Response time (minutes) / Ashby,7 / Elmton,9 / Oakham,14`, and the revision gives Elmton 6.
- Right: "fastest".
- Seen: in bulk, it becomes "third-fastest". In the original table, the false "Oakham had the fastest response" is a clear match. The true sentence about Ashby has no source, and is broken if it's linked by hand.
- Also: with `Town,Change / Ashby,-20% / Elmton,-5% / Oakham,8%`, link "Oakham had the steepest fall" by hand, as "A rank in a column". The heading says "Every linked claim holds", though Oakham rose. README.md calls it proved that "the steepest fall" is broken for a row that didn't fall. The true sentence about Ashby, linked in the same way, is corrected to "third-steepest fall". "Oakham had the biggest rise" still holds when a revision gives it -2%.

**12. "Nearly a million" holds for 510,000.**

- Input: "Ashby had nearly a million visitors." The table is `Town,Visitors / Ashby,980000 / Elmton,3500000 / Oakham,4200000`, and the revision gives Ashby 510000.
- Right: it's broken, as "nearly 1,000,000" is. README.md says that a figure such as "about 100" keeps one more digit.
- Seen: "Every linked claim holds". "About a hundred" holds for 51, where "about 100" is broken. If 1,980,000 is revised to 600,000, "just under two million" is corrected in bulk to "just under one million".

**13. A comparison holds with its two towns the wrong way round.**

- Input: "Elmton had 60 more cases than Ashby", or "17% more". The revision is the same table.
- Right: no source, or broken, since Elmton had 60 fewer.
- Seen: it's a clear match, listed as "Cases: Ashby against Elmton". In bulk, "Every linked claim holds".

**14. A rise in percentage points is a hundred times too small, if the rates are proportions.**

- Input: "Ashby's rate rose 2 percentage points, to 14.5%." The table is `Town,Rate 2025,Rate 2026 / Ashby,0.125,0.145 / Elmton,0.08,0.07`. The rise has no source, so she links it by hand to the change between Ashby's two cells.
- Right: it holds. The page itself matches the 14.5% to 0.145.
- Seen: the dialog says "Would be broken". If she goes on, "Accept 1 correction" writes "rose 0.02 percentage points, to 14.5%", which holds.

**15. A list is taken for one sentence, so editing one item unlinks them all, and a long list is slow.**

- Input: a headline, a paragraph, and a line for each town with no full stop, as in "• Oakham: 91 cases, according to the county health department". She confirms all three figures, and then adds a word to Oakham's line.
- Right: the other two keep their links. The form says that a sentence which she leaves alone does.
- Seen: "0 of 3 settled".
- Also: with 320 such lines of two figures each, opening takes 25 s, and so does each single correction, its Undo and each reload. With a full stop on each line, they all take under a second.

**16. An .xlsx file's dates can be read as percentages.**

- Input: a hand-made workbook whose dates have the built-in format 14, and whose styles also have `<dxfs><dxf><numFmt numFmtId="14" formatCode="0.00%"/></dxf></dxfs>`. No cell uses that entry. There's no Excel here, so I can't say how often it saves one.
- Right: the rows are 2026-01-01 and 2026-02-01.
- Seen: they're "4602300%" and "4605400%". Also, a workbook that counts its dates from 1904 is read four years early.

### For the owner to decide

I saw each of these too. They follow README.md, or could be wanted.

9. **Should a rank be a clear match in another column than the one its sentence names?** With `Town,Cases,Rate / Ashby,412,4.1 / Elmton,352,8.0`, the false "Ashby had the highest rate" is confirmed in bulk to Cases, and holds.
10. **Should a wrong answer about a rename be removable?** The list begins on the first new row, so one press can make "Ashby" into "Newby", and 412 into 17. After a reload there's no Undo and no control for it, and pasting the revision again keeps it.
11. **Should a revision that adds a newer column or period stop the all-clear?** With `Cases (revised)` added beside `Cases`, "412" holds though the new column has 430. "Cases rose in the latest month, to 450" holds after an April of 200 is added.
12. **Should a change of unit get a warning?** In bulk, `£4.2m` revised to `€4.9m` gives "£4.9 million", `45` revised to `45m` gives "45,000,000 minutes", and `2412` revised to `2.412` in a table with semicolons gives "two cases". "$4.2 million" holds for a cell of `£4.2m`.
13. **Should numbers that aren't figures be left out?** If they happen to match a cell, "per 100,000 people" becomes "per 110,000 people" in bulk, and a link to `/reports/412` becomes `/reports/430`.
14. **Should a sentence about two towns be checked for both?** "Ashby and Elmton each had more than 300 cases" is a clear match to Elmton alone, and holds when Ashby drops to 212. "Ashby and Elmton had the highest counts" becomes "second-highest" when the two swap places.
15. **Should a deficit be linkable to a negative cell?** "A deficit of $4.2 million" has no source in a balance of -4.2 ($m). Linked by hand, it's corrected to "a deficit of −$4.2 million".
16. **Should hidden rows of an .xlsx file count, and should "All other towns" be ranked?** Either one can break a true "highest".
17. **Are these gaps in README.md still acceptable?** Each of these false sentences is a clear match, and holds: "Ashby never had more than 400 cases" for 412, and "Cases fell in Ashby" for 412 and 300 under `2026,Last year` or `Now,A year ago`. "Shot up to 412" holds after a revision makes that a fall. In bulk, a true "passed 400" becomes "passed 430" for exactly 430.
