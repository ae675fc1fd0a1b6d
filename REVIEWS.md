# Reviews

## 2027-01-09, at 14da6db

I took about 70 stories and revisions through the page, in page tests and in a release build in Chromium. They covered repeats, hedges, ranks, quotations, marks, blanks, total rows, the order of periods, and tables that were cut short or pasted twice. I also tried Undo, a double click, two tabs, clearing the work and getting it back, a hand-made .xlsx file whole and cut short, and very long and very wide tables. 12,000 random stories against extreme cells gave no panic. No proved claim failed, and nothing lost saved work or changed a character outside a claim. There was no Excel here to try.

Below, "in bulk" means pressing "Confirm N clear matches", adding the revision, and pressing "Accept N corrections". A slash separates a table's lines. Unless it says otherwise, the table is:

    Town,Cases
    Ashby,412
    Elmton,352
    Oakham,91

### Bugs, worst first

**1. A true total is rewritten when the revision renames or drops the total row, or adds a second.**

- Input: the table with `Total,1530` added, since it lists only some of the county's towns. The story is "The county had 1,530 cases in all. Ashby had 27% of them." The revision only renames that row `County`.
- Right: both can't be checked, and the page asks whether "Total" was renamed. README.md says so of a missing row, and no number has changed.
- Seen: both are broken, with no warning or question. In bulk, the story becomes "2,385 cases in all. Ashby had 17% of them", under "Every linked claim holds". If the revision drops the row, or keeps it and adds `Total excluding Ashby,1118`, then 1,530 becomes 855.

**2. A last row with a footnote mark is thrown away, and the total shrinks.**

- Input: "The towns had 855 cases in all. Ashby had 48% of them." The revision's last line is `Oakham*,` with its number blanked. `Oakham [c],` does the same.
- Right: neither can be checked. README.md says that no total or share is corrected because a revision blanked a cell, even under a new name. That's what happens if the row isn't last.
- Seen: "0 cells changed, 1 row gone". In bulk, the story becomes "764 cases in all. Ashby had 54% of them", under "Every linked claim holds". A last line of `*Oakham,91`, which still has its number, also turns 855 into 764.

**3. A percentage that's only written differently in the revision is corrected a hundredfold.**

- Input: "Ashby's rate was 12.5%." The table is `Town,Rate / Ashby,0.125 / Elmton,0.081`, and the revision is `Town,Rate / Ashby,12.5% / Elmton,8.1%`. An .xlsx file that stores 0.125 with a percent format does the same.
- Right: it holds, since the cell says 12.5%.
- Seen: it's broken, and in bulk becomes "1,250.0%", with no warning. With the two tables swapped, it becomes "0.1%".

**4. An ordinary row whose name begins with "Total" is left out of ranks, and can't be put back.**

- Input: "Barbie had the highest gross." The table is `Film,Gross / Barbie,412 / Total Recall,352 / Dune,91`, and the revision gives Total Recall 552. A firm called `Total Energies` does the same.
- Right: it's broken, or the page asks whether that row is the total.
- Seen: "Every linked claim holds". The claim's panel says "1st of 2" and doesn't name the skipped row. There's no "Unmark" for it.

**5. "One of the county's highest" and "the next highest" are read as first place.**

- Input: "Ashby has one of the county's highest totals." The revision gives Elmton 430.
- Right: the sentence is still true, and is left alone, as "one of the highest" is.
- Seen: in bulk, it becomes "one of the county's second-highest totals". "Among the two highest" becomes "among the two second-highest".
- Also: with `Town,Cases 2025,Cases 2026 / Ashby,300,412 / Elmton,520,352 / Oakham,77,91`, "Elmton had the next highest number of cases" is a clear match to first place in 2025. When a revision gives Elmton 20 for 2026, which is last, "Every linked claim holds".

**6. Some periods are read backward, so a rise passes as "fell".**

- Input: "Cases fell between February and April." The table is in alphabetical order: `Month,Cases / April 2026,450 / February 2026,300 / January 2026,400 / March 2026,500`.
- Right: no source between those months, since cases rose. README.md says that a change runs from the earlier period to the later, going by years and months.
- Seen: the first source is "February 2026 against April 2026", and it holds. In a table sorted by size (`March 2026,500 / January 2026,400 / February 2026,300`), the true "Cases rose 25% between January and March" finds no source.
- Also: with `Town,FY26,FY25 / Ashby,412,300 / Elmton,352,520`, "Cases fell in Ashby" is a clear match, and holds.

**7. A table with a column for each day freezes the page for minutes, and again at each reload.**

- Input: a one-sentence story, and 50 rows by 1,095 columns headed `1/22/20`, `1/23/20` and so on, with numbers under 10,000. That's 276 KB.
- Right: seconds. README.md gives 10 to 20 for 100,000 numbers or hundreds of columns, and this has 54,750 numbers.
- Seen, in a release build: 85 s to open, and 108 s to reload. With 100 rows (544 KB), it's 186 s and 288 s. With 50 rows by 365 days, it's 8 s and 15 s. Two browsers were running for part of each timing.

### For the owner to decide

I saw each of these. They follow README.md or a ticket, or could be wanted, but each can leave a false sentence in the story.

1. **Should a repeat wait if its sentence names another row, or counts something else?** With "Ashby had 412 cases", a wrong "Elmton had 412 cases" in the next paragraph is confirmed to Ashby's cell, holds, and is corrected with it. With "Ashby's cases rose 37%", "In a poll, 37% of residents were worried" becomes 43%. The list of clear matches shows neither repeat before she confirms.
2. **Should a year be kept out of the bulk actions?** If the total is 2,026, "The towns had 2,026 cases in 2026" becomes "2,076 cases in 2076", and "opened in January 2026" becomes "January 2076". A cell of 2019 does the same to "opened in 2019".
3. **Should a total's correction get a warning when rows have come or gone?** In bulk, 855 becomes 764 if the revision lost its last line, and 946 if that line is there twice. For the second, the page says just "0 cells changed". A footer of `Last updated,2027` makes it 2,882. `All Towns,856`, which is one off the sum, makes it 1,711 and puts Ashby second.
4. **Should a figure be a clear match in the wrong year?** "Ashby had 310 cases in 2026" is confirmed in bulk to a 310 under 2025, and holds. A rank in that place would wait.
5. **Should a source that holds loosely be proposed?** "Ashby had more than 300 cases in 2026" is offered the 310 of 2025, but not the 412 of 2026.
6. **Should a stale total row stop the all-clear?** The table warns that it no longer adds up, but the heading still says "Every linked claim holds".
7. **Should replacing the original table drop the revision?** After "Edit story" with a new story and table, the old revision still judges it, so a true figure is broken.
8. **Are these entries under Limits still acceptable?** A number that one revision adds and the next suppresses turns 855 into 764 in bulk. "Can hold up to 500" becomes "up to 480", and "rocketed from 310" becomes "rocketed from 450" above a latest 412. "It had 412" still holds after the sentence before it names another town.
