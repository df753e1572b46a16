# Notes

## Rules that must always hold
1. Every cent is accounted for: what's placed of a report and what's uncovered add up to its
   effective amount.
2. No line absorbs more than was declared on it, and money only goes on lines that the office's
   table permits. An allowance for rounding only counts toward what the worklist calls unexplained,
   and never changes what's placed or uncovered.
3. Nobody is flagged for a shortfall that some permitted placement would remove, or for a cent more
   than the best placement leaves.
4. A group that's shown as evidence really does exceed all the lines available to it by the amount
   shown, and on the worklist that's after their allowances. It lists just those lines, and shares no
   report or line with another group. A return's groups add up to what's uncovered, or on the
   worklist to what's unexplained.
5. A corrected report completely replaces its original. No single correction replaces a report of
   both another return and another payer.
6. Only documented double reporting is removed, and the payment still counts once. No payment is
   taken out of one report twice, whether it's known by its name or by its document. A named payment
   stays in exactly one report, which has room for it, and is taken out of each other report that its
   rows name. A payment only stops counting if the report that keeps it and those that it's taken out
   of are all excluded. README.md gives the limits of a file that names no payments.
7. No row of a file is ever read as part of another row, and no row that says anything is skipped.
8. Nobody is on the worklist for a cent that rounding and some permitted placement would explain.
   Nobody whose unexplained amount is above 0 and reaches the minimum is left off it.
9. The worklist's summary counts each return once, and its uncovered total equals that of the
   findings, to the cent.
10. An excluded report puts nothing on any line, and is never evidence against a filer.
11. Each exclusion is shown once, with its reason, in the findings of its report's return.
12. An exclusion never changes the figures of another return.
13. No report is excluded by a row that gives another amount or another return for it.

## Other rules
- The first problem in the input stops the whole run, and no findings are printed.
- Columns may be in any order and case, and extra ones are ignored. One that's read may only appear
  once. Ids, categories, lines, payments and documents must match exactly, apart from spaces around
  them.
- Two returns whose ids differ only in the case of the letters A to Z are refused, at the first row
  with the second spelling. So are two such categories of the table, and two such lines of it.
- A line break in any cell is refused, even at its ends, in a header or in an ignored column. The
  refusal gives the line on which that row begins. For CR or LF, it suggests looking for a stray quote.
- U+000B, U+000C, U+001C to U+001E, U+0085, U+2028 and U+2029 are line breaks too, but don't end a
  row. The refusal names the first on that line, even if the row isn't valid CSV either.
- A row below the header is skipped if its cells are all blank, however many it has, unless one holds
  a line break. It still counts in the row numbers. A cell is blank if it has only white space, and a
  row with anything in an ignored column isn't blank.
- An amount with a sign, a separator, an exponent or a fraction of a cent is refused, and so is a
  batch whose effective reports add up to more than 2^63 - 1 cents.
- Lines are gross income, so a negative amount is refused, on a return as in any other file.
- An amount with three digits after its dot is refused, since 12.000 may mean twelve thousand.
- A report's id is unique in the whole batch, and a return has each line once.
- A report whose category isn't in the table is refused. A declared line that isn't in the table
  absorbs nothing, and is marked in the output but not refused. So a return that says "Business" for
  "business" may be flagged.
- A standing report with no return is refused. To audit a non-filer, give them a return with one
  line of 0.
- A correction may change the return or the payer. One that changes both is refused at its own row,
  but two corrections in turn can do that.
- A correction may change the amount and the category, and one for 0 withdraws a report. A replaced
  report's return and category needn't exist.
- A correction may be corrected in its turn, and the order of rows doesn't matter. A missing
  original, two corrections of one report, and a circle of corrections are refused.
- Double reporting is between two reports of one return, with a document that isn't blank. It can't
  remove more than a report has.
- Double reporting that names a replaced report is refused. The office restates it against the
  correction, or removes it.
- A payment that's reported under two categories gets the lines of the report that keeps it.
- `also_in` has to be left with enough for all the payments that stay in it. A payment is as large
  as its largest row, and different payments add up.
- If the duplicates file has a `payment` column:
  - It can't be blank. Rows of one return with the same `payment` are about one payment, and other
    rows aren't. The document decides nothing.
  - All rows of one payment have the same `also_in`, and each has a different `report`. The first
    row that breaks this is refused.
  - Two reports may have several rows between them, in either direction, for different payments.
- If it has no such column, each document is one payment, and a pair of reports has one row:
  - For a payment in three reports, write two rows with the same `also_in` and the same document. If
    it has two letters, name both in each row.
  - A row is refused if an earlier one has the same `report` and document, whatever their amounts. So
    is one whose two reports are already linked by earlier rows with its document, directly or
    through others, whichever way they point. If it's about another payment, say which in its
    document, as in "letter, invoice 17".
- Returns are shown in the order of their file. Where several placements are equally good, the one
  that's shown depends on the order of the rows, but the shortfalls don't.
- A group has just the reports that some best placement leaves partly uncovered. Groups that have a
  permitted line in common are shown as one.

## Other rules of exclusions
- An exclusion is refused if its report or its reason is blank, if there's no such report, if the
  report has been replaced, or if an earlier row excludes it.
- It's also refused if it has an `amount` that isn't what the payer filed, before any double reporting
  is taken out, or a `return` that isn't the report's.
- An excluded report's return and category have to exist, but its amount doesn't count toward the
  largest total.
- A return's exclusions are shown in the order of their file, each with the amount that was filed.
- Excluding a correction doesn't bring back its original, which is still shown as replaced.
- Double reporting that names an excluded report is checked and shown like any other. Its row is
  also refused if `also_in` is excluded, `report` isn't, and the amount is above 0.

## Other rules of the worklist
- A return is rounded if every amount that it declares is whole, counting lines that aren't in the
  table. Each line of the table then has one allowance of `--rounding`, even a line with no row, for
  the reports that are permitted on it. Other returns have no allowance.
- The minimum goes by the whole return, and not by each group.
- Listed returns are shown largest unexplained amount first, with ties in the order of their file.
- A listed return's groups are those that the findings would have if its allowances had been
  declared. Its reports and its lines that aren't in the table are in the order of their files.
- `--rounding` and `--minimum` are read as an amount in a file is, so 0.490 is refused. Either is
  refused without `--worklist`, even if it's 0, and so is a `--rounding` above 0.99. That's before
  any file is read.
