# Notes

## Rules that must always hold
1. Every cent is accounted for: what's placed of a report and what's uncovered add up to its
   effective amount.
2. No line absorbs more than was declared on it, and money only goes on lines that the office's
   table permits. An allowance for rounding only counts toward what the worklist calls unexplained,
   and never changes what's placed or uncovered.
3. Nobody is flagged for a shortfall that some permitted placement would remove, or for a cent more
   than the best placement leaves.
4. A group that's shown as evidence really does exceed all the lines available to it by the amount
   shown, and on the worklist that's after their allowances. It lists just those lines, and shares
   no report or line with another group. A return's groups add up to what's uncovered, or on the
   worklist to what's unexplained.
5. A corrected report completely replaces its original. No single correction replaces a report of
   both another return and another payer.
6. Only documented double reporting is removed, and the payment still counts once. No payment is
   taken out of one report twice, whether the file names its payments or goes by their documents. A
   named payment stays in exactly one report, which has room for it, and is taken out of each other
   report that its rows name. A payment only stops counting if the report that keeps it and those
   that it's taken out of are all excluded. README.md gives the limits of a file that names no
   payments.
7. No row of a file is ever read as part of another row, and no row that says anything is skipped.
8. Nobody is on the worklist for a cent that rounding and some permitted placement would explain.
   Nobody whose unexplained amount is above 0 and reaches the minimum is left off it.
9. The worklist's summary counts each return once, and its uncovered total equals that of the
   findings, to the cent.
10. An excluded report puts nothing on any line, and is never evidence against a filer.
11. Each exclusion is shown once, with its reason, in the findings of its report's return.
12. An exclusion never changes the figures of another return.
13. No report is excluded by a row that gives another amount or another return for it.

## Other rules of the files
- The first problem in the input stops the whole run.
- Columns may be in any order and case. One that's read may only appear once. Spaces around a cell
  are ignored.
- A name that differs from an earlier one only in case, where README.md says that's refused, is
  refused at the first row with the second spelling.
- Rows end in LF or CR LF. A line break in any cell is refused, even at its ends, in a header or in
  an ignored column. The refusal gives the line on which that row begins. For CR or LF, it suggests
  looking for a stray quote.
- U+000B, U+000C, U+001C to U+001E, U+0085, U+2028 and U+2029 are line breaks too, but don't end a
  row. The refusal names the first on that line, even if the row isn't valid CSV either.
- A row below the header is skipped if its cells are all blank, however many it has, unless one
  holds a line break. It still counts in the row numbers. A cell is blank if it has only white
  space, and a row with anything in an ignored column isn't blank.
- An amount with a sign, a separator, an exponent or a fraction of a cent is refused, even on a
  return, since lines are gross income. So is one with three digits after its dot, since 12.000 may
  mean twelve thousand.
- A batch whose effective reports add up to more than 2^63 - 1 cents is refused.
- A report's id is unique in the whole batch, and a return has each line once.
- A report that isn't replaced is refused if it has no return, or if its category isn't in the
  table, even if it's excluded. To audit a non-filer, give them a return with one line of 0.
- A declared line that isn't in the table absorbs nothing, and is marked in the findings but not
  refused. So a return that says "Business" for "business" may be flagged.

## Other rules of corrections
- A correction may change the amount and the category, and one for 0 withdraws a report. A replaced
  report's return and category needn't exist.
- A correction that changes both the return and the payer is refused at its own row, but two
  corrections in turn can do that.
- A correction may be corrected in its turn, and the order of rows doesn't matter. A missing
  original, two corrections of one report, and a circle of corrections are refused.

## Other rules of double reporting
- A row is between two reports of one return, with a document that isn't blank. It can't remove more
  than a report has.
- A row that names a replaced report is refused. The office restates it against the correction, or
  removes it. One that names an excluded report is checked and shown like any other.
- `also_in` has to be left with enough for all the payments that stay in it. A payment is as large
  as its largest row, and different payments add up.
- If the file has a `payment` column:
  - It can't be blank. Rows of one return with the same `payment` are about one payment, and other
    rows aren't. The document decides nothing.
  - The first row that gives a payment a second `also_in`, or the same `report` again, is refused.
  - Two reports may have several rows between them, in either direction, for different payments.
- If it has no such column:
  - A pair of reports has one row.
  - A row is refused if an earlier one has the same `report` and document, whatever their amounts.
    So is one whose two reports are already linked by earlier rows with its document, directly or
    through others, whichever way they point.
  - If one payment has two letters, name both in each of its rows. If one letter covers two
    payments, say which in each row's document, as in "letter, invoice 17".

## Other rules of exclusions
- An exclusion is refused if its report or its reason is blank, if there's no such report, if the
  report has been replaced, or if an earlier row excludes it.
- A return's exclusions are shown just before its table of reports. The original of an excluded
  correction is still shown as replaced.

## Other rules of the findings and the worklist
- The findings have the returns in the order of their file. Where several placements are equally
  good, the one that's shown depends on the order of the rows, but the shortfalls don't.
- A group has just the reports that some best placement leaves partly uncovered. Groups that have a
  permitted line in common are shown as one.
- Cents on a line that isn't in the table also leave a return with no allowances. A line's one
  allowance is shared by the reports that are permitted on it.
- A listed return's groups are those that the findings would have if its allowances had been
  declared. Its reports and its lines that aren't in the table are in the order of their files.
- `--rounding` or `--minimum` is refused without `--worklist`, even if it's 0. Like an amount that
  can't be read, or a `--rounding` above 0.99, that's refused before any file is read.
