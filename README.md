# Reported Income Coverage

One payment may properly appear on any of several lines of a tax return, so comparing line by line
accuses honest filers. This command applies corrected reports, removes documented double reporting,
and spreads what's left over each return's declared income by network flow. It shows a placement
that works, or the groups of reports that together exceed every line available to them.

## Running it

    stet build
    tmp/main --permitted example/permitted.csv --returns example/returns.csv \
      --reports example/reports.csv --duplicates example/duplicates.csv

```text
Return ann: covered (effective 13,000.00, placed 13,000.00, uncovered 0.00)
  Replaced     Amount  Corrected by
  A1        50,000.00  A3

  Removed from    Amount  Also in  Document
  A2            2,000.00  A3       Acme paid invoice 17 by card

  Report  Payer  Category  Effective  Placed on    Amount
  A2      PayCo  card       8,000.00  business   8,000.00
  A3      Acme   fees       5,000.00  business   1,000.00
                                      other      4,000.00

  Line      Declared  Absorbed  Unused
  business  9,000.00  9,000.00    0.00
  other     4,000.00  4,000.00    0.00

Return bo: SHORTFALL (effective 62,500.25, placed 61,000.00, uncovered 1,500.25)
  Reported   14,500.25  in B2, B3
  Declared   13,000.00  on every line available: business, rents
  Shortfall   1,500.25  which no permitted placement removes

  Report  Payer     Category  Effective  Placed on       Amount
  B1      Mill      salary    48,000.00  wages        48,000.00
  B2      PayCo     card       9,500.25  business      7,000.00
                                         rents         2,500.25
  B3      Lettings  rent       5,000.00  rents         3,499.75
                                         (uncovered)   1,500.25

  Line       Declared   Absorbed    Unused
  wages     52,000.00  48,000.00  4,000.00
  business   7,000.00   7,000.00      0.00
  rents      6,000.00   6,000.00      0.00

2 returns, 1 flagged (effective 75,500.25, placed 74,000.00, uncovered 1,500.25)
```

A shortfall belongs to its whole group. Above, another placement could leave the 1,500.25 on B2
instead of B3.

`--json` prints the same findings for other programs, with the fields in src/findings.stet. The exit
code is 0 if every return is covered, 1 if any is flagged, 2 if the input is refused, and 3 if output
was lost. A million reports take about 4 seconds and 1 GB of memory.

## Excluding a report
When a filer shows that a report is wrong, and its payer hasn't corrected it, give the report and the
reason in the `--excluded` file. It then counts for nothing, in the findings and in the worklist. Its
return's findings show it with the amount that was filed, just before the table of reports:

```text
  Excluded    Amount  Reason
  B3        5,000.00  paid to a namesake
```

A report is only excluded whole. If the file has an `amount` or a `return` column, a row is refused
unless those are what the payer filed. A blank cell there isn't checked, and nor is a column with
another name, such as `amounts`. There are two more limits:
- **A payment can't stay in an excluded report.** If that's the `also_in` of double reporting, the
  payment would be lost from the other report too, and only the office knows whose money it is. So
  that row of the duplicates file is refused, unless the other report is excluded as well or the
  amount is 0. If the payment is the filer's, restate the row against a report that counts, or remove
  it. If it isn't, removing the row isn't enough, and the other report needs a correction.
- **Excluding a correction never brings back its original,** so neither counts. If only the correction
  is wrong, remove it from the reports instead.

## The worklist
Most people file in whole dollars, while payers report cents, so the findings flag many honest
filers for a few cents. `--worklist` prints just the returns worth opening in their place, largest
first. Two options go with it. Each is an amount as in the files, and 0 if it's left out.
- `--rounding` is how much rounding may have taken off one line, up to 0.99. Use 0.49, or 0.99 where
  filers drop the cents.
- `--minimum` is the least that's worth pursuing on one return.

With `--worklist --rounding 0.49 --minimum 50`, the example prints:

```text
Return bo: unexplained 1,499.27 (uncovered 1,500.25)
  Reported     14,500.25  in B2, B3
  Declared     13,000.00  on every line available: business, rents
  Allowance         0.98  for rounding
  Unexplained   1,499.27  which no permitted placement removes

  Report  Payer     Category  Effective
  B2      PayCo     card       9,500.25
  B3      Lettings  rent       5,000.00

Outcome   Returns  Uncovered  Unexplained
listed          1   1,500.25     1,499.27
small           0       0.00         0.00
rounding        0       0.00         0.00
covered         1       0.00         0.00
all             2   1,500.25     1,499.27
```

If every amount that a return declares is whole, each line of the table has an *allowance* of
`--rounding`, even a line with no row. What's *unexplained* is the least that any permitted placement
would leave uncovered, if each line could take its allowance on top of what's declared.

| Outcome | The return has |
|-|-|
| listed | something unexplained, which reaches the minimum |
| small | something unexplained, but less than the minimum |
| rounding | something uncovered, but nothing unexplained |
| covered | nothing uncovered |

A listed return also shows its declared lines that aren't in the table, since a misspelled line can
put an honest filer on top. `--json` prints the same worklist, with the fields in src/worklist.stet
and src/unexplained.stet. The exit code is 1 if any return is listed, and otherwise 0, with 2 and 3
as above.

A million reports take 2 to 8 seconds, and about as much memory as the findings. It's slower if one
return's shortfall can be passed along a chain of thousands of lines: 20,000 take 12 seconds.

## The files
Each is CSV in UTF-8, with a header. Amounts are written as 1200 or 1200.50. A row below the header
whose cells are all blank is skipped.

| Option | Columns | A row says |
|-|-|-|
| `--permitted` | category, line | that reports of this category may appear on this line |
| `--returns` | return, line, amount | what a return declares on a line. A line with no row has 0 |
| `--reports` | report, return, payer, category, amount, corrects | what a payer reported. `corrects` is blank, or the report that this one replaces |
| `--duplicates` (optional) | report, also_in, amount, document, payment (optional) | that this much of `report` is also in `also_in`, as the document shows. It's taken out of `report` |
| `--excluded` (optional) | report, reason, amount (optional), return (optional) | that an examiner has excluded this whole report, and why |

`payment` says which of a return's payments the row is about, as in "invoice 17". Give a payment one
row for each report that repeats it, all with the same `also_in`.

Two slips give no warning, and can take a payment out twice or lose one:
- A misspelled `payment` header, such as `payments`, is an ignored column. The file then goes by its
  documents, as if it named no payments.
- Names have to match exactly, so "Invoice 1" and "invoice 1" are two payments.

Two returns are refused if their ids differ only in the case of the letters A to Z, and so are two
categories or two lines of the table. Other look-alikes, such as an accent that's encoded in two
ways, are different names. They give no warning, and can flag an honest filer.

A payment that's reported under two categories gets the lines of the report that keeps it, and that
can decide the verdict. So `also_in` should be the report whose category best describes the payment:
for a fee paid by card, the fee report.

Files that contradict each other are refused, with the file and row. NOTES.md has those rules.
A line break inside a cell is refused too, since stray quotes could otherwise swallow rows. Rows end
in LF or CR LF, and other line breaks, such as a mainframe's U+0085, are refused by name. A file
that's cut short, but is still valid CSV, goes unnoticed.

## How sure it is
The proofs start once the files have been read, and end before anything is printed. The rules are
stated in src/rules/.

**Proved:**
- Each return has one finding. It counts each of that return's reports once, except those that are
  corrected or excluded, and it counts no others.
- A corrected report is dropped whole, and its correction has the same return or the same payer.
- A report's effective amount is what was filed, less exactly the double reporting that's documented
  against it. The report that keeps the payment (`also_in`) is another one on the same return, and
  has enough left for all the payments that stay in it.
- Each named payment stays in exactly one report, and is taken once out of each other report that
  its rows name.
- With no `payment` column, a payment whose rows all cite one document is taken out fewer times than
  it was reported, and never twice out of one report.
- An excluded report is on no line, in no total, and in no group of the findings or the worklist.
  Money that's taken out of a report that counts never stays in one that's excluded.
- No report is excluded by a row that gives another amount or another return for it.
- A finding lists just the exclusions of its return's reports, once each and in the order of their
  file, with the reason and the amount that was filed.
- Excluding a report changes no other return's totals, placement, lines or groups in the findings,
  as long as the files are accepted both with and without the exclusion.
- Files that could be read are refused if they break one of NOTES.md's rules on corrections, double
  reporting, exclusions, missing returns, unknown categories or the largest total, and for no other
  reason. The worklist refuses the same files.

**Where the proof stops:** a file with no `payment` column doesn't say which payment a row is about,
so the program goes by the row's document. It then isn't proved that every payment still counts once,
and these two cases go wrong with no warning. Both are refused if the payments are named.
- **One payment under several documents.** Take three reports of 200, and the rows A,B,100 and
  B,C,100 and C,A,100. With one document they're refused. If one row cites another, they're accepted
  and leave 300. If it was really one payment, 400 was paid. Likewise, A,B,100 and A,C,100 under two
  documents take 200 out of A and leave the payment in both B and C, which can flag an honest filer.
- **Several payments under one document.** Take three reports of 100, and the rows A,C,100 and
  B,C,100. With two documents they're refused. With one, they're accepted and leave 100. If they were
  really two payments, at least 200 was paid.

Nor can the program tell whether a row names the right report or payment. A mistyped `corrects` is
refused if it names a report of both another payer and another return, but a mistyped id within one
payer or one return goes unnoticed.

**Checked on every run.** The search for a placement isn't proved. The program checks its answer, and
stops without any findings if the check fails. It's proved that whenever the check passes:
- What's placed of each report and what's uncovered add up to its effective amount, to the cent. The
  totals of each return and of the batch are the sums of those figures.
- Money is only on permitted lines, no line absorbs more than was declared, and each declared line
  is shown with what was put on it.
- No permitted placement leaves less uncovered, and a return is flagged exactly when something is
  uncovered. So a return that could be covered is never flagged.
- Each group lists exactly the lines that its reports may use, once each, and exceeds them by the
  amount shown. No two groups share a report or a line, and their shortfalls add up to what's
  uncovered.

The worklist searches again, with the allowances, and that answer goes through the same check. It's
proved that whenever the checks pass:
- A return's unexplained amount is the least that any permitted placement leaves uncovered with the
  allowances. Only a return whose amounts are all whole has allowances.
- The returns that are listed are just those whose unexplained amount is above 0 and reaches the
  minimum. They're largest first, with ties in the order of their file.
- Each group lists exactly the lines that its reports may use, and exceeds them and their allowances
  by the amount shown. No two groups share a report or a line, and they add up to what's unexplained.
- The summary counts each return once, under its outcome, with the right totals. Its uncovered total
  is that of the findings.

**Only tested:**
- That the program finishes without a panic, which includes the search passing its check.
- That a group has no report needlessly, and that unrelated shortfalls are shown apart.
- Reading the CSV files and their amounts. That includes refusing a blank reason, document or
  payment, a repeated report or declared line, and names that differ only in case. It also includes
  reading an exclusion's amount and return, never reading a row as part of another, and skipping just
  the rows that are blank.
- The file, row and words of a refusal.
- A finding's lists of replaced reports and of removals.
- In the worklist, the order of a return's groups, its table of reports (including that none of them
  is excluded), and its lines that aren't in the office's table.
- Reading `--rounding` and `--minimum`, and that those are the amounts that the worklist goes by.
- Writing the findings or the worklist as text or JSON, the exit code, and that a refusal prints
  nothing else.

The tests run drawn audits through the command, compare its JSON with a brute-force model, and
compare every word and figure of its text with that JSON. A second model says which of a batch's
random edits are refused, and at which row, with and without named payments. Other tests draw
payments that have to count once, blank rows that have to be skipped, and stray quotes, line breaks
and second spellings that have to be refused. A third model works out the worklist of drawn seasons,
which the command's JSON and text have to match. All three models have exclusions. A script runs
large batches through the built program, with and without `--worklist`.
