# Reported Income Coverage

This command checks tax returns against the income that payers reported. One payment may properly
appear on any of several lines of a return, so comparing line by line accuses honest filers.

The command first works out each report's *effective* amount. A report that has been corrected or
excluded counts for nothing, and any other counts for what was filed, less any double reporting
that's documented against it. It then *places* those amounts on the lines that the audit office
permits, up to what the filer declared on each. What doesn't fit is *uncovered*. A return is only
flagged if no permitted placement covers it all, and the evidence is a *group* of reports that
together exceed every line available to them.

## The files
Each file is CSV in UTF-8, with a header, and example/ has one of each. Amounts are written as 1200
or 1200.50.

| Option | Columns | A row says |
|-|-|-|
| `--permitted` | category, line | that reports of this category may appear on this line |
| `--returns` | return, line, amount | what a return declares on a line. A line with no row has 0 |
| `--reports` | report, return, payer, category, amount, corrects | what a payer reported. `corrects` is blank, or the report that this one replaces |
| `--duplicates` (optional) | report, also_in, amount, document, payment (optional) | that this much of `report` is also in `also_in`, as the document shows. It's taken out of `report` |
| `--excluded` (optional) | report, reason, amount (optional), return (optional) | that an examiner has excluded this whole report, and why |

In the duplicates file, `payment` says which of a return's payments the row is about, as in
"invoice 17". Without that column, each document is taken to be one payment. Give a payment one row
for each report that repeats it, all with the same `also_in`. The payment gets the lines of that
report, which can decide the verdict, so choose the one whose category describes it best. For a fee
that was paid by card, that's the fee report.

Files that are malformed or contradict each other are refused, with the file and the row, and
nothing else is printed. NOTES.md has those rules.

## Running it
Run `stet build` once, which writes tmp/main. This then audits the example:

```sh
tmp/main --permitted example/permitted.csv --returns example/returns.csv \
  --reports example/reports.csv --duplicates example/duplicates.csv
```

```text
Return ann: covered (effective 13,000.00, placed 13,000.00, uncovered 0.00)
  Replaced     Amount  Corrected by
  A1        50,000.00  A3

  Removed from    Amount  Also in  Document
  A2            2,000.00  A3       Acme paid invoice 17 by card

  Report  Payer  Category  Effective  Placed on    Amount
  A2      PayCo  card       8,000.00  business   8,000.00
  A3      Acme   fees       5,000.00  business   1,000.00
                                      other      4,000.00

  Line      Declared  Absorbed  Unused
  business  9,000.00  9,000.00    0.00
  other     4,000.00  4,000.00    0.00

Return bo: SHORTFALL (effective 62,500.25, placed 61,000.00, uncovered 1,500.25)
  Reported   14,500.25  in B2, B3
  Declared   13,000.00  on every line available: business, rents
  Shortfall   1,500.25  which no permitted placement removes

  Report  Payer     Category  Effective  Placed on       Amount
  B1      Mill      salary    48,000.00  wages        48,000.00
  B2      PayCo     card       9,500.25  business      7,000.00
                                         rents         2,500.25
  B3      Lettings  rent       5,000.00  rents         3,499.75
                                         (uncovered)   1,500.25

  Line       Declared   Absorbed    Unused
  wages     52,000.00  48,000.00  4,000.00
  business   7,000.00   7,000.00      0.00
  rents      6,000.00   6,000.00      0.00

2 returns, 1 flagged (effective 75,500.25, placed 74,000.00, uncovered 1,500.25)
```

These are the *findings*. A shortfall belongs to its whole group, since another placement could
leave the 1,500.25 on B2 instead of B3.

`--json` prints the same findings for other programs, with the fields in src/findings.stet. The exit
code is 0 if every return is covered, 1 if any is flagged, 2 if the input is refused, and 3 if
output was lost.

## Excluding a report
When a filer shows that a report is wrong, and its payer hasn't corrected it, give the report and
the reason in the `--excluded` file. It then counts for nothing, in the findings and in the
worklist. This is example/excluded.csv:

```csv
report,reason
B3,paid to a namesake
```

```sh
tmp/main --permitted example/permitted.csv --returns example/returns.csv \
  --reports example/reports.csv --duplicates example/duplicates.csv \
  --excluded example/excluded.csv
```

The return bo is now covered. Its findings begin with the exclusion, and the amount that was filed:

```text
Return bo: covered (effective 57,500.25, placed 57,500.25, uncovered 0.00)
  Excluded    Amount  Reason
  B3        5,000.00  paid to a namesake
```

A report is only excluded whole. If a row gives an `amount` or a `return`, it's refused unless those
are what the payer filed, before any double reporting is taken out. A blank cell isn't checked.

## The worklist
Most people file in whole dollars, while payers report cents, so the findings flag many honest
filers for a few cents. `--worklist` prints just the returns worth opening in their place, largest
first. Two options go with it. Each is an amount as in the files, and 0 if it's left out.
- `--rounding` is how much rounding may have taken off one line, up to 0.99. Use 0.49, or 0.99 where
  filers drop the cents.
- `--minimum` is the least that's worth pursuing on one return, with all its groups together.

If every amount that a return declares is whole, each line of the table has an *allowance* of
`--rounding`, even a line with no row. What's *unexplained* is the least that any permitted
placement would leave uncovered, if each line could take its allowance on top of what's declared.

```sh
tmp/main --permitted example/permitted.csv --returns example/returns.csv \
  --reports example/reports.csv --duplicates example/duplicates.csv \
  --worklist --rounding 0.49 --minimum 50
```

```text
Return bo: unexplained 1,499.27 (uncovered 1,500.25)
  Reported     14,500.25  in B2, B3
  Declared     13,000.00  on every line available: business, rents
  Allowance         0.98  for rounding
  Unexplained   1,499.27  which no permitted placement removes

  Report  Payer     Category  Effective
  B2      PayCo     card       9,500.25
  B3      Lettings  rent       5,000.00

Outcome   Returns  Uncovered  Unexplained
listed          1   1,500.25     1,499.27
small           0       0.00         0.00
rounding        0       0.00         0.00
covered         1       0.00         0.00
all             2   1,500.25     1,499.27
```

| Outcome | The return has |
|-|-|
| listed | something unexplained, which reaches the minimum |
| small | something unexplained, but less than the minimum |
| rounding | something uncovered, but nothing unexplained |
| covered | nothing uncovered |

A listed return also shows its declared lines that aren't in the table, since a misspelled line can
put an honest filer on top. `--json` prints the same worklist, with the fields in src/worklist.stet
and src/unexplained.stet. The exit code is 1 if any return is listed, and otherwise 0, with 2 and 3
as above.

## Limits
**These slips give no warning, and can change a verdict.**
- A misspelled optional column is ignored, like any extra one. So a `payments` column names no
  payments, and an exclusion's `amounts` isn't checked.
- A `year` column is ignored too, so the reports of two years are added up against one return.
- Names have to match exactly, so "Invoice 1" and "invoice 1" are two payments, and so are two
  encodings of one accent. Only returns, and the table's categories and lines, are refused if they
  differ just in the case of the letters A to Z.
- A mistyped id that names another real report can go unnoticed. A `corrects` is only refused for
  that if it names a report of both another payer and another return.
- If reports have numbers for ids, a thousands separator in a row that lacks its last comma makes a
  correction, so `201,ann,PayCo,card,41,200` is a report of 41 that replaces report 200.
- A reason or a document of one invisible character, such as U+200B, isn't blank, so a report can be
  excluded with no reason showing.
- A file that's cut short, but is still valid CSV, goes unnoticed.

**With no `payment` column, a payment may not count once.** Both of these cases are accepted with no
warning, and refused if the payments are named.
- One payment may have several documents. With three reports of 200, the rows A,B,100 and B,C,100
  and C,A,100 leave 300 if one cites another document, though 400 was paid. Likewise, A,B,100 and
  A,C,100 under two documents take the payment out of A twice and leave it in both B and C, which
  can flag an honest filer.
- Several payments may have one document. With three reports of 100, the rows A,C,100 and B,C,100
  then leave 100, though at least 200 was paid.

**Some cases take extra work from the office.**
- A payment can't stay in an excluded report, since only the office knows whose money it is. So a
  row of double reporting whose `also_in` is excluded is refused, unless its `report` is excluded
  too or its amount is 0. If the payment is the filer's, restate the row against a report that
  counts, or remove it. If it isn't, removing the row isn't enough, and the other report needs a
  correction.
- Excluding a correction never brings back its original, so neither counts. If only the correction
  is wrong, remove it from the reports instead.
- If a payer reports under a return that doesn't exist, and then corrects that to 0, the batch is
  refused until that return is added.
- A file that isn't UTF-8 is refused with no row, so one Windows-1252 "é" can be hard to find.

**Some tables are slow, for the findings as well as the worklist.** A million reports usually take 2
to 12 seconds and about 1 GB of memory.
- With a category that's permitted on 50 lines, they take up to 20 seconds and 4.5 GB, and on 200
  lines they take 20 to 40 seconds.
- If one return's shortfall can be passed along a chain of lines, a million reports on 100 lines
  take about 30 seconds, and so does one report on each of 20,000 lines. The worklist takes twice as
  long.

## What's proved and what's tested
The proofs start once the files have been read, and end before anything is printed.

**These are proved.**
- Each return has one finding. It counts each of that return's reports once, at its effective
  amount, except those that are corrected or excluded, and it counts no others.
- A report is only replaced by one with the same return or the same payer.
- Money that's taken out as double reporting stays in another report of the same return, which has
  enough left for all the payments in it. If it came out of a report that counts, it stays in one.
- A named payment stays in exactly one report, and is taken once out of each other that its rows
  name. With no `payment` column, it's only proved that a payment whose rows all cite one document
  is taken out fewer times than it was reported, and never twice out of one report.
- An excluded report is on no line, and in no total or group. Its row gives no other amount or
  return for it. Its return's finding shows it once, with its reason and the amount that was filed,
  in the order of the file.
- An exclusion changes no other return's figures in the findings, as long as the files are accepted
  both with and without it.
- Files that could be read are refused exactly when they break a rule on corrections, double
  reporting, exclusions, missing returns, unknown categories or the largest total. The worklist
  refuses the same files.

**These are checked on every run.** The search for a placement isn't proved. The program checks its
answer, and stops with no findings if the check fails. It's proved that these hold if it passes.
- Each effective amount is placed or uncovered, to the cent, and the totals add up. Money is only on
  permitted lines, and each line is shown with what it absorbs, which is no more than was declared.
- No permitted placement leaves less uncovered, and a return is flagged exactly when something is.
- Each group lists exactly the lines that its reports may use, and exceeds them and any allowances
  by the amount shown. A return's groups share no report or line, and add up to what's uncovered, or
  on the worklist to what's unexplained.
- What's unexplained is the least that any permitted placement leaves with the allowances, which
  only a return of whole amounts has. A return is listed exactly when that's above 0 and reaches the
  minimum. The list is largest first, with ties in the order of their file.
- The summary counts each return once, under its outcome, with the right totals. Its uncovered total
  is that of the findings.

**These are only tested.**
- The program finishes without a panic, which includes the search passing its check.
- The files, their amounts and the options are read rightly, and what can't be read is refused. That
  includes which payment a row is about, an exclusion's amount and return, and that no row is
  swallowed or skipped unless it's blank.
- A refusal has the right file, row and words, and prints nothing else.
- A group has no report needlessly, and unrelated shortfalls are shown apart.
- A finding lists the right replaced reports and removals. A listed return has its groups in the
  right order, the right table of reports, with none that's excluded, and the right lines that
  aren't in the office's table.
- The worklist goes by the `--rounding` and `--minimum` that were given.
- The text, the JSON and the exit code say what was found.

## Working on it
`stet prove` proves the claims, and `stet test --scripts` runs the tests. Each of the numbered rules
in NOTES.md is stated in one file, under a comment with its number.

| Rules | Subject | File |
|-|-|-|
| 1 to 3 | the placement | src/rules/placement.stet |
| 4 | groups | src/rules/groups.stet |
| 5 | corrections | src/rules/corrections.stet |
| 6 | double reporting | src/rules/double_reporting.stet |
| 7 | rows of a file, which are only tested | src/sheet.tests |
| 8 and 9 | the worklist | src/rules/worklist.stet |
| 10 to 13 | exclusions | src/rules/exclusions.stet |

A subject's tests are beside its module, as in src/exclusions.tests, and set up their batch with
`Files` from src/samples.tests. The slow models in src/models/ say what the findings, the worklist
and the refusals of drawn batches should be. The scripts in test/ run large batches and this page's
examples through the built program.
