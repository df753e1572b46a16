# Reported Income Coverage

One payment may properly appear on any of several lines of a tax return, so comparing line by line
accuses honest filers. This command applies corrected reports, removes documented double reporting,
and spreads what's left over each return's declared income by network flow. It shows a placement
that works, or the groups of reports that together exceed every line available to them.

## Running it

    stet build
    tmp/main --permitted example/permitted.csv --returns example/returns.csv \
      --reports example/reports.csv --duplicates example/duplicates.csv

```text
Return ann: covered (effective 13,000.00, placed 13,000.00, uncovered 0.00)
  Replaced     Amount  Corrected by
  A1        50,000.00  A3

  Removed from    Amount  Also in  Document
  A2            2,000.00  A3       Acme paid invoice 17 by card

  Report  Payer  Category  Effective  Placed on    Amount
  A2      PayCo  card       8,000.00  business   8,000.00
  A3      Acme   fees       5,000.00  business   1,000.00
                                      other      4,000.00

  Line      Declared  Absorbed  Unused
  business  9,000.00  9,000.00    0.00
  other     4,000.00  4,000.00    0.00

Return bo: SHORTFALL (effective 62,500.25, placed 61,000.00, uncovered 1,500.25)
  Reported   14,500.25  in B2, B3
  Declared   13,000.00  on every line available: business, rents
  Shortfall   1,500.25  which no permitted placement removes

  Report  Payer     Category  Effective  Placed on       Amount
  B1      Mill      salary    48,000.00  wages        48,000.00
  B2      PayCo     card       9,500.25  business      7,000.00
                                         rents         2,500.25
  B3      Lettings  rent       5,000.00  rents         3,499.75
                                         (uncovered)   1,500.25

  Line       Declared   Absorbed    Unused
  wages     52,000.00  48,000.00  4,000.00
  business   7,000.00   7,000.00      0.00
  rents      6,000.00   6,000.00      0.00

2 returns, 1 flagged (effective 75,500.25, placed 74,000.00, uncovered 1,500.25)
```

A shortfall belongs to its whole group. Above, another placement could leave the 1,500.25 on B2
instead of B3.

`--json` prints the same findings for other programs, with the fields in src/findings.stet. The exit
code is 0 if every return is covered, 1 if any is flagged, 2 if the input is refused, and 3 if output
was lost. A million reports take about 4 seconds and 1 GB of memory.

## The files
Each is CSV in UTF-8, with a header. Amounts are written as 1200 or 1200.50.

| Option | Columns | A row says |
|-|-|-|
| `--permitted` | category, line | that reports of this category may appear on this line |
| `--returns` | return, line, amount | what a return declares on a line. A line with no row has 0 |
| `--reports` | report, return, payer, category, amount, corrects | what a payer reported. `corrects` is blank, or the report that this one replaces |
| `--duplicates` (optional) | report, also_in, amount, document | that this much of `report` is also in `also_in`, as the document shows. It's taken out of `report` |

Files that contradict each other are refused, with the file and row. NOTES.md has those rules.

## How sure it is
**Proved,** for any input that isn't refused:
- A corrected report is dropped whole, and every other report is left as it was filed.
- A report loses exactly the double reporting that's documented against it. The report that's said
  to keep the payment is another one on the same return, and has at least that much left.

**Checked on every run.** The search for a placement isn't proved. Its answer goes through a check,
and the program stops without any findings if that fails. It's proved that in an answer that passes:
- What's placed of each report and what's uncovered add up to its effective amount, to the cent.
- Money is only on permitted lines, and no line absorbs more than was declared.
- No permitted placement leaves less uncovered, so a return that could be covered is never flagged.
- Each group exceeds all the lines that its reports may use, and the groups' shortfalls add up to
  what's uncovered.

**Only tested:** that the search always passes the check, that groups don't overlap or include a
report needlessly, reading the files, which input is refused, sorting reports by return, and turning
the answer into the printed findings. The tests compare whole audits with a brute-force model, and
run large batches through the built program.
