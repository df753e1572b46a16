# Reviews
Each review describes the program as it was then. Since these, gaps 3 and 9 have been closed, and so
have gap 5 (but for the names of payments) and gap 10 (but for other columns, such as `year`). The
owner has settled gaps 1 and 7, and the accents of gap 12, as limits that README.md gives.

## 2027-01-09: the whole program, after `--excluded`
**No bug found.** The gaps below are for the owner to decide.

### What was tried
All of it was run through the built program.
- 1,500 drawn batches, of up to 120 reports and 25 lines, with corrections, named payments and
  exclusions. The findings and the worklist, as JSON, agreed with a separate maximum flow in Python
  on 1,243, and the other 257 were rightly refused.
- Exclusions of a correction, and of either report or both reports of double reporting. The largest
  amount, with allowances. A minimum at the unexplained amount, and a cent above it. Bad options.
- Byte-order marks, CRLF, lone CRs, stray quotes, control characters, other scripts and encodings,
  empty files, a file's content twice, and one file given as another.
- Pipes, a link, a file that's swapped during runs, the output as input, and full or closed output.
- test/large.py at ten times its size: 1 to 7 seconds a run. A million returns with half of their
  reports excluded: about 4 seconds (14 in one run, which didn't recur), and 1.4 GB.

### Gaps for the owner, worst first
The table permits `fees` on business and other, and `card` on business. Only gap 7 gives a warning.

1. **Excluding a correction also drops its original** (in NOTES.md, but not README.md). Acme reports
   5,000 for ann, who declares 0, and then corrects it to 50,000 by a slip. The examiner excludes the
   correction. Ann is covered, though nobody disproved the 5,000. The findings show it as replaced,
   but the worklist only counts her as covered. The same happens if the correction moved her report
   to bo, and bo has it excluded. Should the original come back, or the row be refused?
2. **With no `payment` column, a payment can be lost** (in README.md). Three reports of 100, with
   A,C,100 and B,C,100 under one document, leave 100. Three of 200, with A,B,100 and B,C,100 and
   C,A,100 under two documents, leave 300. A filer who declares that much is covered. A misspelled
   header, `payments`, has the same effect. Should the column be required?
3. **With no `payment` column, one payment can stay in two reports** (new). Ann declares business 100
   and other 200. A is fees of 300, B and C are card reports of 100, and one payment of 100 is in all
   three. The rows A,B,100 and A,C,100 cite one document. The program takes 200 out of A, keeps both
   B and C, and flags her for 100. Whichever one report keeps the payment, she's covered. NOTES.md
   says that each document is one payment, and by that the answer is wrong. It isn't counted as a
   bug because the same rows are right for two payments under one letter, and NOTES.md says to give
   one payment's rows the same `also_in`. With the payment named, they're refused. Should they be
   refused without it too?
4. **A mistyped `corrects` within one payer clears a stranger** (in README.md). Acme's correction of
   50 for bo names its report of 9,000 for ann, who declares 0. Both are covered.
5. **A name in the wrong case flags an honest filer, or clears another** (exact matching is in
   NOTES.md). Ann has fees of 9,000, and declares business 5,000 and other 4,000. If her second row
   says `Ann`, or the table's says `Fees,other`, she's listed for 4,000. Unlike a misspelled line,
   neither is marked. Rows for "Invoice 1" and "invoice 1" take one payment out twice.
6. **A file that's cut short flags an honest filer** (in README.md). If the returns end at `90` of
   `9000`, she's short by 8,910. If the reports end just before a `corrects`, the original of 9,000
   and its correction of 5,000 both count. Neither file ends in a line break, which could be a sign.
7. **A disproved payment that's in two reports can't be excluded** (NOTES.md's open question). A
   namesake's fee F of 2,000 is also in ann's card report C of 10,000, and she declares 8,000. With F
   excluded, the row C,F,2000 is refused. If it's removed, as the refusal suggests, or turned round,
   she's flagged for the namesake's 2,000. Only a made-up correction clears her.
8. **The direction of a row can decide the verdict** (in README.md). A fee of 100 is paid by card and
   declared on other. It's covered if the fee report keeps it, and flagged if the card report does.

README.md's slow case, a chain of 20,000 lines, took 15 seconds. It's as slow for the findings, though
README.md only says so of the worklist. No real table is likely to be that long.

## 2027-01-09: a second look, where the first didn't
**No bug found.** The gaps below add to the eight above, which weren't gone through again.

### What was tried
All of it was run through the built program.
- 1,000 batches built from known payments, each in up to three reports, with corrections and
  exclusions. None was refused. The effective amounts were the true ones, and the shortfalls and their
  reports matched a search of every subset, in the findings and at three `--rounding`s. Shuffling the
  rows and columns changed no group, and the findings' text had the same amounts as their JSON.
- 1,387 spellings of amounts, with long runs of zeros and digits. Each was read exactly or rightly
  refused.
- Other row endings, spreadsheet leftovers, files with just a header, extra columns that mean
  something, the rows of refusals after blank lines, and empty or odd option values.
- Input that stalls for 35 seconds, a reader that stalls for 70, pipes that don't block, signals, and
  output that's cut one byte short. No incomplete run exited with 0 or 1.
- A million reports in new shapes: half of them corrections, all in one report's double reporting,
  150-character ids, 300 ignored columns, and a file of 4.5 GB. Each took 2 to 7 seconds.

### Gaps for the owner, worst first
The table is as above. Only gaps 13 and 14 give a warning.

9. **A file whose rows end in U+0085 can be read as having no rows.** That's a mainframe's line ending,
   as `iconv` leaves it, and U+2028 does the same. The whole file is then its header, which passes if
   the last column is an ignored one or `payment`. Ann declares 0, and the reports are
   `report,return,payer,category,amount,corrects,note` and `A1,ann,Acme,fees,9000,,x`, with those
   endings. She's covered, and the exit code is 0. In a duplicates file that ends its header with
   `payment`, every row is lost, and an honest filer is flagged. It isn't counted as a bug, since such
   a file isn't CSV and the owner defined a line break as CR or LF, but it's the harm that rule 7 is
   there to stop. Should these be refused, as a lone CR is?
10. **An ignored column can say the opposite of what's done** (ignoring them is in NOTES.md). With the
    header `report,amount,reason`, the row `C,2000,part is a namesake's` excludes all of a report of
    10,000, and a filer who declares 0 is covered. An examiner who meets gap 7 might well try that.
    An exclusion's `return` column isn't checked either, so `bo,A1,namesake` clears ann. With a `year`
    column, reports of 5,000 and 4,000 for two years flag a filer who declared one year's 5,000.
    Should `amount` be refused in the exclusions, and `return` be checked?
11. **A thousands separator can make a correction**, if reports have numbers for ids and the row
    leaves off its last comma. After `200,ann,Acme,fees,50000,` the row `201,ann,PayCo,card,41,200`
    is a report of 41 that replaces report 200. Ann declares 10,000 and is covered, when she's short by
    81,200. It takes two slips, and the findings do show the replacement.
12. **Text that looks right may not be.** "José" with its accent encoded in two ways is two returns,
    which flags an honest filer as in gap 5. A reason or a document of one invisible character (U+200E
    or U+200B) isn't blank, so a report can be excluded with no reason showing.
13. **A file that isn't UTF-8 is refused with no row**, so one Windows-1252 "é" is hard to find.
14. **A payer's withdrawal can stop the batch** (it follows from NOTES.md). Acme reports under a return
    that doesn't exist, and corrects that to 0. The correction is refused until a return is made up.

Some tables are slower than README.md's figures for a million reports. With a category that's
permitted on 50 lines, they take 6 to 10 seconds and up to 4.5 GB, and on 200 lines about 20 seconds.
On one return whose shortfall passes along a chain of just 100 lines, the findings take 16 seconds and
the worklist 34. No real office is likely to have the last two.
