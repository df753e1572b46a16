# Notes

## Open questions
SPEC.md is silent on these. Each says what the program does until the owner decides.

1. **Does documented double reporting survive a correction?** The correction may or may not have
   taken the repeated money out. Dropping the document could accuse an honest filer, and carrying it
   over could hide income. So a document that names a replaced report is refused, and the office
   restates it against the correction, or removes it.
2. **Whose lines does a payment get, if it was reported under two categories?** Those of the report
   that keeps it. The office chooses that report when it documents the double reporting.
3. **Is a report with no return a non-filer?** It could as well be a mistyped id, so it's refused.
   To audit a non-filer, give them a return with one line of 0.
4. **Can a line hold a loss?** No. Lines are taken to be gross income, and a negative amount is
   refused, on a return or in a report.

## Rules that must always hold
1. Every cent is accounted for: what's placed of a report and what's uncovered add up to its
   effective amount.
2. No line absorbs more than was declared on it, and money only goes on lines that the office's
   table permits.
3. Nobody is flagged for a shortfall that some permitted placement would remove, or for a cent more
   than the best placement leaves.
4. A group that's shown as evidence really does exceed all the lines available to it, by the amount
   shown.
5. A corrected report completely replaces its original.
6. Only documented double reporting is removed, and the payment still counts once.
