# Controlling Term Builder

A full-screen tool for court clerks. Enter a judgment's counts, link them as concurrent or consecutive by typing parts of their names, and it draws the chains, shows which term controls, and prints a sentence summary.

    stet build                  # writes the program to tmp/main
    tmp/main                    # prints the summary on the terminal when you finish
    tmp/main > summary.txt      # or puts it in a file

Nothing is saved but the summary that you print.

| Key | What it does |
|-|-|
| a | Adds a count, with its term or marked as not imposed |
| e | Edits the selected count |
| c | Makes one count concurrent with another |
| s | Makes one count consecutive to another. Pick the one that's served later first |
| r | Removes the selected count with its links, or the selected link |
| Tab, Up, Down | Move between the panels or fields, and within a list |
| p | Shows the summary. Then y prints it and quits |
| q | Quits without printing |

While you pick a count, those that can't be linked are flagged with ✗. Picking one anyway gives the full reason.

## An example
1. Type `a`, `Robbery`, Tab, `5`, Enter.
2. Type `a`, `Assault`, Tab, `2`, Tab, `6`, Enter.
3. Type `a`, `Firearm`, Tab, `3`, Enter.
4. Type `c`, `ass`, Enter, `rob`, Enter, to make Assault concurrent with Robbery.
5. Type `s`, `fire`, Enter, `ass`, Enter, to make Firearm consecutive to Assault.
6. Type `p`, `y`. The summary begins:

```
SENTENCE SUMMARY

Controlling term: 8 years (2,920 days)

Chain 1 controls: 8 years (2,920 days)
  ● Robbery                     5 years  1,825 days
  │   with Assault  (2 years, 6 months)
  ● then Firearm                3 years  1,095 days
```

Firearm waits for the longest term in Assault's group, which is Robbery's. A year is 365 days and a month is 30. NOTES.md has the choices that a court should confirm.

## What's proved
- No count runs consecutive to itself, directly or through other counts, concurrent ones included.
- Every link joins two counts that exist and have an imposed sentence.
- A link is refused only if it would break one of those rules, joins a count to itself or is already there. A refusal leaves the judgment as it was.
- Removing a count removes every link that touches it, and leaves the other links and counts alone.
- The controlling term, in days, is the length of a chain of consecutive groups that each contribute their longest term, and no chain is longer. So it's never shorter than any one count's term. There is one whenever a sentence is imposed, and only then.
- Adding the terms never overflows, and splitting a total into years, months and days loses no day.

## What's only tested
- Reading what the clerk types, finding counts by name, and all of the screen.
- Drawing the chains, marking the one that controls, and the wording of the summary. Random judgments are compared with a slow model, in src/model.tests.
- That the searches through the links finish. The proofs are about the answers that they give. test/run.py types a chain of 300 counts into the built program.
