# Reviews

## 2027-01-07, of commit 89345ba
One bug was found. Everything below was seen in the built program, at 24 rows and 80 columns unless it says otherwise.

### Bug: "2(a)" can pick Count 2(b), and the summary then has the wrong term
**Input.** Enter "Count 1 Firearm" (5 years), "Count 2(a) Robbery, § 211(a)" (10 years) and "Count 2(b) Theft, § 484(a)" (1 year). Type `s`, `1`, Enter, `2(a)`, Enter, `p`, `y`.

**The right answer.** Count 2(a) is offered first, Count 1 is consecutive to it, and the controlling term is 15 years (5,475 days). NOTES.md says that "2(a" offers Count 2(a) ahead of Count 2(b). README.md calls the order a best guess only beyond its rule, and has the best match first among counts that share a number.

**What the program did.** It offered and selected Count 2(b), with Count 2(a) second. The summary has "Count 1 Firearm is consecutive to Count 2(b) Theft, § 484(a)." and "Controlling term: 10 years (3,650 days)". The searches `2(a` and `Count 2(a)` do the same. `Count 2(a) Rob` and the whole name are right.

It's also seen with these:

| The counts, as entered | Search | Offered first |
|-|-|-|
| "Count 2(a) Aggravated burglary", "Count 2(b) Theft (auto)" | `2(a` | Count 2(b) |
| "Count 2(a) Possession, 21 USC 841(b)", "Count 2(b) Possession with intent, 21 USC 841(a)" | `2(b)`, or `Count 2(b) Possession` | Count 2(a) |

### For the owner to decide
These follow the rules as they're written, but could hurt a user.

1. **Should g's question say when the controlling term will grow?** It says how many links it makes and which counts are left out, and the new term shows only after y.
   - *The selected count is in a chain.* Take "Count 1 Robbery" (5 years), "Count 2 Assault" (2 years) consecutive to it, and "Count 3 Firearm" (10 years), which come to 10 years. g on Count 1 makes that 12, and g on Count 2 makes it 15. Count 3 is the count that README.md says to leave with no links, and g links it. README.md and NOTES.md warn only of a chain that the selected count isn't in.
   - *It's outside the chain,* as in the open question in NOTES.md. With Count 1 (10 years), and Count 3 (2 years) consecutive to Count 2 (3 years), g on Count 1 turns 10 years into 12. If Count 3 was entered before Count 2, the same judgment comes to 13.
2. **Should a search for a number that no count has select another count?** With "Count 1 Robbery 2nd degree" (5 years) and "Count 3 Arson" (10 years), `s`, `3`, Enter, `count 2`, Enter makes Count 3 consecutive to Count 1, for 15 years. A clerk who has missed Count 2 isn't told.
3. **Should work outlast a hangup?** A hangup signal, as from a dropped connection, ends the program with no summary, and every count has to be typed again.

The owner has already settled "1.1", look-alike apostrophes and "25 to life", and they act as README.md says. The picker's limit of about 400 characters of a name, and a credit that's lost at q when there are no counts, are as NOTES.md says and seem harmless.

### What was tried, and found right
- 1,500 random sessions of adding, editing, removing, linking, g and credit, with life terms, parts to serve, ties and the largest numbers. Each summary's controlling term, term with nothing suspended, days left and links agreed with a model written for this review, and each chain's rows added up to its heading.
- 400 sessions of random keys, clicks, scrolling and pastes, on screens from 1 by 1 to 60 rows by 200 columns. None panicked or failed to print.
- About 90 searches, with labels, Roman numerals, statute and docket numbers, accents, other scripts and invisible characters. Apart from the bug, they kept to the rules.
- g twice, g after the last link was removed, clicks in a scrolled picker, a cycle of 30 counts, a resize, and a name of 90,000 characters.
- Standard output closed, read-only, on a full disk and piped into the program itself. Each gave the whole summary on standard error. Ctrl-Z and `fg` lost nothing.
- 1,000 counts take about 30 seconds to type in at full speed, and g adds nothing that could be measured.

## 2027-01-07, a second review, of commit 6ee6945
No new bug was found. The code hasn't changed since the review above, so its bug and its questions are still open. Everything below was seen in the built program, at 24 rows and 80 columns unless it says otherwise.

### For the owner to decide
These break no written rule, but could hurt a user. The worst is first.

1. **Should a docket number that begins a name be the count's own number?** Enter "2:26-cr-456 Count 1 Fraud" (1 year), "2:26-cr-456 Count 2 Theft" (10 years) and "2:26-cr-456 Count 3 Arson" (5 years). Type `s`, `arson`, Enter, `Count 2`, Enter. That makes Count 3 consecutive to **Count 1**, and the summary gives 10 years where the clerk meant 15. By README.md's rule, all three counts have the number 2.
   - `2:26-cr-456 Count 2`, which is exactly how Count 2's name begins, selects Count 1 as well. `count 3` and `Count 2 Theft` are right.
   - With "2026-CR-101 Count I Aggravated robbery" and "2026-CR-101 Count II Theft", the search `2026-CR-101 Count I` selects Count II. README.md leaves these two searches to the "best match".
2. **Should a name that's typed without pressing a be able to remove a count?** Enter "Count 1 Fraud" (5 years), "Count 2 Theft" (3 years) and "Count 3 Forgery" (18 months), and make Count 3 consecutive to Count 1. Then forget the `a`, and type `Forgery`, Tab, `2`, Enter. The r asks and the y confirms, so Count 3 and its link are gone, with no message and no undo, and 6 years, 6 months become 5 years. `Burglary` and `Bribery` also remove the selected count. `Robbery`, Tab, `3`, Enter edits it instead, to "Count 3 Forgeryry" of 3 years, 18 months. A paste does no harm.
3. **Should the part to serve be dimmed while the cursor is in it?** Enter "Count 1" (10 years, 3 to serve). To change both numbers, type `e`, Tab, Ctrl-U, Tab four times, Backspace, `4`. The Backspace leaves both blank, so the part to serve is dimmed, as NOTES.md says. The cursor jumps to the name, and the 4 goes there. Tab, `12`, Enter then saves "Count 14", of 12 years with nothing suspended.
4. **Should Esc always cancel, however soon the next key comes?** A key that arrives within about 50 ms of Esc, as it may over a slow connection, is read with it as an Alt key, and the dialog stays open. So `r`, Esc, `p`, `y` removes the count when Esc and p arrive together. With 60 ms between them it prints the summary.
5. **Should the summary wrap a long name?** One name of 105 characters makes every count's row 128 columns wide, with its term at the far end. In the preview, even "Count 1 Fraud" then has its "5 years" on a line of its own.

Two more seem harmless. With `tmp/main > summary.txt`, quitting with q exits with 0 and leaves the file empty, even if it held an earlier summary. With `tmp/main | less` or `| more`, the whole summary is shown, but the pager's keys then wait for Enter.

### What was tried, and found right
- The screen against what's done. In 120 random sessions of arrows, Tab, clicks, the wheel and resizes, with long names among short ones, about 10,000 presses of e, r, g and Enter were checked. Each of e, r, g and a link's first pick took the highlighted row, and no link was made without one.
- 2,015 letters, digits and signs, each in a name, and each searched for as it is, in both cases, decomposed and without its accents. All were found.
- Pastes that hold line breaks, tabs or control characters, in the name and in the years, and a paste that stalls for 3 seconds. None joined two numbers or was read as keys.
- Opening a count or the credit and saving it untouched, with 0 days, life, leading zeros and the largest parts to serve. Nothing changed.
- Other terminals' codes for the mouse, the keypad and function keys, NO_COLOR, the C locale, screens of 8 rows or 40 columns, no terminal at all, and Ctrl-Z with `bg` and `fg`. After printing to the terminal, its cursor, mouse and wrapping are as they were.
- Many links: g on each of 60 counts (1,770 links), 60 counts in pairs that each follow both of the pair before, and removing the count that 299 others are linked to. Each took under a second.
