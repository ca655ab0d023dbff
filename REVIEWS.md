# Reviews

## 2027-01-07, of commit 89345ba
One bug was found. Everything below was seen in the built program, at 24 rows and 80 columns unless it says otherwise.

### Bug: "2(a)" can pick Count 2(b), and the summary then has the wrong term
**Input.** Enter "Count 1 Firearm" (5 years), "Count 2(a) Robbery, § 211(a)" (10 years) and "Count 2(b) Theft, § 484(a)" (1 year). Type `s`, `1`, Enter, `2(a)`, Enter, `p`, `y`.

**The right answer.** Count 2(a) is offered first, Count 1 is consecutive to it, and the controlling term is 15 years (5,475 days). NOTES.md says that "2(a" offers Count 2(a) ahead of Count 2(b). README.md calls the order a best guess only beyond its rule, and has the best match first among counts that share a number.

**What the program did.** It offered and selected Count 2(b), with Count 2(a) second. The summary has "Count 1 Firearm is consecutive to Count 2(b) Theft, § 484(a)." and "Controlling term: 10 years (3,650 days)". The searches `2(a` and `Count 2(a)` do the same. `Count 2(a) Rob` and the whole name are right.

It's also seen with these:

| The counts, as entered | Search | Offered first |
|-|-|-|
| "Count 2(a) Aggravated burglary", "Count 2(b) Theft (auto)" | `2(a` | Count 2(b) |
| "Count 2(a) Possession, 21 USC 841(b)", "Count 2(b) Possession with intent, 21 USC 841(a)" | `2(b)`, or `Count 2(b) Possession` | Count 2(a) |

### For the owner to decide
These follow the rules as they're written, but could hurt a user.

1. **Should g's question say when the controlling term will grow?** It says how many links it makes and which counts are left out, and the new term shows only after y.
   - *The selected count is in a chain.* Take "Count 1 Robbery" (5 years), "Count 2 Assault" (2 years) consecutive to it, and "Count 3 Firearm" (10 years), which come to 10 years. g on Count 1 makes that 12, and g on Count 2 makes it 15. Count 3 is the count that README.md says to leave with no links, and g links it. README.md and NOTES.md warn only of a chain that the selected count isn't in.
   - *It's outside the chain,* as in the open question in NOTES.md. With Count 1 (10 years), and Count 3 (2 years) consecutive to Count 2 (3 years), g on Count 1 turns 10 years into 12. If Count 3 was entered before Count 2, the same judgment comes to 13.
2. **Should a search for a number that no count has select another count?** With "Count 1 Robbery 2nd degree" (5 years) and "Count 3 Arson" (10 years), `s`, `3`, Enter, `count 2`, Enter makes Count 3 consecutive to Count 1, for 15 years. A clerk who has missed Count 2 isn't told.
3. **Should work outlast a hangup?** A hangup signal, as from a dropped connection, ends the program with no summary, and every count has to be typed again.

The owner has already settled "1.1", look-alike apostrophes and "25 to life", and they act as README.md says. The picker's limit of about 400 characters of a name, and a credit that's lost at q when there are no counts, are as NOTES.md says and seem harmless.

### What was tried, and found right
- 1,500 random sessions of adding, editing, removing, linking, g and credit, with life terms, parts to serve, ties and the largest numbers. Each summary's controlling term, term with nothing suspended, days left and links agreed with a model written for this review, and each chain's rows added up to its heading.
- 400 sessions of random keys, clicks, scrolling and pastes, on screens from 1 by 1 to 60 rows by 200 columns. None panicked or failed to print.
- About 90 searches, with labels, Roman numerals, statute and docket numbers, accents, other scripts and invisible characters. Apart from the bug, they kept to the rules.
- g twice, g after the last link was removed, clicks in a scrolled picker, a cycle of 30 counts, a resize, and a name of 90,000 characters.
- Standard output closed, read-only, on a full disk and piped into the program itself. Each gave the whole summary on standard error. Ctrl-Z and `fg` lost nothing.
- 1,000 counts take about 30 seconds to type in at full speed, and g adds nothing that could be measured.
