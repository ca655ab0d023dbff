# Controlling Term Builder

This is a full-screen terminal program for court clerks who prepare a sentence summary. You enter a judgment's counts, and link them as concurrent or consecutive by typing parts of their names. It draws the chains, refuses links that can't stand, shows which term controls and what's left to serve, and prints the summary.

## An example
Build the program, and start it with a file for the summary. Without `> summary.txt`, the summary is printed on the terminal.

    stet build
    tmp/main > summary.txt

1. Type `a`, `Robbery`, Tab, `5`, Enter, to add a count of 5 years.
2. Type `a`, `Assault`, Tab, `2`, Tab, `6`, Enter, to add one of 2 years and 6 months.
3. Type `a`, `Firearm`, Tab, `3`, Enter.
4. Type `c`, `ass`, Enter, `rob`, Enter, to make Assault concurrent with Robbery.
5. Type `s`, `fire`, Enter, `ass`, Enter, to make Firearm consecutive to Assault.
6. Type `p` to see the summary, and `y` to print it and quit.

The file summary.txt then begins like this:

```
SENTENCE SUMMARY

Controlling term: 8 years (2,920 days)

Chain 1 controls: 8 years (2,920 days)
  ● Robbery                     5 years
  │   with Assault  (2 years, 6 months)
  ● then Firearm                3 years

Links
  Assault is concurrent with Robbery.
  Firearm is consecutive to Assault.
```

Firearm waits for the longest term in Assault's group, which is Robbery's.

Nothing is saved but the summary that you print. If it can't be written, as on a full disk or a closed pipe, the program says "can't print the summary", writes the whole summary to standard error, which is usually the terminal, and exits with 1.

## The keys
| Key | What it does |
|-|-|
| a | Adds a count, with its term and any part to serve, or marked as not imposed |
| e | Edits the selected count |
| c | Makes one count concurrent with another |
| g | In the Counts panel, makes the other counts concurrent with the selected one. It asks first |
| s | Makes one count consecutive to another. Pick the one that's served later first |
| t | Enters the credit for time served, in days |
| r | Removes the selected count with its links, or the selected link. It asks first |
| Tab, Up, Down | Move between the panels or fields, and within a list |
| p | Shows the summary. Then y prints it and quits |
| q | Quits without printing. If there are counts it asks first: y quits, and Esc goes back |
| Ctrl-C | Closes any dialog as Esc would, and asks what q asks. At that question, or with no counts, it quits at once |

At the questions of r, g, p, q and Ctrl-C, any character but y is a stray character. After one, the question ignores y and says "Press Esc to go back." Scrolling doesn't count, and asking again starts afresh.

**Letters on the main screen are still keys,** so press a before you type a name. Otherwise the e in "Robbery" opens the selected count, and the "ry" in "Injury" removes it, with no undo.

## How terms are added
A year is 365 days, and a month is exactly one twelfth of a year. Terms are added and compared exactly, so 1 month is longer than 30 days.

Each count keeps the wording that it was entered with. A total adds up the years, the months and the days of the terms that its chain counts, as drawn. Every 12 months become a year, and days stay days, as in "10 years, 400 days (4,050 days)". The days in parentheses are the total's exact length, with any part of a day dropped. A total that's only days has none.

## Suspended time
For "10 years, all but 3 suspended", enter a term of 10 years, and then 3 years under "Part to serve", which comes after "Not imposed". It has to be less than the term. Leave it blank if the whole term is served, and type 0 if it's wholly suspended. Such a count is still imposed, and can be linked.

The list of counts shows both, as in "3y of 10y". The chains, their totals and the controlling term go by what's served. A line under the controlling term gives what it would be with nothing suspended, which may come from another chain, and the summary lists the suspended counts.

## Life
Type "life" in a term's Years, and leave its Months and Days blank. It can have a part to serve, which can't itself be life.

Life is longer than any number of years. Chains are compared by how many life terms they count, and then by the rest, and concurrent life terms count as one. A total reads "life plus 10 years" or "2 life terms", with no days in parentheses.

## Credit for time served
Press t, and type the days of credit for the whole judgment. Blank or 0 means none. The credit comes off the controlling term's whole days once, and changes no chain and no other total.

```
Controlling term: 7 years (2,555 days)
With nothing suspended: 12 years (4,380 days)
Credit for time served: 143 days
Left to serve: 2,412 days
```

What's left is never less than 0 days. That line is left out if the controlling term has a life term, or there's no controlling term.

## All other counts concurrent
For "all other counts to run concurrently with Count 1", select Count 1 and press g. The question names the count and says how many links it will make, and y makes them. If there's none to make, g says so, and Esc closes that.

They're ordinary links, such as "Count 2 Theft is concurrent with Count 1 Fraud." A count that already has that link, either way round, keeps it as it was. A count that's added later isn't linked until you press g again.

g adds no time. A count is left out if it isn't imposed, if its link would make a cycle, or if its link would lengthen the controlling term or the term with nothing suspended. The question lists it with ✗ and the reason, such as "lengthens the term". So make the consecutive links first. The counts are tried in the order they were entered, and every other link is made.

A chain that's left out still runs at the same time as the others, as the next section explains. If the judge did mean a link that lengthens the term, make it with c.

## A count that runs alongside a whole chain
A concurrent group waits as a whole: its counts start together, after everything that any of them is consecutive to.

Take Count 1 Robbery (5 years), Count 2 Assault (2 years) and Count 3 Firearm (10 years), and a judgment that says "Count 2 consecutive to Count 1, Count 3 concurrent with both". Making Count 3 concurrent with Count 2 has it wait for Count 1 too, which gives 15 years. Making it concurrent with Count 1 as well is then refused as a cycle, and the reason ends with "If a count runs alongside a whole chain, leave it with no links."

So link only Count 2 to Count 1, and remove any link that Count 3 has. It's then a chain of its own, which runs at the same time as the 7 years of the other two. The controlling term is 10 years, as the judge meant.

## Finding a count
After c or s, you pick the link's two counts, one after the other. No count is selected until you type a search, press Down or click a row, and until then Enter picks nothing. Typing selects the first match, and deleting the whole search leaves none selected again. The counts that can't be linked are flagged with ✗, and picking one anyway gives the full reason.

A name matches if it has the letters of each typed word, in order. Each count is offered once, in the first of these places that fits it, whether or not it can be linked.

1. The count whose whole name is what you typed. As when a name is refused for being taken, case, invisible characters and extra spaces are ignored, but accents aren't.
2. If you begin with a number, as a whole word, with or without a label: the counts that have it as their own number, and whose names match any words that you typed after it. With only the number typed, they come in the order they were entered. Otherwise those whose names go on from the number just as your search does come first, ignoring case, accents and spaces, so "2(a" offers Count 2(a) ahead of Count 2(b). Apart from that, the best match comes first.
3. The matches whose names hold what you typed as whole words in a row, ignoring case and accents.
4. The other matches.

That is the whole rule. Beyond it the order is a best guess, so **read the selected name before you press Enter.**

### A count's own number
A label is "Count" or "Ct", which "No" or "#" may follow, or else "#" alone. "Ct" and "No" may have a full stop. A count's own number is the digits or Roman numeral right after a label that begins its name, or else the digits that begin its name. It's a whole word, ended by a space, punctuation or the end of the name.

| Name | Its number |
|-|-|
| Count 1 Robbery 2nd degree | 1 |
| COUNT IV: Fraud | IV |
| Ct. 2 Arson, Count No. 2 Arson, Count #2 Arson, #2 Arson | 2 |
| Count 02(a) Assault | 2, as leading zeros are ignored |
| 3. Firearm | 3 |
| Count 2a, Count IIII, 2nd degree robbery, IV Fraud, Robbery (Count 2) | none |

Type any label or none, in any case, whichever the name has. So "2", "ct 2" and "count no. 2 ars" all find "#2 Arson". Roman numerals and digits aren't converted into each other, so "4" doesn't find Count IV.

### Limits of searching
- A count's own number ends at a full stop. Count 1.1 and Count 1.10 both have the number 1, so "1.1" may offer Count 1.10 first.
- Characters that only look alike are different, so a straight apostrophe doesn't find a curly one. "o'brien" doesn't find "O’Brien", though "obrien" does, and the two spellings can be entered as two counts.
- A docket number that begins a name is read as its own number, so put the count's number first. "2:26-cr-456 Count 1 Fraud" has the number 2, and "Count 2" may select it. "Count 1 Fraud, 2:26-cr-456" has the number 1.
- A search for a number that no count has may select another count. If Count 2 hasn't been entered, "count 2" selects "Count 1 Robbery 2nd degree".

## What isn't worked out
- A range, such as "25 to life", is refused.
- Good time and parole aren't worked out, so "Left to serve" doesn't give a release date.

## What's proved
The proofs are about the counts and links as they were entered, and can't tell whether those are what the judge meant. They trust Stet's own libraries, and show that an answer is right when there is one.

- **Links.** No count runs consecutive to itself, and every link joins two counts that have an imposed sentence. A link is refused only if it would break one of those rules, joins a count to itself or is already there.
- **Changes.** Removing a count removes just that count and its links. Saving a form, or making or removing a link, changes only what was asked for. A refusal leaves the judgment as it was.
- **The controlling term.** It's exactly as long as the longest chain, and never overflows. The term with nothing suspended is the longest chain with every term served in full, and is never shorter. The days left to serve are the controlling term's whole days less the credit, and never less than 0.
- **g.** It only adds concurrent links to the selected count, lengthens neither of those two terms, and misses no link that could stand without lengthening them.
- **The summary.** Its headline and the lines under it give those numbers, and the chain that's marked as controlling is a real chain of that length. Each count has one row, and each link has one sentence. It's printed only if you confirm it, and all of it is sent to standard error if printing fails.
- **The dialogs, once a key has been read.** A form saves the numbers that are in its fields. A count's whole name offers that count first, and Enter refuses a count just when it's flagged. Nothing answers a question once a stray character has been noted there.

## What's only tested
- The keys and all of the screen are only tested, including which keys are stray characters and what g's question says. Random sessions of keys are compared with a slow model of the rules.
- It's only tested which spellings are the same name, and which count is offered first for any search but a whole name, even a search by number.
- So is the rest of the summary: the chains that don't control, the order of the rows, how ties are settled, the columns and the closing words. The proofs give a total's length, and only tests show that its years, months and days are each the sum of those in its chain.
- That the program never hangs or crashes is only tested, with random keys on screens of many sizes, and with chains and groups of 300 counts.

NOTES.md has the finer rules, and AGENTS.md says where the code, the proofs and the tests are.
