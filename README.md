# Controlling Term Builder

A full-screen tool for court clerks. Enter a judgment's counts, link them as concurrent or consecutive by typing parts of their names, and it draws the chains, shows which term controls and what's left to serve, and prints a sentence summary.

    stet build                  # writes the program to tmp/main
    tmp/main                    # prints the summary on the terminal when you finish
    tmp/main > summary.txt      # or puts it in a file

Nothing is saved but the summary that you print. If it can't be written, as on a full disk or a closed pipe, the program says "can't print the summary", writes the whole summary to standard error, which is usually the terminal, and exits with 1.

| Key | What it does |
|-|-|
| a | Adds a count, with its term and any part to serve, or marked as not imposed |
| e | Edits the selected count |
| c | Makes one count concurrent with another |
| g | In the Counts panel, makes the other counts concurrent with the selected one. It asks first |
| s | Makes one count consecutive to another. Pick the one that's served later first |
| t | Enters the credit for time served, in days |
| r | Removes the selected count with its links, or the selected link |
| Tab, Up, Down | Move between the panels or fields, and within a list |
| p | Shows the summary. Then y prints it and quits |
| q | Quits without printing. If there are counts it asks first: y quits, and Esc goes back |
| Ctrl-C | Closes any dialog as Esc would, and asks what q asks. At that question, or with no counts, it quits at once |

At the questions of r, g, p, q and Ctrl-C, y answers only if no other character has been typed there, with or without Alt. After one, the question ignores y and says "Press Esc to go back." Scrolling doesn't count, and asking again starts afresh.

**Letters on the main screen are still keys,** so press a before you type a name. Otherwise the e in "Robbery" opens the selected count, and the "ry" in "Injury" removes it.

At each pick, no count is selected until you type a search, press Down or click a row, and until then Enter picks nothing. Typing selects the first match, and deleting the whole search leaves none selected again.

While you pick a count, those that can't be linked are flagged with ✗. Picking one anyway gives the full reason.

## Finding a count
A name matches if it has the letters of each typed word, in order. Each count is offered once, in the first of these places that fits it, whether or not it can be linked.

1. The count whose whole name is what you typed. As when a name is refused for being taken, case, invisible characters and extra spaces are ignored, but accents aren't.
2. If you begin with a number, as a whole word, with or without a label: the counts that have it as their own number, and whose names match any words that you typed after it. With only the number typed, they come in the order they were entered. Otherwise those whose names go on from the number just as your search does come first, ignoring case, accents and spaces, so "2(a" offers Count 2(a) ahead of Count 2(b). Apart from that, the best match comes first.
3. The matches whose names hold what you typed as whole words in a row, ignoring case and accents.
4. The other matches.

That is the whole rule. Beyond it the order is a best guess, so **read the selected name before you press Enter.**

### A count's own number
A label is "Count" or "Ct", which "No" or "#" may follow, or else "#" alone. "Ct" and "No" may have a full stop. A count's own number is the digits or Roman numeral right after a label that begins its name, or else the digits that begin its name. It's a whole word, ended by a space, punctuation or the end of the name.

| Name | Its number |
|-|-|
| Count 1 Robbery 2nd degree | 1 |
| COUNT IV: Fraud | IV |
| Ct. 2 Arson, Count No. 2 Arson, Count #2 Arson, #2 Arson | 2 |
| Count 02(a) Assault | 2, as leading zeros are ignored |
| 3. Firearm | 3 |
| Count 2a, Count IIII, 2nd degree robbery, IV Fraud, Robbery (Count 2) | none |

Type any label or none, in any case, whichever the name has. So "2", "ct 2" and "count no. 2 ars" all find "#2 Arson". Roman numerals and digits aren't converted into each other, so "4" doesn't find Count IV.

### Four limits
- A count's own number ends at a full stop. Count 1.1 and Count 1.10 both have the number 1, so "1.1" may offer Count 1.10 first.
- Characters that only look alike are different, so a straight apostrophe doesn't find a curly one. "o'brien" doesn't find "O’Brien", though "obrien" does, and the two spellings can be entered as two counts.
- A docket number that begins a name is read as its own number, so put the count's number first. "2:26-cr-456 Count 1 Fraud" has the number 2, and "Count 2" may select it. "Count 1 Fraud, 2:26-cr-456" has the number 1.
- A search for a number that no count has may select another count. If Count 2 hasn't been entered, "count 2" selects "Count 1 Robbery 2nd degree".

## An example
1. Type `a`, `Robbery`, Tab, `5`, Enter.
2. Type `a`, `Assault`, Tab, `2`, Tab, `6`, Enter.
3. Type `a`, `Firearm`, Tab, `3`, Enter.
4. Type `c`, `ass`, Enter, `rob`, Enter, to make Assault concurrent with Robbery.
5. Type `s`, `fire`, Enter, `ass`, Enter, to make Firearm consecutive to Assault.
6. Type `p`, `y`. The summary begins:

```
SENTENCE SUMMARY

Controlling term: 8 years (2,920 days)

Chain 1 controls: 8 years (2,920 days)
  ● Robbery                     5 years
  │   with Assault  (2 years, 6 months)
  ● then Firearm                3 years
```

Firearm waits for the longest term in Assault's group, which is Robbery's. NOTES.md has the other rules.

## All other counts concurrent
For "all other counts to run concurrently with Count 1", select Count 1 and press g. The question names the count and says how many links it will make, and y makes them. If there's none to make, g says so, and Esc closes that.

They're ordinary links, such as "Count 2 Theft is concurrent with Count 1 Fraud." A count that already has that link, either way round, keeps it as it was. A count that's added later isn't linked until you press g again.

g adds no time. A count is left out if it isn't imposed, if its link would make a cycle, or if its link would lengthen the controlling term or the term with nothing suspended. The question lists it with ✗ and the reason, such as "lengthens the term". So make the consecutive links first. The counts are tried in the order they were entered, and every other link is made.

A chain that's left out still runs at the same time as the others, as the next section explains. If the judge did mean a link that lengthens the term, make it with c.

## A count that runs alongside a whole chain
A concurrent group waits as a whole: its counts start together, after everything that any of them is consecutive to.

Take Count 1 Robbery (5 years), Count 2 Assault (2 years) and Count 3 Firearm (10 years), and a judgment that says "Count 2 consecutive to Count 1, Count 3 concurrent with both". Making Count 3 concurrent with Count 2 has it wait for Count 1 too, which gives 15 years. Making it concurrent with Count 1 as well is then refused as a cycle, and the reason ends with "If a count runs alongside a whole chain, leave it with no links."

So link only Count 2 to Count 1, and remove any link that Count 3 has. It's then a chain of its own, which runs at the same time as the 7 years of the other two. The controlling term is 10 years, as the judge meant.

## How terms are added
A year is 365 days, and a month is exactly one twelfth of a year. Terms are added and compared exactly, so 1 month is longer than 30 days.

Each count keeps the wording that it was entered with. A total adds up the years, the months and the days of the terms that its chain counts, as drawn. Every 12 months become a year, and days stay days, as in "10 years, 400 days (4,050 days)". The days in parentheses are the total's exact length, with any part of a day dropped. A total that's only days has none.

## Suspended time
For "10 years, all but 3 suspended", enter a term of 10 years, and then 3 years under "Part to serve", which comes after "Not imposed". It has to be less than the term. Leave it blank if the whole term is served, and type 0 if it's wholly suspended. Such a count is still imposed, and can be linked.

The list of counts shows both, as in "3y of 10y". The chains, their totals and the controlling term go by what's served. A line under the controlling term gives what it would be with nothing suspended, which may come from another chain, and the summary lists the suspended counts.

## Life
Type "life" in a term's Years, and leave its Months and Days blank. It can have a part to serve, which can't itself be life.

Life is longer than any number of years. Chains are compared by how many life terms they count, and then by the rest, and concurrent life terms count as one. A total reads "life plus 10 years" or "2 life terms", with no days in parentheses.

## Credit for time served
Press t, and type the days of credit for the whole judgment. Blank or 0 means none. The credit comes off the controlling term's whole days once, and changes no chain and no other total.

```
Controlling term: 7 years (2,555 days)
With nothing suspended: 12 years (4,380 days)
Credit for time served: 143 days
Left to serve: 2,412 days
```

What's left is never less than 0 days. That line is left out if the controlling term has a life term, or there's no controlling term.

## What isn't worked out
- A range, such as "25 to life", is refused.
- Good time and parole aren't worked out, so "Left to serve" doesn't give a release date.

## What's proved
The proofs are about the counts and links as they were entered, and can't tell whether those are what the judge meant. They trust Stet's own libraries. They show that an answer is right when there is one: that the program never hangs or crashes is only tested.

**The counts and links**
- No count runs consecutive to itself, directly or through other counts, concurrent ones included.
- Every link joins two counts that exist and have an imposed sentence.
- A link is refused only if it would break one of those rules, joins a count to itself or is already there. A refusal leaves the judgment as it was.
- No two counts have the same name. Every name has a character that isn't a space or invisible, and none holds a control character.
- Removing a count removes every link that touches it, and leaves the other links and counts alone. Adding or editing a count, making or removing a link, and saving the credit change nothing else. The counts stay in the order they were entered.
- Grouping, by g, adds only new concurrent links, each with the selected count second. It removes no link, turns none round, and changes no count and no credit.
- Grouping never lengthens the controlling term, or the term with nothing suspended.
- After grouping, every count that could still be made concurrent with the selected one, without lengthening either of those, has been. If the selected count is imposed and there are no consecutive links, that's every other imposed count.
- The list of links, which the screen and the summary use, has each link once and no others.

**The controlling term**
- It's exactly as long as the longest chain, in which each concurrent group adds its longest time to serve. A year is 365 days, a month is a twelfth of a year, and a chain with more life terms is longer, whatever the rest.
- It's never shorter than what's served on any one count. There is one whenever a sentence is imposed, and only then.
- The term with nothing suspended is the length of the longest chain when every term is served in full, and is never shorter than the controlling term.
- Adding a term to a total turns every 12 months into a year, keeps days as days, counts life terms apart, and loses nothing. The totals never overflow.

**The summary, as far as the text that's printed**
- The headline is the controlling term, with its numbers written out right, the days in parentheses included. If no sentence is imposed, it says so.
- Under it is the term with nothing suspended, if any count has a part to serve, and then the credit, if there is any. Otherwise those lines are left out.
- The credit is followed by the days left to serve: the controlling term's whole days less the credit, and never less than 0. That line is left out if the controlling term has a life term, or there's no controlling term.
- The first chain is marked as controlling, and has the headline's total. It's a real chain: each group has all of its concurrent counts, is led by its longest time to serve and is consecutive to the one above it, and the leading times add up to that length.
- Each count has one row, with its own name and, if it's imposed, its time to serve. Outside the controlling chain, that the row is under the right heading is only tested.
- "Suspended" lists just the counts that have a part to serve, in the order entered, each with its own term and part.
- Each link has one sentence, and a consecutive one names the later count first.
- The summary is printed only if the clerk confirmed it. Once the screen has then closed normally, all of it goes to standard output, and the exit code is 0. If that fails, all of it is sent to standard error after a message, and the code is 1.

**The dialogs, from the point where a key has been read**
- Saving the form gives the new or edited count the name, term and part to serve that are in its fields. It's refused just when the name or the term isn't allowed, the part to serve is filled in but isn't a time shorter than the term, or a linked count would become not imposed. A refusal leaves the judgment as it was.
- Saving the credit gives the judgment the number that's typed, or none if that's blank. It's refused just when it isn't a whole number up to 4,294,967,295, and then the judgment doesn't change.
- If what's typed in a search is a count's whole name, that count is offered first. Which count any other search offers first, even a search by number, is only tested.
- Each pick begins with no search and no row selected, and Enter does nothing until there's a row or a search with a character that can be seen.
- Enter refuses the selected count just when it's flagged, and for the same reason. Otherwise the link that's made goes from the first count picked to the second, and is of the kind that was asked for.
- Asking to group the counts works out the new links for the selected count, and makes none. Confirming makes just those, and the same count stays selected.
- Each question of r, g, q and Ctrl-C starts afresh. Once a stray character has been noted at any question, confirming it changes nothing. Noting the character is only tested.
- Asking to remove a count or a link asks about the selected one, and confirming removes that one.
- Quitting with q asks first if there are counts, and never prints the summary.
- If there are counts, Ctrl-C opens that question in place of any other dialog, and changes nothing else. If there are none, or the question is already open, it quits without printing.

## What's only tested
- The keys and all of the screen: which key does what, that what's typed reaches its field, that the highlighted row is the selected one, that a long name is shown whole, that each flag is drawn beside its count, that only the clerk's keys and clicks select a row, and that opening a form or a search, or pressing Esc, leaves the judgment as it was. src/screen/session.tests draws whole sessions of keys, with edits, removals and refusals, and compares the screen and the printed summary with what was typed.
- That g's question gives the right number of links and names the counts that are left out, each with its reason, that y does nothing when there's no link to make, and which link is made when two can't both be. That every key is offered with its word at 24 rows and 80 columns. src/screen/group_key.tests has the cases, and the random sessions compare g with the slow model.
- Which keys are stray characters at a question, what it says after one, and that p's question starts afresh too. src/screen/slips.tests draws keys at each question.
- That typing and deleting never move the cursor to another field. src/screen/cursor.tests draws moves and keys in the form for a count.
- That no single key ends the program once there's a count, and the exit codes after q and Ctrl-C. src/screen/slips.tests presses each key on the main screen and in the dialogs for counts, links and credit.
- That the summary arrives on standard error, and only when printing fails. test/run.py tries a full disk, a closed pipe and a reader that leaves partway.
- Which names are the same: that case, invisible characters and extra spaces are ignored, and nothing else is.
- Reading a count's own number, and the rest of the order in which counts are offered. Random names and searches are compared with a slow model, in src/picker_model.tests.
- The summary's closing words, which state the lengths of a year and a month, and explain suspended time, life and credit where they're used.
- That a judgment with none of those three takes the keys and prints the summary that it did before they were added, except that Tab and Shift-Tab pass through the part to serve when they go round the end of the form.
- The rest of the drawing: the headings of the other chains, including that none says it controls, their order, the rows where they branch off, the word "then", the order within a group, how ties are settled, also with nothing suspended, and how the columns line up, within 72 where they can. That a total's years, months and days are each the sum of those drawn in its chain, where the proof is about its length. src/testing/docket.tests reads the summaries of random judgments row by row, and it and src/model.tests compare them with the slow model in src/testing/slow_model.tests.
- That e edits the selected count, that its form opens with that count's name, term and part to serve, that the credit's opens with the credit, and the wording of each refusal.
- That the searches through the links finish, and that no key causes a panic. Random keys are tried on screens of many sizes, and test/run.py and test/grouping.py type chains and groups of 300 counts into the built program.
