# Notes

## Rules that must always hold
1. No count runs consecutive to itself, directly or through other counts, concurrent ones included.
2. No link touches a count that has no imposed sentence. Removing a count removes every link that touches it, and no other.
3. A link that can stand is never refused at c or s. One that can't is flagged while the clerk picks it and refused at Enter, or named as left out by g. A refusal changes nothing.
4. The controlling term is the longest chain of consecutive terms, by time to serve, where a group of concurrent counts contributes its longest. Counts that no link joins run at the same time, each as a chain of its own.
5. Terms are added and compared exactly, parts of a day included, and never overflow. A year is 365 days and a month is exactly one twelfth of a year, so twelve months are a year however they're spread over a chain.
6. Life is longer than any number of years. Chains are compared by how many life terms they count, and then by the rest. Concurrent life terms count as one.
7. A part to serve is less than its count's term, and is never life. So the controlling term is never longer than the term with nothing suspended.
8. Credit comes off once, however many counts and chains there are, and never leaves less than 0 days. It changes no chain and no other total.
9. g never lengthens the controlling term, or the term with nothing suspended.
10. The summary's headline is the controlling term, in words that come to exactly its length, and the chain that's marked as controlling is a real chain of that length. Each count is drawn once, and each link is listed once.
11. No two counts have the same name, ignoring case, invisible characters and how the words are spaced.
12. Typing a count's whole name always offers that count first. Apart from that, typing a count's own number, alone or followed by words of its name, offers it ahead of every count with another number or none. Of the counts that share the number, those whose names go on from it just as the search does come first.
13. An action changes only the count, link or credit that the clerk typed, searched for or selected, and the links that go with a removed count. The one exception is g, which changes nothing until y, and then only adds links from other counts to the selected one, just as many as its question said.
14. Once a stray character has been typed at a question, no y answers it. A y that comes straight after the asking letter does answer, since r and y are the very keys that remove a count.
15. What's typed in a form goes into the field that the clerk last moved to. Typing or deleting never moves the cursor to another field.
16. Once there's a count, no single key on the main screen or in the dialogs for counts, links and credit ends the program.
17. After printing is confirmed, the whole summary is written to standard output, or else it goes to standard error and the exit code is 1.

## Other rules

### Counts and credit
- A name can't be blank, be made only of invisible characters, or hold a control character. It's kept as it was typed, apart from spaces at either end.
- A part of a term that's left blank is 0, but a term that's all blank is refused. A term of 0 days can be typed, and counts as imposed.
- Each of the years, months and days of a term or a part to serve is a whole number up to 4,294,967,295, and so is the credit. A larger one is refused.
- With "life" in Years, even a 0 in Months or Days is refused.
- The part to serve is dimmed, and can't be typed in, while both it and the term are blank and the cursor is outside it. Otherwise Tab and Shift-Tab pass through it when they go round the end of the form.
- A linked count can't be changed to not imposed until its links are removed.
- The credit can be entered before any count, and stays when counts are removed. With no counts, q and Ctrl-C don't ask before it's lost.

### Links
- A concurrent link holds both ways. A count can't be concurrent with itself, and the same link can't be made twice.
- Two counts in one concurrent group can't also be consecutive. To change a link's kind, remove it first.
- The reason for refusing a cycle names each count in it. One that's too long for the screen scrolls with the mouse wheel.
- Removing a count from the middle of a chain doesn't join up its neighbors.
- g judges each count by the links that have been made before its turn. A count that's left out has the reason that held then, and a cycle is named ahead of added time.
- g gives a link of its own to a count that's only concurrent with the selected one through others. If the selected count isn't imposed, g has no link to make, and says why.
- A link of g's may lengthen a chain that doesn't control, as far as the controlling term. It may also change which of two equal totals gives the words, such as 1 year or 365 days.

### The picker
- The picker shows a count's whole term, whatever part of it is served.
- A long name wraps. The picker has eight rows, so it shows about the first 400 characters of one.
- While no count is selected, the picker says "Type part of a name, or press Down." Up does nothing then, and Page Up, Page Down and the wheel only scroll. A search that finds nothing says "No count matches." instead.
- A search of only spaces or invisible characters is no search. Any change to the search drops a row that was selected with the arrows or the mouse.
- A name matches a search whatever its case, accents, invisible characters and kinds of space. A ligature such as "ﬁ" is its letters, and "ß" is "ss".
- Where README.md leaves the order to a best guess, names that have a typed number anywhere, as a whole number, come ahead of the other matches. Anything but a digit ends such a number, so "§211(a)" has 211.
- Words are "in a row" if only spaces and punctuation come between them, so "possession schedule" is in "Possession, Schedule II".
- Spaces in a label can be left out beside a full stop or "#", as in "Ct.No.2" and "Count#2". A search can also leave out the one after "count", as in "count2".
- After a typed number, every word has to match the count's name, but the punctuation before the first needn't. So "2: rob" finds "Count 2 Robbery". Where README.md leaves the order of the counts that share the number to the best match, those that have the punctuation too come first.

### The summary
- With no imposed sentence there's no controlling term, which isn't the same as one of 0 days.
- A group that follows several others is drawn after the one that ends last. If chains tie for longest, only one is marked as controlling, and the controlling term has its words.
- Of equal terms in a group, such as 1 year and 365 days, the one entered first is counted, so its words go into the total.
- The rows for counts are padded to 72 columns at most, so that their terms line up. A row that needs more stays whole on one line, with two spaces before its term.
- The closing words say that chains run at the same time. They then explain suspended time, life and credit, in that order, each only if the judgment has it. A life term counts even if only a part of it is served.

### Keys and exit codes
- At 24 rows and 80 columns the main screen offers every key, on two lines if need be, and no key is parted from its word.
- At a question, a space, a capital Y, a paste and any character with Alt, even y or Ctrl-C, are stray characters too. Tab, Enter, Backspace, clicks and a letter with only Ctrl aren't.
- Quitting with q, or with y at its question, exits with 0. Where Ctrl-C quits at once it exits with 130, and it does so even while the first count is being typed. A signal doesn't ask. Ctrl-Z only suspends the program.
