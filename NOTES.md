# Notes

## Open questions
- Should a y that comes straight after the asking letter still answer? By the rule it does, since r, y is how a count is removed. So "Injury" or "Jury tampering", typed without the a, still removes the selected count, with no undo. README.md warns of it.

## Rules that must always hold
1. No count runs consecutive to itself, directly or through other counts, concurrent ones included.
2. No link touches a count that has no imposed sentence.
3. A link that can stand is never refused at c or s, and a refusal changes nothing.
4. The controlling term is the longest chain of consecutive terms, by time to serve, where a group of concurrent counts contributes its longest. It's never longer than the term with nothing suspended.
5. A year is 365 days, and a month is exactly one twelfth of a year. Twelve months are one year, however they're spread over the counts of a chain.
6. Terms are added and compared exactly, parts of a day included. The controlling term's words, at the stated lengths, come to exactly the length of the longest chain, and never overflow.
7. Removing a count removes every link that touches it, and no other.
8. Typing a count's own number never offers another count ahead of it because of a number elsewhere in that one's name.
9. Counts that no link joins run at the same time. Each is a chain of its own, and the summary says that chains run together.
10. A link that can't stand is flagged while the clerk picks it and refused at Enter, or named as left out by g. It's never kept.
11. Typing a count's whole name always offers that count first.
12. Typing a count's own number, alone or followed by words of its name, offers no count with another number ahead of it, unless that one's whole name was typed.
13. No two counts have the same name, ignoring case, invisible characters and how the words are spaced.
14. The summary's headline is the controlling term, and the chain that's marked as controlling is a real chain of that length. Each count is drawn once, and each link is listed once.
15. An action changes only the count, link or credit that the clerk typed, picked or selected, apart from the links that go with a removed count, and those that g makes to the selected one.
16. A link is made only between two counts that the clerk searched for or selected, or by g, from another count to the selected one.
17. Once there's a count, no single key on the main screen or in the dialogs for counts, links and credit ends the program.
18. After printing is confirmed, the whole summary is written to standard output, or else it goes to standard error and the exit code is 1.
19. A part to serve is less than its count's term, compared exactly, and is never life.
20. Life is longer than any number of years. Chains are compared by how many life terms they count, and then by the rest. Concurrent life terms count as one.
21. Credit comes off once, however many counts and chains there are, and never leaves less than 0 days. It changes no chain and no other total.
22. A judgment with no part to serve, life term or credit has nothing about them in its summary, and needs no key for them.
23. After g, nothing changes until y is pressed, and then just as many links are made as the question said.
24. g removes no link, turns none round, and changes no count and no credit.
25. g never lengthens the controlling term, or the term with nothing suspended.
26. Of the counts that share a typed number, those whose names go on from it just as the search does come first, unless another's whole name was typed.
27. Once another character has been typed at a question, no y answers it.
28. What's typed in a form goes into the field that the clerk last moved to. Typing or deleting never moves the cursor to another field.

## Other rules
- A name can't be blank, be made only of invisible characters, or hold a control character. It's kept as it was typed, apart from spaces at either end.
- A part of a term that's left blank is 0, but a term that's all blank is refused. A term of 0 days can be typed, and counts as imposed.
- Each of the years, months and days of a term or a part to serve is a whole number up to 4,294,967,295, and so is the credit. A larger one is refused.
- The part to serve is dimmed, and can't be typed in, while both it and the term are blank and the cursor is outside it. Otherwise Tab and Shift-Tab pass through it when they go round the end of the form.
- With "life" in Years, even a 0 in Months or Days is refused.
- The picker shows a count's whole term, whatever part of it is served.
- The summary explains life terms if any count has one, even if only a part of it is served.
- The credit can be entered before any count, and stays when counts are removed. With no counts, q and Ctrl-C don't ask before it's lost.
- A concurrent link holds both ways. A count can't be concurrent with itself, and the same link can't be made twice.
- Two counts in one concurrent group can't also be consecutive. To change a link's kind, remove it first.
- The reason for refusing a cycle names each count in it. One that's too long for the screen scrolls with the mouse wheel.
- g tries the other counts in the order they were entered, and links each just if c could by then and the link adds no time. So a count that's only concurrent with the selected one through others gets a link of its own. A count that's left out has the reason that held at its turn, and a cycle is named ahead of added time.
- A link of g's may lengthen a chain that doesn't control, as far as the controlling term. It may also change which of two equal totals gives the words, such as 1 year or 365 days.
- If the selected count isn't imposed, g has no link to make, and says why.
- At 24 rows and 80 columns the main screen offers every key, on two lines if need be, and no key is parted from its word.
- A linked count can't be changed to not imposed until its links are removed.
- Removing a count from the middle of a chain doesn't join up its neighbors.
- A name matches a search whatever its case, accents, invisible characters and kinds of space. A ligature such as "ﬁ" is its letters, and "ß" is "ss". Where README.md leaves the order to a best guess, names that have a typed number anywhere, as a whole number, come ahead of the other matches. Anything but a digit ends such a number, so "§211(a)" has 211.
- A search of only spaces or invisible characters is no search. Any change to the search drops a row that was selected with the arrows or the mouse.
- While no count is selected, the picker says "Type part of a name, or press Down." Up does nothing then, and Page Up, Page Down and the wheel only scroll. A search that finds nothing says "No count matches." instead.
- A long name wraps. The picker has eight rows, so it shows about the first 400 characters of one.
- Words are "in a row" if only spaces and punctuation come between them, so "possession schedule" is in "Possession, Schedule II".
- Spaces in a label can be left out beside a full stop or "#", as in "Ct.No.2" and "Count#2". A search can also leave out the one after "count", as in "count2".
- After a typed number, every word has to match the count's name, but the punctuation before the first needn't. So "2: rob" finds "Count 2 Robbery". Where README.md leaves the order of the counts that share the number to the best match, those that have the punctuation too come first.
- The summary's rows for counts are padded to 72 columns at most, so that their terms line up. A row that needs more stays whole on one line, with two spaces before its term.
- A group that follows several others is drawn after the one that ends last. If chains tie for longest, only one is marked as controlling, and the controlling term has its words.
- Of equal terms in a group, such as 1 year and 365 days, the one entered first is counted, so its words go into the total.
- With no imposed sentence there's no controlling term, which isn't the same as one of 0 days.
- At a question, a space, a capital Y, a paste and any character with Alt, even y or Ctrl-C, each count as another character. Tab, Enter, Backspace, clicks and a letter with only Ctrl don't.
- Printing the summary ends the program. Quitting with q asks first if there are counts, and exits with 0. Ctrl-C exits with 130 at that question, or if there are no counts, even while the first is being typed. A signal doesn't ask. Ctrl-Z only suspends the program.
