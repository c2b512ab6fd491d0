# Reviews

## 2027-01-08, after "Rename or merge" for pairs

I drove the built page in Chromium, at desktop and phone widths. "The base diary" is TICKET.md's.

Nothing was wrong with these:

- 60 renames and merges in drawn diaries, with ties of day and stage, forfeits and mixed capitals. After each, Ratings and Arguments matched a separate model of Elo's system.
- Odd names (`__proto__`, markup, "Straße" and "STRASSE", composed accents, emoji), far-off dates, double clicks on Delete and Save, full storage, and a rename while the other tab was frozen.
- 3,000 rounds with 100 arguments and a 3,000-word answer. Each screen took a second or less.

### Bugs, worst first

**1. A form that's open while another tab restores a backup saves to a different argument or answer.**

- Input: in one browser, add the arguments "Safety", "Cost" and "Price", log a loss that met "Safety", and keep that diary as a backup. In a new diary, add "Cost" and "Price". Open "Cost", choose Rename or merge, and type "Price". In a second tab, restore the backup. Back in the first, press Merge.
- Right answer: the form refuses, or else merges "Cost". Nobody chose "Safety", and a merge can't be undone. The page invites partners to pass backups to each other, so two diaries like these are ordinary.
- What it did: it merged **"Safety"** into "Price", with no message. "Safety" is gone, "Price" has its loss, and "Cost" is still there. The form never names the argument, and on a phone it covers the screen that does.
- After such a restore, a plain rename of "Cost" also renamed "Safety", and an answer that was begun for "Cost" was added to "Safety".
- A new round's form does it too. Its diary had just the answer "Pays back", which was ticked, and the backup had "Levy" and then "Pays back". The round was saved as "Cost → **Levy** (v1)".

**2. Undo can bring a round back against an Elite pair as Average, without the warning.** This is minor, since Undo is only on offer for 10 seconds, or while the pointer rests on it.

- Input: in the base diary, delete October 3 ("Oak AB", Elite). Rename "Oak A/B" to "Oak AB", and then back to "Oak A/B". Press Undo.
- Right answer: the page asks you to check the opponent. README.md says that it does "if that name has been in a rename or a merge meanwhile".
- What it did: it said nothing. "Oak AB" came back as Average, we went from 1480 to 1470, and "Cost" from −0.63 to −0.93.
- It's silent here too: make "Oak A/B" Elite, delete October 17, rename the pair "Oakwood", delete October 24, and undo the first deletion. "Oak A/B" comes back as Average.

### For the owner to decide

1. **Marking a pair stronger can put an argument on the short list.** On October 1 to 4 we lose, win, lose and win against "Oak", and meet "Cost" only on the first day. On October 5 to 16 we meet "Cost" against twelve new Average pairs, and lose and win by turns. Changing "Oak" from Average to Elite takes "Cost" from −0.41, "About as expected", to −0.56, "Research this". The loss to "Oak" does count less, but our average rises, and so does every other chance. That's more than the limits that README.md called accepted, and the test of them passes over any pair that's met twice. (Its 13.06 to 13.12 is as it says.)
2. **Editing a round to a forgotten name doesn't offer Average,** though the ticket says that using the old name again does. In the base diary, merge "Oak A/B" into "Oak AB", and then edit October 17 back to "Oak A/B". The form offers Elite, the round's present level, and saves that. That is how someone would take a mistaken merge apart.
3. **A forfeit doesn't decide a merged pair's level,** though the ticket says "whichever name comes first in the log". Add a forfeit by "Oak A/B" on October 1 to the base diary, and the merge still says Elite. README.md gives the reason, and it follows SPEC.md.
4. **Merging an argument into one that's set aside takes it off the short list,** and the warning doesn't say so. In the base diary, merging "Cost" into a set-aside "Price" gives "Set aside", at −0.63.
5. **A saved round that names an answer without its argument loses the answer on an unchanged edit,** as README.md's rule 7 says. I could only make such a round by editing the browser's storage.
6. **The browser's Back button closes a pair's or a topic's form without asking,** and what was typed is lost. An answer's form stays open.
