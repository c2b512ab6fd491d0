# Reviews

These describe the page as it was. Since then, the first review's bug 1 has been fixed, and so have the second's three bugs and its names that look the same. The owner has let the rest stand.

## 2027-01-08, after "Rename or merge" for pairs

I drove the built page in Chromium, at desktop and phone widths. "The base diary" is TICKET.md's.

Nothing was wrong with these:

- 60 renames and merges in drawn diaries, with ties of day and stage, forfeits and mixed capitals. After each, Ratings and Arguments matched a separate model of Elo's system.
- Odd names (`__proto__`, markup, "Straße" and "STRASSE", composed accents, emoji), far-off dates, double clicks on Delete and Save, full storage, and a rename while the other tab was frozen.
- 3,000 rounds with 100 arguments and a 3,000-word answer. Each screen took a second or less.

### Bugs, worst first

**1. A form that's open while another tab restores a backup saves to a different argument or answer.**

- Input: in one browser, add the arguments "Safety", "Cost" and "Price", log a loss that met "Safety", and keep that diary as a backup. In a new diary, add "Cost" and "Price". Open "Cost", choose Rename or merge, and type "Price". In a second tab, restore the backup. Back in the first, press Merge.
- Right answer: the form refuses, or else merges "Cost". Nobody chose "Safety", and a merge can't be undone. The page invites partners to pass backups to each other, so two diaries like these are ordinary.
- What it did: it merged **"Safety"** into "Price", with no message. "Safety" is gone, "Price" has its loss, and "Cost" is still there. The form never names the argument, and on a phone it covers the screen that does.
- After such a restore, a plain rename of "Cost" also renamed "Safety", and an answer that was begun for "Cost" was added to "Safety".
- A new round's form does it too. Its diary had just the answer "Pays back", which was ticked, and the backup had "Levy" and then "Pays back". The round was saved as "Cost → **Levy** (v1)".

**2. Undo can bring a round back against an Elite pair as Average, without the warning.** This is minor, since Undo is only on offer for 10 seconds, or while the pointer rests on it.

- Input: in the base diary, delete October 3 ("Oak AB", Elite). Rename "Oak A/B" to "Oak AB", and then back to "Oak A/B". Press Undo.
- Right answer: the page asks you to check the opponent. README.md says that it does "if that name has been in a rename or a merge meanwhile".
- What it did: it said nothing. "Oak AB" came back as Average, we went from 1480 to 1470, and "Cost" from −0.63 to −0.93.
- It's silent here too: make "Oak A/B" Elite, delete October 17, rename the pair "Oakwood", delete October 24, and undo the first deletion. "Oak A/B" comes back as Average.

### For the owner to decide

1. **Marking a pair stronger can put an argument on the short list.** On October 1 to 4 we lose, win, lose and win against "Oak", and meet "Cost" only on the first day. On October 5 to 16 we meet "Cost" against twelve new Average pairs, and lose and win by turns. Changing "Oak" from Average to Elite takes "Cost" from −0.41, "About as expected", to −0.56, "Research this". The loss to "Oak" does count less, but our average rises, and so does every other chance. That's more than the limits that README.md called accepted, and the test of them passes over any pair that's met twice. (Its 13.06 to 13.12 is as it says.)
2. **Editing a round to a forgotten name doesn't offer Average,** though the ticket says that using the old name again does. In the base diary, merge "Oak A/B" into "Oak AB", and then edit October 17 back to "Oak A/B". The form offers Elite, the round's present level, and saves that. That is how someone would take a mistaken merge apart.
3. **A forfeit doesn't decide a merged pair's level,** though the ticket says "whichever name comes first in the log". Add a forfeit by "Oak A/B" on October 1 to the base diary, and the merge still says Elite. README.md gives the reason, and it follows SPEC.md.
4. **Merging an argument into one that's set aside takes it off the short list,** and the warning doesn't say so. In the base diary, merging "Cost" into a set-aside "Price" gives "Set aside", at −0.63.
5. **A saved round that names an answer without its argument loses the answer on an unchanged edit,** as README.md's rule 7 says. I could only make such a round by editing the browser's storage.
6. **The browser's Back button closes a pair's or a topic's form without asking,** and what was typed is lost. An answer's form stays open.

## 2027-01-08, a second look, away from renaming

The code is as it was for the review above, so its two bugs are still open. I drove the built page in Chromium, by mouse, keyboard and emulated touch, from 320 to 1,280 pixels wide. I found no wrong figure and no lost diary. "The base diary" is TICKET.md's, here with an answer "Pays back" to "Cost".

Nothing was wrong with these:

- About 120 random changes, made through the forms in four 70-round diaries with topics. They added, edited, deleted and brought back rounds, rewrote, re-dated and deleted versions, and merged arguments. After each, the short list, each argument's and version's record, the verdicts and the count of moved rounds matched a separate model.
- Killing the browser 0.3 seconds after a save or an erase, blocked storage, a saved diary that's cut short, and going Back to the page after another tab had saved.
- Downloading, erasing and restoring. Backups that were empty, cut short, doubled, nested, older, or had a byte order mark.
- Six time zones from UTC−11 to UTC+14, midnight with a form open, a leap day, and years of two or five digits.
- Pasting into the middle of accents and emoji, Japanese input, half an emoji, correcting an argument's name and backing out, sorting the tables, and comparing two 20,000-word versions.

### Bugs, worst first

All three are in the controls or the layout, and none harms what's already saved.

**1. A tap on an answer is dropped if an argument's name is still being typed, and takes the field onto a new line.**

- Input: in the base diary, on a phone 390 pixels wide, log a loss to "Elm" and enter "Cost". Type "Fares punish the poor most" as a second argument, without Enter. Tap "Pays back", and then Save round.
- Right answer: the round has "Cost → Pays back (v1)", as it does when the second name is the shorter "Drivers will not switch". README.md lets a name be left in the field.
- What it did: the name was added, the answers moved down 26 pixels, and nothing was ticked. The round was saved without its answer, so it counts among that version's "other rounds". The empty box is the only sign, and a second tap is needed.
- A mouse does it too, at 1,280 pixels, with "Drivers will not switch to the bus even if it is free and runs often". No tap that I tried ticked a different answer.

**2. In high contrast, the round's form doesn't show which result, level or side is chosen.**

- Input: emulate `forced-colors: active`, which is what a Windows contrast theme sets. Press Log a round, choose Lost, type a new opponent, choose Elite and Pro, and move on to Notes.
- Right answer: those three look different from the rest, so that a round can be checked before it's saved.
- What it did: all twelve choices were black on white with the same border, so Won can't be told from Lost. The bars on the short list's cards vanish too, though the caption still explains them.

**3. A link in one round's notes pushes every row's Edit and Delete out of sight on a tablet.** This is minor, since the log can be scrolled sideways to reach them.

- Input: in the base diary, give October 24 a note that's just a link to a shared document, about 85 characters long, with a 44-character id. Open Rounds at 820 or 1,024 pixels wide.
- Right answer: the buttons stay in view, as they do without the note. README.md says that the log fits a tablet.
- What it did: the log became 1,151 pixels wide, in a space of 760 or 964, and no row showed either button.

### For the owner to decide

1. **Two copies of the page on one site share one diary.** README.md says to serve it "from any folder". With copies in two folders, the second showed the first's rounds, and Erase everything in the second emptied the first. That matters if a school gives each pair a folder, and they share a browser.
2. **Names that look the same can be two names.** "Oak AB" typed with two spaces is a new, Average pair, and Ratings then lists "Oak AB" twice, with no difference to see. "Drivers won't switch" with a straight and a curly apostrophe, as a laptop and a phone may type it, is two arguments. Three losses, 1.12 wins short in all, became two rows of "Too few rounds". The form did suggest the known argument, but Enter keeps what's typed.
3. **An answer that's never used keeps Prep from saying that another is failing.** Lose to "Cost" seven times with "Pays back", and have an unused "Levy" too. The next step is "Give the latest “Levy” a few rounds", and nothing on Prep says that "Pays back" is 0–7.
4. **Deleting an answer makes its rounds count as unprepared.** Lose to "Cost" four times with "Pays back" and three times with "Levy", and delete "Pays back". Prep says "Most of those losses came without a prepared answer. Use one", though all seven had one.
5. **Merging two arguments withdraws Undo for a deleted round,** even one that met neither. README.md gives only erasing and restoring as withdrawing it.
