# Debate Round Diary

This page is a school debate pair's log of rounds. It finds the arguments that beat you more than the opposition's strength explains, and checks whether your rewritten answers help. It has no server, and keeps the diary in your browser.

## Starting it

It's written in Stet, whose pages are experimental, and has been tried only in Chromium.

    stet run --watch    # serves it at http://127.0.0.1:8080
    stet prove          # proves the claims
    stet test           # runs the tests, and with --scripts the one in test/ (it needs Python)
    stet release        # writes the site to site/dist, to serve from any folder

Press **Explore a sample season** to look around. **Prep** has your short list, rewrites and topics, and **Rounds** is the log. **Arguments** ranks what you've met, and holds your answers. **Ratings** charts yours, lists the opposition's and changes anyone's starting level, and **More** has backups and explains the numbers.

## From rounds to a short list

Each pair has a rating, which starts from the level that you give it. The ratings give your chance of winning each round. Add up your chances in the rounds where you met an argument, and take away your wins. That's how many *wins short* it has left you. Try this in an empty diary:

1. Press **Log a round**. Choose Lost, type "Oak" as the opponent, and choose Novice and a side. Type "Cost" under **Arguments you met**, and save. Do the same for "Elm" and "Ash".
2. Log three more losses, to "Yew", "Fir" and "Bay", who are Elite and ran "Safety".
3. Prep now lists just "Cost", at 2.41 wins short: "You won 0 of 3, where 2.41 were expected." "Safety" beat you as often, but Arguments shows it at −0.34 and calls it a "Hard draw", since you weren't expected to beat those pairs.

## From a rewrite to its verdict

Each version of an answer keeps its own record. To carry on:

4. Open "Cost", and press **Add an answer**. Name it "Pays back", and write what you'll say.
5. Log three losses to new Average pairs, dated yesterday. In each, enter "Cost" and tick "Pays back".
6. Press the answer's **Rewrite** button, and save a new wording, which starts today.
7. Log three wins in the same way, dated today. Prep shows 0–3 before the rewrite and 3–0 after it, and says "Clearly better".

## What's proved and what's only tested

Only what's marked **Proved** is proved, of the files that it names, which are in site/src/rules. The other rules are only tested, and a **Limit** is one that the owner has accepted. A *debate* is a round that was won or lost, so not a bye or a forfeit.

The proofs start at a filled-in form and stop at the figures, so typing, clicking, storage and all that's drawn are only tested. Nor do they show that the code never stops with an error.

### The three rules of SPEC.md

1. **Proved: a round is credited to the version in use that day.** Exactly one version is in use on any day, and its record has just the debates that used the answer on its days. (wording.stet, versions.stet)
2. **Proved: byes and forfeits never affect ratings or records.** Whatever one holds and wherever it is, every rating, chance and record is the same without it, in every topic. Saving one changes no starting level, argument, answer or other round. (season.stet, by_topic.stet, round_draft.stet)
3. **Proved: losing to a stronger opponent never counts more heavily.** Of any two losses in a season, the one to the pair that was rated higher going into the round costs no more. (season.stet, elo.stet)

### Ratings and the short list

- **Proved:** Each debate is rated once: by day, then by stage, then as first logged. Both pairs go into it with the rating that their last debate left them, or else their starting level's, and it moves them by Elo's rule. (season.stet, ratings.stet)
- **Proved:** An argument's record is the total of just the debates that it was met in, which it lists in order. Each counts in full, since the page can't know which argument lost it. The ranking has every argument once, costliest first. You've met each one on the short list at least three times, and won less than expected against it. (ranking.stet)
- A chance follows Elo's curve from your *average* rating for the season, since your rating on the day could break the third rule. So past chances shift as you log more.
- Figures are kept to a millionth and rounded only to be shown, so they may not add up exactly.
- The short list has up to three arguments that are shown as at least 0.50 wins short and aren't set aside. The next step goes by the shown figure too.
- An argument that has beaten you more often than not, but isn't shown as half a win short, is a "Hard draw" if your unrounded average chance was under 45%, and otherwise "About as expected".
- **Limit:** Marking a pair stronger raises your average, and so can raise an argument's total. That happens if it's met in nearly every round of a long season: after 100 straight losses to it, changing the first pair from Strong to Elite takes it from 13.06 to 13.12. If it's met in two rounds in five of a lopsided season, about one such change in 3,000 adds a hundredth or two. If you've also beaten the pair, it can go from 0.41 to 0.56, and so onto the short list. That one level more doesn't usually raise it is tested only for pairs that you've met once, in random seasons where it comes up in two rounds in five.

### Logging rounds

- **Proved:** Saving a round saves what the form holds, with just the answers that were ticked or typed under its arguments. A bye has no opponent. Other rounds and known arguments and answers don't change, and nor does any starting level but the opponent's. It's refused, with nothing changed, only if it's incomplete, dated in the future or overtaken by another tab. (round_draft.stet, met.stet)
- **Proved:** Saving an edit unchanged leaves every rating and record as it was. The exception is an older diary's damaged round, which names an answer without its argument, and loses the answer. It's only tested that the page makes no such round. (proofs/unchanged_edit.stet)
- After you log a past round, the next form that day starts on its date.
- Each line that you type or paste, unless it's blank, is one argument, whatever its punctuation. Enter, saving or a press elsewhere ends the name, and that press still does its own job.
- Typing searches the known arguments, which you pick by a click, or by the arrows and Enter. Enter alone keeps what you typed.
- Click an entered name to correct it. An answer that was typed under it goes with it, unless the new name is already in the round. Ticked answers stay with their own argument, so respell a known one with **Rename or merge**.

### Rewrites

- **Proved:** A rewrite takes just the rounds from its first day on. The day that's offered is the earliest, from today, that takes no logged round and follows the last rewrite. You can pick another, and the form's count of moved rounds is exact. No other answer changes, and nor does the log. (wording.stet, answer_draft.stet)
- **Proved:** Correcting a version's text moves no round. Correcting its first day moves just the rounds between the old day and the new, to or from the version before. Deleting it gives its rounds to the one before, and every other round keeps its wording. (wording.stet, diary/answers.stet)
- **Proved:** One version is never said to beat another unless it has won a round and the other has lost one. A version's *other rounds* are just the debates on its days that didn't use the answer. (verdict.stet, versions.stet)
- A rewrite is better when it gains a tenth of a win per round against expectation, with three rounds on each side. If that puts a version ahead without a win, or behind without a loss, the draw is too uneven to tell.
- If each version has three other rounds, and those moved the same way against expectation by at least half as much per round, the verdict is "Better, but so were your other rounds", or the same with "Worse". Their wins and losses are shown with it.

### Names

- A typed pair, argument or answer is a known one if it differs only in capitals, in a run of any spaces for one space, or in curly apostrophes and quotation marks. It takes the known one's spacing and marks. Other punctuation counts, so "wont" isn't "won't". A name that only a forfeit has is known too. Topics and tournaments ignore only capitals.
- **Proved:** No form makes a new look-alike of a pair, an argument or an answer. Which characters look alike is only tested. (diary/typed_names.stet, and the drafts)
- An older diary or backup keeps its look-alikes until you merge them. **Proved:** looking a name up gives the one that it's typed just like, capitals aside. It's only tested that the forms use that one, and that a name typed like neither means the one that was added or debated first. Whatever you're renaming is left out of that choice, so it can be respelled.

### Renaming and merging

Choose **Rename or merge** on an argument's screen, or on Ratings for a pair. Taking another's name merges the two, and the form warns that this can't be undone.

- **Proved:** A merged argument has each debate in which either was met, once, and the answers of both, with each version and its debates. Ratings, chances and other arguments' debates don't change. An answer that comes across under a name that's taken, or that looks like one, gets a name of its own, and the rest keep theirs. (diary/arguments.stet, proofs/argument_merge.stet)
- That name ends in " (2)", or the next number that no answer to either has. Two answers that an older merge left with one name stay so until you rename one.
- **Proved:** Renaming or merging a pair keeps every round, and gives the new name to just the entries that had either name, in every topic, forfeits included. The old name's level is forgotten, and no other level, argument, answer or topic changes. A renamed pair keeps its level. A merged one gets that of the name that was debated first, whatever forfeits came earlier. (diary/pairs.stet)
- **Proved:** A plain rename changes no rating, chance or record, though the pairs' own rows on Ratings are only tested. The form warns exactly when saving would merge, and the pair gets the level in that warning. It refuses only a blank name or a pair that it finds is overtaken by another tab, and then nothing changes. (proofs/pair_rename.stet, opponent_draft.stet)
- A pair takes the capitals that you type, so changing them is a rename too. A new round against its old name is a first meeting, and offers Average. Editing a round to a new or forgotten name offers the round's present level.

### Topics

Add, rename, re-date and delete topics under **Manage topics**, on Prep. A topic has a name of any length and a first day, past or future.

- **Proved:** Every day, and so every debate, is in just one topic: the one that began most recently, or else "Earlier". That's offered just when it includes a round or today, and every round's topic is offered. (periods.stet)
- **Proved:** The form saves a topic unless its name or first day is missing or taken, it's named "Earlier" or "Whole season", or another tab has changed it. Adding, changing or deleting one changes nothing else in the diary. (topics.stet, topic_draft.stet, diary/topics.stet)
- **Proved:** With a topic chosen, an argument or a version has just those of its debates and other rounds that fall in the topic, with the whole season's ratings and chances. An argument's records in all the topics add up to the season's. (season.stet, by_topic.stet)
- **Proved:** A topic's *last rewrite* is the last that starts in it, after its first day, and its *last version* is the one in use as it ends. A version that's in use on any of its days is never called "Not in use". (wording.stet)
- Once there's a topic, Prep, Rounds, Arguments and an argument's screen share one choice: a topic, or "Whole season". Their headings and **Copy list** name it. Until you choose, it's today's topic, even as the days pass. Each tab keeps its choice through a reload, and returns to today's if that topic goes, or a sample, restored or erased diary is opened.
- Prep shows only the answers that have a last rewrite, and compares that. The next step goes by the last version. An argument's screen shows every version, and one that wasn't in use says so, in place of a record and verdict. One that was already in use when the topic began gets no "Better" or "Worse", so choose "Whole season" to compare it.
- Arguments, answers and setting aside are shared by all topics, and Arguments folds away those that weren't met in the chosen one. An argument's screen always gives its record in each topic that it was met in.
- Forms, merges, deletions, backups and the counts in their warnings go by the whole diary. Deleting a topic asks first, and gives its days to the one before.
- The round's form shows the topic of its date, and suggests that topic's arguments first. Saving outside the chosen topic says where the round went.

### Backups

A diary is one season. To start another, download a backup and erase it.

- **Proved:** Erase and Restore replace the diary, or erase an unreadable one, only after a yes. (site/src/app.stet)
- **Proved:** Restore takes a readable backup unless it has two arguments of one name (capitals aside), a topic that the form would refuse, or too large an id. A round that names an answer gets that answer's argument too, and the rest is as in the file. Nothing new will get an id that's already named. (restoring.stet, diary/mending.stet)
- Restore says why it refuses, and an id is too large over 2^62. A diary that's made through the page always restores, and one that's already saved opens as it is. Older diaries and backups open with no topics.
- A saved diary or a backup is checked as it's read, and can't be read if it repeats an id or has versions out of order. The page says so of a saved diary, and offers its exact text for download, in place of an empty backup. Each such text stays under **More** until **Erase everything**.
- **Limit:** Copies of the page on one site share one diary in a browser, even from different folders, so erasing or restoring in one does the same to the others.

### Two tabs, and Undo

These are only tested. In particular, no proof shows that a form still means the argument or answer that you chose once its diary is replaced.

- A form saves nothing, says why and keeps its text once another tab has restored or erased its diary. The answers that it offers to tick are then the new diary's.
- A form also refuses if another tab has overtaken it: changed its round, answer or topic, merged or deleted its argument, or renamed, merged or removed its pair. A round's form refuses if one of its arguments has been renamed, merged or deleted, and says what to do.
- A deletion that's waiting for your yes is called off if another tab restores or erases the diary. So is an argument's, answer's or version's if another tab changes an argument or an answer, and a topic's if it changes a topic.
- **Limit:** A yes to "Erase" or "Replace" still goes through after another tab's restore.
- Undo brings back a deleted round. It's withdrawn, even in the sample, once any tab erases or restores your diary. Merging any two arguments withdraws it in that tab.
- If another tab has merged the round's argument away, the round counts for the merged one only if it names that or used one of its answers, so the page asks you to check it.
- The round comes back with the opponent's name that it was deleted with, and the page asks you to check it if that name has been in a rename or a merge. **Limit:** That warning can miss a rename, such as one that was renamed back, or whose other rounds have since been deleted. The name may also come back as a look-alike of one that you've typed since.

### What's drawn

No message covers an open form's buttons. Messages move beside the form, or in a narrow window to its title bar, with the newest on top. The log's buttons stay in view however long a word is. test/high_contrast.py checks that choices, bars and dots show in a contrast theme. Touch and contrast themes are emulated, and haven't been tried on real devices.

## The code

- **site/src/rules** has the rules, as plain functions. diary.stet is the saved type, and its parts in diary/ change it. Each form has a draft there, such as round_draft.stet. The files in proofs/ are only proofs, which the page doesn't import.
- **site/src** has the state. store.stet holds the open diary, topic_choice.stet holds the tab's choice of topic, and unreadable.stet rescues what can't be read.
- **site/src/views** has the screens and forms, and form_sheet.stet has what the forms share. Page tests take their diaries from diaries.tests, and their steps from steps.tests.

The page uses Stet's look, data tables, diff view, file button, icons, dialogs, toasts, menus, tooltips and comboboxes. It leaves out MultiSelect, which ends a name at a comma or a semicolon (phrases_field.stet stands in for it); tabs, since Back should work between screens; extra/undo, which would erase another tab's work; and shortcuts, since there's only one frequent command. A pair's new name has no combobox, whose list would cover the warning of a merge. Stet has no part for charts, so those are drawn here.
