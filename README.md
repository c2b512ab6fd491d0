# Debate Round Diary

A school debate pair's log of rounds. It finds the arguments that beat you more than the opposition's strength explains, and checks whether your rewritten answers help. It has no server, and keeps the diary in your browser.

It's written in Stet. Stet's pages are experimental, and this one has been tried only in Chromium.

    stet run --watch    # serves it at http://127.0.0.1:8080
    stet prove          # proves the claims
    stet test           # runs the tests, and with --scripts the one in test/ (it needs Python)
    stet release        # writes the site to site/dist, to serve from any folder

Copies of the page on one site share one diary, even in different folders. So in one browser, erasing or restoring in one copy does the same to the others.

## Using it

Press **Log a round** after each round, or **Explore a sample season** to look around first.

- **Prep** has the short list to research, each answer's latest rewrite beside what came before, and your topics.
- **Rounds** is the log, with each result beside your chance of winning.
- **Arguments** ranks everything that you've met. Open one to write and rewrite its answers, merge it with a duplicate, or set it aside.
- **Ratings** charts yours, lists the opposition's, and lets you change anyone's starting level, or rename or merge a pair.
- **More** has backups, and explains the numbers.

Under **Arguments you met**, a line that's typed or pasted is one argument, whatever punctuation it has. Pasted text of several lines is one argument for each line that isn't blank. Enter ends a name. So does a tap or a click elsewhere, which still does its own job, and a name that's left in the field is kept on saving. Typing also searches the known arguments: click one, or move to it with the arrows and press Enter. Enter alone keeps what you typed, so "Jobs" is never taken for "Jobs, not handouts". Click a name to correct it. An answer that was typed under it goes with it, unless the new name is already in the round. Ticked answers belong to their own argument, so to respell a known one, use **Rename or merge**.

If the saved diary can't be read, the page says so, and offers its text for download, exactly as it is, in place of an empty backup. That text stays on offer under **More** until **Erase everything**, as does any later one.

**Restore** refuses a backup, and says why, if it has two arguments of one name, a topic that the topic's form would refuse, or ids so large that they might run out (over 2^62). A round that names an answer without its argument is restored as having met that argument. A diary that's already saved in the browser opens as it is.

No message covers the buttons of an open form. Messages move beside the form, or in a narrow window to its title bar, with the newest on top.

A form that was open when another tab restored or erased its diary saves nothing. It says so, and keeps its text for you to copy, though the answers that it offers to tick are then the new diary's. A deletion that was waiting for your yes is called off too. But a yes to "Erase" or "Replace" still goes through after another tab's restore.

With two tabs open, a round's form refuses to save if the other tab has changed that round, or has renamed, merged or deleted one of its arguments, and it says what to do. An argument's form refuses if the other tab has merged or deleted it. If you undo a round's deletion after the other tab has merged its argument away, the round counts for the merged argument only if it names that argument or used one of its answers, so the page asks you to check it. Undo is withdrawn once any tab erases or restores the diary. Merging two arguments withdraws it in that tab, even for a round that met neither. Nothing is deleted if another tab changes an argument or an answer while the page is asking you to confirm.

### Names that look alike

A pair, an argument or an answer that you type is a known one if it differs only in capitals, in a run of spaces of any kind for one space, or in a curly apostrophe or quotation mark for a straight one. It takes the known one's spacing and marks. A name that only a forfeit has is known too. Other punctuation counts, so "wont" isn't "won't". None of this applies to topics and tournaments, where only capitals are ignored.

An older diary or backup may have two names that look alike, and keeps both until you merge them. A name that's typed just like one of them, capitals aside, means that one. **If it's typed like neither, it means the older:** the argument or answer that was added first, or the pair that you debated first. Whatever you're renaming is left out of that choice, so a name can be respelled.

### Renaming or merging a pair

**Rename or merge**, on Ratings, gives a new name to every entry in the log that has the old one, in every topic, forfeits included. The pair keeps its starting level, and a change of capitals is a rename too. The old name is forgotten, so a later round against it is a first meeting, and a new round's form offers Average. Editing a round to a name that's new, or forgotten, offers the round's present level.

If the log already has the new name, the two are merged, and all their entries take the name as it's typed, with the log's spacing and quotation marks. The pair starts from the level of whichever name was debated first. The form says which level that is, and warns that a merge can't be undone.

A blank name is refused. So is any name, if another tab has renamed or merged the pair since the form opened, or the log no longer has them. Nothing changes then. A round that comes back with Undo has the name that it was deleted with, so if that name has been in a rename or a merge meanwhile, the page asks you to check it. That warning can miss a rename, such as one that was renamed back, or whose other rounds have since been deleted.

### Topics

Add, rename, re-date and delete topics under **Manage topics**, on Prep. A topic has a name and a first day, past or future, and runs until the next begins. The form asks for a short name, since it goes in headings, but takes one of any length. A round belongs to the topic running on its day, whenever it's logged. The days before the first topic are "Earlier", which is offered only while it includes a round or today. No two topics share a name or a first day, and none is named "Earlier" or "Whole season". Deleting one asks first, gives its days to the one before, and deletes nothing else. If another tab has changed the topic meanwhile, neither an edit nor a deletion goes through. Backups hold the topics, and older diaries and backups open with none.

Once there's a topic, Prep, Rounds, Arguments and an argument's screen share one choice: a topic, or "Whole season". Until you choose, it's today's topic, even if the tab is left open until another begins. Each tab keeps its own choice through a reload, and returns to today's if that topic goes, or another diary is opened: the sample, a restored one or an erased one. With a topic chosen:

- Those screens count only its rounds, and their headings and **Copy list** name it. Ratings and chances still come from the whole season.
- Arguments and answers are shared by all topics, and so is setting aside. Arguments folds away those that weren't met in the topic.
- Prep shows an answer only if a rewrite of it starts within the topic, after its first day, and compares the last such rewrite. The next step goes by the last version in use during the topic.
- An argument's screen shows every version. One that was never in use during the topic says so, in place of a record and verdict.
- Forms, merges, deletions and backups work on the whole diary, as do the counts in their warnings.

Whatever is chosen, an argument's screen gives its record in each topic that it was met in. The round form shows the topic of its date, and suggests the arguments met in that topic first. Saving a round outside the chosen topic says where it went.

## Where the brief was open

- **What is a "stronger" opponent?** One with a higher rating going into the round, which the log shows.
- **What was "expected"?** Ratings run from round to round by Elo's system. But a round's chance is measured from your *average* rating for the season. Measured from your rating on the day, a loss to a strong pair at your peak could outweigh a loss to a weak pair in a slump, which the brief forbids. The price is that past chances shift as you log more.
- **Can losing to a stronger pair raise an argument's total?** Yes, though usually only slightly. Ratings and chances are kept to a millionth and only rounded to be shown, so totals move steadily, and shown figures may not add up exactly. But a loss to a stronger pair lowers your average less, and every chance moves with that average. So an argument that's met in nearly every round of a long season can still rise: after 100 straight losses to it, changing the first pair from Strong to Elite takes it from 13.06 to 13.12 wins short. One that's met in only two rounds in five can rise by a hundredth or two in a lopsided season, where you lose or win about four rounds in five whoever you meet. That's in about one such correction in 3,000: ranking.tests has a 5–55 season that goes from 4.76 to 4.77. It can rise further when you mark a pair stronger whom you've also beaten, since your wins over them then raise your average. In one 16-round season it goes from 0.41 to 0.56, and so onto the short list. All three are accepted limits.
- **What if an answer is rewritten on the day of a round?** A day has one version. If today already has a logged round that used the answer, the rewrite starts tomorrow. You can pick another day, and the form says how many rounds that would move.
- **When is a rewrite better?** When it gains at least a tenth of a win per round against expectation, with three rounds on each side. If that puts a version ahead without a win, or behind without a loss, the draw is too uneven to tell.
- **What if you've simply got better?** A version's *other rounds* are the debates that didn't use the answer, on any day that the version was in use. If a rewrite is better or worse, each version has three other rounds, and those moved the same way by at least half as much per round, it's "Better, but so were your other rounds" or "Worse, but so were your other rounds". Their wins and losses are shown with it. They're measured against expectation too, so a harder draw can make them better with no more wins.
- **What if a version was already in use when the topic began?** Prep leaves it out. On the argument's screen it has its record in the topic, and is still set against the version before, which has no rounds there, so it isn't called better or worse. Choose "Whole season" to compare them.
- **In what order are rounds rated?** By day, then by stage, and then as they were first logged.
- **What if two merged arguments each have an answer of the same name?** Both are kept, with their own records, as are two that look alike. The one from the argument that's merged away gets " (2)", or the next number that no answer to either has. Two that an older merge left with one name stay so until you rename one.
- **What if the first entry of two merged pairs is a forfeit?** It's passed over, and their first debate decides the starting level. Going by the forfeit could start an Elite pair as Average, and the brief says that forfeits never affect ratings. A name that only a forfeit has is still in the log, so taking it is a merge.
- **Which argument lost the round?** The page can't know, so a round counts in full for each one met.
- **How often is "often"?** The short list has up to three arguments, each met at least three times and shown as at least 0.50 wins below expectation. The suggested next step goes by the shown figure too.
- **When is it a "Hard draw"?** When an argument has beaten you more often than not, isn't shown as half a win short, and your average chance against it, unrounded, was under 45%. From 45% up, it's "About as expected".

A diary is one season: to start another, download a backup and erase it. A round can't be dated in the future. After you log a past round, the next form that day starts on that round's date.

## The rules, and what's proved

These rules are proved of the code in site/src/rules. A *debate* is a round that was won or lost, so not a bye or a forfeit. Three gaps apply throughout:

- The proofs start at a filled-in form and stop at the figures. What you type and what's drawn are only tested.
- They don't show that a form still means the argument or answer that you chose, once another tab has restored or erased the diary. That every form then refuses is only tested.
- They don't show that the code never stops with an error.

The rules are:

1. **A round is credited to the version in use that day.** Exactly one version is in use on any day, and a version's record has just the debates that used the answer on its days. Its "other rounds" are just the debates on those days that didn't use the answer. (wording.stet, versions.stet)
2. **Changing an answer moves only the rounds that it should.** (wording.stet, answer_draft.stet, diary.stet)
   - A rewrite takes just the rounds from its first day on. The day that's offered is the earliest, from today, that takes no logged round and follows the last rewrite.
   - Correcting a version's text moves no round. Correcting its first day moves just the rounds between the old day and the new, to or from the version before.
   - Deleting a version gives its rounds to the one before, and every other round keeps its wording.
   - If the form saves, its count of moved rounds is the number of debates that changed version. No other answer changes, and nor does the log.
3. **Byes and forfeits never affect ratings or records.** Wherever one is in the log, and whatever it holds, every rating, chance and record is the same as without it. Saving one changes no starting level, argument, answer or other round, whatever was left in the form. (season.stet, round_draft.stet)
4. **Losing to a stronger opponent never counts more heavily.** Of any two losses in a season, the one to the higher-rated opponent costs no more. That's about single losses: marking a pair stronger can still raise an argument's total (see above). Each debate is rated exactly once: by day, then by stage, then as first logged. Both pairs go into it with the rating that their own last debate left them, or else their starting level's, and it moves them by Elo's rule. (season.stet, ratings.stet, elo.stet)
5. **An argument's record is that of the debates it was met in.** It lists just those, in order, and its wins, losses, expected wins and cost are their totals. (ranking.stet)
6. **Saving a round saves what the form holds.** That's its day, tournament, stage, result, notes and opponent (a bye has none, and a known one keeps its spacing and quotation marks), and for a debate the side, each argument, and just the answers that were ticked or typed under those. The other rounds, and the known arguments and answers, are unchanged. No starting level changes but the opponent's. A form is refused only if it's incomplete, dated in the future or overtaken by another tab, and then nothing changes. (round_draft.stet, met.stet)
7. **Editing a round and saving it unchanged leaves every rating and record as it was.** The exception is a damaged round, which names an answer but not that answer's argument. Saving it drops the answer. An older diary may have such a round, and Restore mends it (rule 9). It's only tested that the page makes no new ones. (unchanged_edit.stet)
8. **Merging two arguments counts each round once.** The argument that's kept has each debate in which either was met, once, and the answers of both. Each answer keeps its versions, and each version its debates. One that comes across under a name that's taken, or that looks like one, gets a name of its own, and the rest keep theirs. Ratings, chances and the other arguments' debates are unchanged. (diary.stet, argument_merge.stet)
9. **Restore takes a readable backup unless it has two arguments of one name (capitals aside), a topic that the form would refuse, or too large an id.** A round that names an answer gets that answer's argument too, and the rest is as in the file. Nothing new will get an id that a round or an answer already names. Which ids are too large is only tested, as is that a diary made through the page always restores. (restoring.stet, diary.stet)
10. **Each debate counts in exactly one topic.** Every day is in just one: the topic that began most recently, or else "Earlier". With a topic chosen, an argument has just those of its debates that fall on the topic's days. Its wins, losses and expected wins in all the topics and "Earlier" add up to the whole season's. "Earlier" is offered just when it includes a round or today, and every round's topic is offered. (periods.stet, by_topic.stet)
11. **Topics change no rating or chance, and move no round to another version.** Adding, changing or deleting one leaves the rounds, levels, arguments, answers and other topics as they were. Choosing one keeps each debate's ratings and chance, and a version has just those of its own debates and other rounds that fall in the topic. A bye or a forfeit changes no topic's debates. (topic_draft.stet, diary.stet, season.stet, by_topic.stet)
12. **A topic's form saves its name and first day,** unless one is missing or taken, the name is "Earlier" or "Whole season", or another tab has changed the topic. Then nothing changes. (topics.stet, topic_draft.stet)
13. **In a topic, an answer's versions go by their days.** The last rewrite is the last that starts in the topic, after the topic's first day. The last version is the one in use as the topic ends. A version that's in use on any of the topic's days is never called "Not in use". (wording.stet)
14. **Renaming a pair without merging changes no rating, chance or record.** Your rating, your average, and each debate's ratings and chance are as they were. So are each argument's debates and record, and each version's debates. The pairs' own rows on Ratings are only tested. (pair_rename.stet)
15. **Merging two pairs keeps every round, once, and changes only its opponent's name.** In a merge or a rename, just the entries that had either name get the new one. The old name's level is forgotten, and no other pair's changes, nor yours. Nor do the arguments, answers and topics. (diary.stet)
    - A renamed pair keeps its level. A merged one gets that of the name that was debated first, whatever byes and forfeits the log has. (diary.stet, pair_rename.stet)
    - The form works out a warning exactly when saving would merge, and the pair gets the level in that warning.
    - The form refuses only a blank name, or a pair that it finds has gone or been renamed, and then nothing changes. Noticing that the pair has gone or been renamed is only tested. (opponent_draft.stet)
16. **Typing a known name with other spacing or quotation marks never makes a second pair, argument or answer.** Two names look alike after a form is saved only if both were there before, in some such spelling. Looking a name up gives the one that it's typed just like, if there is one, and that the forms use that one is only tested. Undo isn't covered: a round comes back in its own spelling, even if you've typed its opponent another way since. Which characters look alike is only tested, as is that a name typed like neither of two means the older. (names.stet, diary.stet, and the three drafts)

It's also proved that the ranking has every argument once, costliest first. You've met each argument on the short list at least three times, and won less than expected against it. One version is never said to beat another unless it has won a round and the other has lost one. In app.stet, it's proved that Erase and Restore replace the diary, or erase an unreadable one, only after a yes.

A saved diary or a backup is checked as it's read, and refused if it repeats an id or has versions out of order.

These are only tested:

- That marking a pair one level stronger doesn't raise the total of an argument that they beat you with. It's tried only for pairs that you've met once, in random seasons where the argument comes up in two rounds in five. It isn't always true (see above).
- That a chance follows Elo's curve, how figures are rounded, and the opposition's present ratings on the Ratings screen.
- Which names count as the same, which number a merged answer gets, whether a round is a first meeting, and which level the round form offers.
- The rest of the verdict on a rewrite, including how it weighs the other rounds. Also the short list's half a win and its leaving out what's set aside, an argument's status, and the suggested next step.
- Which topic a tab has chosen and when that lapses, that each screen goes by the choice, that deleting a topic asks first, and the round form's topic, suggestions and message.
- That what's typed and clicked reaches the form, each argument under its whole name and each press at the first try, and that each button calls the right rule.
- When an answer's form is accepted, deleting an argument or a whole answer, the browser's storage, writing and reading a backup's file, rescuing an unreadable diary, Undo's warnings, and two tabs at once.
- Everything that's drawn. Page tests read back the figures, lists, bars and chart. They also measure that nothing covers a form's buttons, that the newest message is on top, and that the log's buttons stay in view however long a word is. test/high_contrast.py checks that choices, bars and dots show in a contrast theme. Touch and contrast themes are emulated, and haven't been tried on real devices.

## The code

site/src/rules has the rules, as plain functions. The four files in its folder proofs are only proofs, which the page doesn't import: unchanged_edit.stet, argument_merge.stet, pair_rename.stet, and the lemmas that they share in lemmas.stet. site/src/store.stet holds the open diary and the tab's choice of topic, and site/src/views has the screens and forms.

The page uses Stet's look, data tables, diff view, file button, icons, dialogs, toasts, menus, tooltips and comboboxes. It leaves out MultiSelect, since that always ends a new name at a comma or a semicolon (phrases_field.stet puts the combobox's list under a field of its own); tabs, since the screens are links that Back should work on; extra/undo, since going back to a whole earlier diary would erase another tab's work; and shortcuts, since it has only one frequent command. A pair's new name has a plain field and no combobox, whose list would cover the warning of a merge. Stet has no part for charts, so those are drawn here.
