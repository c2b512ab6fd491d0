# Debate Round Diary

A school debate pair's log of rounds. It finds the arguments that beat you more than the opposition's strength explains, and checks whether your rewritten answers help. It has no server, and keeps the diary in your browser.

It's written in Stet. Stet's pages are experimental, and this one has been tried only in Chromium.

    stet run --watch    # serves it at http://127.0.0.1:8080
    stet prove          # proves the claims
    stet test           # runs the tests
    stet release        # writes the site to site/dist, to serve from any folder

## Using it

Press **Log a round** after each round, or **Explore a sample season** to look around first.

- **Prep** has the short list to research, and each answer's latest rewrite beside what came before.
- **Rounds** is the log, with each result beside your chance of winning.
- **Arguments** ranks everything that you've met. Open one to write and rewrite its answers, merge it with a duplicate, or set it aside when the topic changes.
- **Ratings** charts yours, lists the opposition's, and lets you change anyone's starting level.
- **More** has backups, and explains the numbers.

Under **Arguments you met**, a line that's typed or pasted is one argument, whatever punctuation it has. Pasted text of several lines is one argument for each line that isn't blank. Enter ends a name, and a name that's left in the field is kept on saving. Typing also searches the known arguments: click one, or move to it with the arrows and press Enter. Enter alone keeps what you typed, so "Jobs" is never taken for "Jobs, not handouts". Click a name to correct it.

No message covers the buttons of an open form. Messages move beside the form, or in a narrow window to its title bar, with the newest on top.

## Where the brief was open

- **What is a "stronger" opponent?** One with a higher rating going into the round, which the log shows.
- **What was "expected"?** Ratings run from round to round by Elo's system. But a round's chance is measured from your *average* rating for the season. Measured from your rating on the day, a loss to a strong pair at your peak could outweigh a loss to a weak pair in a slump, which the brief forbids. The price is that past chances shift as you log more, and that getting better in general makes a rewrite look better too.
- **What if an answer is rewritten on the day of a round?** A day has one version. If today already has a logged round that used the answer, the rewrite starts tomorrow. You can pick another day, and the form says how many rounds that would move.
- **Which argument lost the round?** The page can't know, so a round counts in full for each one met.
- **How often is "often"?** The short list has up to three arguments, each met at least three times and at least half a win below expectation.

A diary is one season: to start another, download a backup and erase it. Names that differ only in capitals are the same name. A round can't be dated in the future.

## The rules, and what's proved

These are proved of the code in site/src/rules, for every call that returns. It isn't proved that nothing panics.

1. **A round is credited to the version in use that day.** Exactly one version is in use on any day, and a version's record has just the debates that used the answer on its days. A rewrite never takes a round from before its first day. (wording.stet, versions.stet)
2. **Byes and forfeits never affect ratings or records.** Put one anywhere in the log, holding anything, and the season that ratings and records are read from is identical. Each debated round is in that season exactly once. (season.stet)
3. **Losing to a stronger opponent never counts more heavily.** Of any two losses in a season, the one to the higher-rated opponent costs no more. An argument's cost is the sum over the debates that it was met in. (season.stet, ranking.stet)

It's also proved that the ranking has every argument once, costliest first, and that nothing on the short list was met fewer than three times or has won as much as expected. In app.stet, it's proved that Erase and Restore replace the diary only after a yes.

These are only tested:

- The ratings and chances themselves, and the order that rounds are rated in, against Elo's formula and a plain model.
- The verdict on a rewrite, an argument's status, and the suggested next step.
- What the forms put in the diary, merging, deleting, saving, backups, and two tabs at once.
- That a round is charged to just the arguments that were entered, each under its whole name.
- Everything that's drawn. Page tests read back the figures, lists, bars and chart. They also measure that nothing covers a form's buttons, and that the log fits a tablet.

## The code

site/src/rules has the rules, as plain functions. site/src/store.stet holds the open diary, and site/src/views has the screens and forms.

The page uses Stet's look, data tables, diff view, file button, icons, dialogs, toasts, menus, tooltips and comboboxes. It leaves out MultiSelect, since that always ends a new name at a comma or a semicolon (phrases_field.stet puts the combobox's list under a field of its own); tabs, since the screens are links that Back should work on; extra/undo, since going back to a whole earlier diary would erase another tab's work; and shortcuts, since it has only one frequent command. Stet has no part for charts, so those are drawn here.
