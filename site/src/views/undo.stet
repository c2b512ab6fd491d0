// A round is deleted without asking, and Undo is on offer for a while.
import locale
import widgets/toasts
import ../rules/round { Round }
import ../store

pub action delete_round(round: Round) {
  overlap if running

  met = store.diary.arguments.filter(argument => round.argument_ids.has(argument.id))
  store.change(diary => diary.remove_round(round.id))
  others = copy store.diary.rounds
  if not await toasts.show_with_button("Deleted {describe(round)}.", "Undo") { return }

  store.change(diary => diary.undo_removal(round))
  if met.first_where(argument => store.diary.argument(argument.id) is none) is some(gone) {
    toasts.show(
      "The round is back, but “{gone.title}” has been merged or deleted. Check its arguments.",
      kind: :warning,
      duration: 0s,
    )
  }

  if not round.opponent.is_empty() and store.diary.has_renamed(round.opponent, others) {
    toasts.show(
      "The round is back against “{round.opponent}”, but a rename or a merge has changed who has that name. Check its opponent.",
      kind: :warning,
      duration: 0s,
    )
  }
}

// Takes back every Undo that's on offer in this tab.
pub fn withdraw() { delete_round.stop() }

// An Undo that's still on offer belongs to the diary that has gone. An erase or a restore withdraws
// one in the sample too.
task withdraw_once_replaced {
  restart on store.diary_id, store.times_replaced

  withdraw()
}

pub fn describe(round: Round) -> Text { "{round.stage.label} of {locale.date(round.day)}" }
