import icons { Icon }
import locale
import widgets/toasts
import ../rules/round { Round }
import ../store
import ./controls { IconButton }
import ./round_form

pub action delete(round: Round) {
  overlap if running

  store.change(diary => diary.remove_round(round.id))
  if await toasts.show_with_button("Deleted {describe(round)}.", "Undo") {
    store.change(diary => diary.restore_round(round))
  }
}

fn describe(round: Round) -> Text { "{round.stage.label} of {locale.date(round.day)}" }

pub view RoundButtons(id: Int) {
  round = store.diary.round(id) else return

  <span class="row-buttons">
    <IconButton verb="Edit" subject={describe(round)} on.click={round_form.open(round)}>
      <Icon name={icons.pencil}/>
    </IconButton>
    <IconButton verb="Delete" subject={describe(round)} on.click={delete(round)}>
      <Icon name={icons.trash_2}/>
    </IconButton>
  </span>
}
