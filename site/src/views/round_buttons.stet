import icons { Icon }
import ../store
import ./controls { IconButton }
import ./round_form
import ./undo { describe }

pub view RoundButtons(id: Int) {
  round = store.diary.round(id) else return

  <span class="row-buttons">
    <IconButton verb="Edit" subject={describe(round)} on.click={round_form.open(round)}>
      <Icon name={icons.pencil}/>
    </IconButton>
    <IconButton verb="Delete" subject={describe(round)} on.click={undo.delete_round(round)}>
      <Icon name={icons.trash_2}/>
    </IconButton>
  </span>
}
