import icons { Icon }
import site
import widgets/dialog
import widgets/toasts
import widgets/tooltips
import ./views/round_form { RoundForm }
import ./views/rounds_screen { RoundsScreen }

const config = site.Config { base: "./" }

view Page() {
  <div class="shell">
    <header>
      <a class="brand" href="#prep"><Icon name={icons.notebook_pen}/>"Debate Round Diary"</a>
      <div class="row">
        <button class="primary" on.click={round_form.open_new()}>
          <Icon name={icons.plus}/>"Log a round"
        </button>
      </div>
    </header>
    <main class="flow"><RoundsScreen/></main>
    <RoundForm/>
    <dialog.ConfirmDialog/>
    <toasts.ToastList/>
    <tooltips.Tooltips/>
  </div>
}
