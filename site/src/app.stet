import icons { Icon }
import router
import site
import widgets/dialog
import widgets/toasts
import widgets/tooltips
import ./store
import ./unreadable
import ./views/answer_form { AnswerForm }
import ./views/argument_screen { ArgumentScreen }
import ./views/arguments_screen { ArgumentsScreen }
import ./views/backup { UnreadableNotice }
import ./views/more_screen { MoreScreen }
import ./views/navigation { Navigation }
import ./views/welcome { SampleNotice, Welcome }
import ./views/prep_screen { PrepScreen }
import ./views/ratings_screen { RatingsScreen }
import ./views/round_form { RoundForm }
import ./views/rounds_screen { RoundsScreen }
import ./views/topic_bar { TopicBar }

const config = site.Config { base: "./" }

// The diary is never erased or replaced until someone has said yes.
claim before store.replace_diary(_) { dialog.confirm returned true }
claim before store.erase_everything() { dialog.confirm returned true }
claim before unreadable.erase_texts() { dialog.confirm returned true }

view Page() {
  task start_screen_at_top {
    restart on router.fragment(), store.is_sample

    Window.focus("screen")
    Window.scroll_to("top")
  }

  <div id="top" class="shell">
    <header>
      <a class="brand" href="#prep"><Icon name={icons.notebook_pen}/>"Debate Round Diary"</a>
      <Navigation/>
      <div class="row">
        <button class="primary" on.click={round_form.open_new()}>
          <Icon name={icons.plus}/>"Log a round"
        </button>
      </div>
    </header>
    <main id="screen" class="flow" tabindex="-1">
      <UnreadableNotice/>
      <SampleNotice/>
      if navigation.screen is :prep | :rounds | :arguments {
        <TopicBar can_manage={navigation.screen == :prep}/>
      }
      match navigation.screen {
        :prep if store.diary.rounds.is_empty() => <Welcome/>
        :prep => <PrepScreen/>
        :rounds => <RoundsScreen/>
        :arguments if navigation.argument_id is some(id) => <ArgumentScreen key={id} id={id}/>
        :arguments => <ArgumentsScreen/>
        :ratings => <RatingsScreen/>
        :more => <MoreScreen/>
      }
    </main>
    <RoundForm/>
    <AnswerForm/>
    <dialog.ConfirmDialog/>
    <toasts.ToastList/>
    <tooltips.Tooltips/>
  </div>
}
