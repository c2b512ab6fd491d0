import icons { Icon }
import widgets/menus
import ../rules/answer_draft { AnswerDraft }
import ../rules/argument_draft { ArgumentDraft }
import ./answer_form
import ../rules/ranking { Standing }
import ../store
import ../topic_choice
import ../rules/playbook { Argument }
import ./argument_form { ArgumentForm }
import ./removals
import ./answer_panel { AnswerPanel }
import ./arguments_screen { StatusBadge }
import ./record_stats { RecordStats }
import ./rounds_table { RoundsTable }
import ./topic_bar { in_topic }
import ./topic_records { TopicRecords }

pub view ArgumentScreen(id: Int) {
  // The form outlasts its argument, so that it can say why it won't save.
  var renaming: Argument? = none

  if topic_choice.standings.first_where(it => it.argument.id == id) is some(standing) {
    <Details standing={standing} on.rename={@renaming = standing.argument}/>
  } else {
    <div class="empty">
      <h1>"That argument isn't in this diary"</h1>
      <a href="#arguments">"See all the arguments"</a>
    </div>
  }
  if @renaming is some(argument) {
    <ArgumentForm
      key={argument.id}
      start={ArgumentDraft.editing(argument)}
      on.close={@renaming = none}
    />
  }
}

view Details(standing: Standing, on.rename) {
  <header>
    <hgroup>
      <h1>{standing.argument.title}<span class="muted">{in_topic()}</span></h1>
      <p>
        <StatusBadge status={standing.status(topic_choice.short_list)}/>
        " Met in {standing.record.rounds()} of your {topic_choice.counted.debates.size.with_noun("round", "rounds")}."
      </p>
    </hgroup>
    <Options argument={standing.argument} on.rename={on.rename()}/>
  </header>
  <RecordStats debates={standing.debates}/>
  if not store.diary.topics.is_empty() { <TopicRecords argument={standing.argument}/> }
  <Answers argument_id={standing.argument.id}/>
  if not standing.debates.is_empty() {
    <section>
      <h2>"Where you met it{in_topic()}"</h2>
      <RoundsTable
        key={topic_choice.period.scope}
        rounds={standing.debates.map(debate => debate.rated.round)}
      />
    </section>
  }
}

view Answers(argument_id: Int) {
  live answers = store.diary.answers_to(argument_id)

  <section>
    <header>
      <h2>"Your answers"</h2>
      <button on.click={answer_form.open(AnswerDraft { argument_id })}>
        <Icon name={icons.plus}/>"Add an answer"
      </button>
    </header>
    if @answers.is_empty() {
      <p class="muted">"You haven't prepared an answer to this yet."</p>
    }
    for answer in @answers { <AnswerPanel answer={answer}/> }
  </section>
}

view Options(argument: Argument, on.rename) {
  fn toggle_set_aside() {
    (id, is_set_aside) = (argument.id, not argument.is_set_aside)
    store.change(diary => diary.set_aside(id, is_set_aside))
  }

  <menus.Menu>
    view label() { "Options" <Icon name={icons.chevron_down}/> }
    <menus.MenuItem on.click={on.rename()}>"Rename or merge"</menus.MenuItem>
    <menus.MenuItem on.click={toggle_set_aside()}>
      if argument.is_set_aside { "Bring back" } else { "Set aside, off the short list" }
    </menus.MenuItem>
    <menus.MenuItem on.click={removals.delete_argument(argument)}>"Delete argument"</menus.MenuItem>
  </menus.Menu>
}
