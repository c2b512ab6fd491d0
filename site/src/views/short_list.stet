import icons { Icon }
import widgets/toasts
import ../rules/advice
import ../rules/playbook { Answer }
import ../rules/ranking { Standing }
import ../rules/record { Record }
import ../store
import ../topic_choice
import ./figures
import ./result_bars { ResultBars }
import ./topic_bar { in_topic }

action copy_list() {
  skip if running

  var text = "To research before the next tournament{in_topic()}:"
  for i, standing in topic_choice.short_list {
    text.add("\n{i + 1}. {standing.argument.title}. {evidence(standing.record)}")
  }

  if await Clipboard.write(text) {
    toasts.show("Copied, ready to send to your partner.", kind: :success)
  } else {
    toasts.show("This browser wouldn't copy the list.", kind: :error)
  }
}

pub view ShortList() {
  <header>
    <hgroup>
      <h1>"Research before the next tournament{in_topic()}"</h1>
      <p>
        "The arguments that keep coming up, and beat you more than the opposition's strength explains."
      </p>
    </hgroup>
    if not topic_choice.short_list.is_empty() {
      <button on.click={copy_list()}><Icon name={icons.clipboard_list}/>"Copy list"</button>
    }
  </header>
  if topic_choice.short_list.is_empty() {
    <div class="empty panel">
      <h2>"Nothing stands out yet"</h2>
      <p>
        "An argument is listed here once you've met it {ranking.min_meetings} times, and it has cost you half a win or more."
      </p>
    </div>
  } else {
    <ol class="short-list">
      for i, standing in topic_choice.short_list key standing.argument.id {
        <Card place={i + 1} standing={standing}/>
      }
    </ol>
    <p class="muted caption">
      "Each bar is a round, oldest first. Wins go up and losses go down, and the longer the bar, the bigger the upset."
    </p>
  }
}

view Card(place: Int, standing: Standing) {
  answers = store.diary.answers_to(standing.argument.id)

  <li class="index-card">
    <header>
      <h2><a href="#arguments/{standing.argument.id}">{standing.argument.title}</a></h2>
      <span class="place">"No. {place}"</span>
    </header>
    <p class="cost">
      <strong class="behind">{figures.wins(standing.record.cost())}</strong>" wins short"
    </p>
    <p>{evidence(standing.record)}</p>
    <ResultBars debates={standing.debates}/>
    <p class="next-step">
      <Icon name={icons.pencil_line}/>
      <a href="#arguments/{standing.argument.id}">{next_step(standing, answers)}</a>
    </p>
    if answers.any(it => it.wording.last_version_in(topic_choice.period) < it.wording.latest()) {
      <small class="muted">"That goes by the wording in use at the end of this topic."</small>
    }
  </li>
}

fn evidence(record: Record) -> Text {
  "You won {record.wins} of {record.rounds()}, where {figures.wins(record.expected)} were expected."
}

fn next_step(standing: Standing, answers: [Answer]) -> Text {
  match advice.for_argument(standing, answers, topic_choice.counted, topic_choice.period) {
    :write_answer => "You have no prepared answer. Write one."
    :use_answer => "Most of those losses came without a prepared answer. Use one."
    :try_out(title) => "Give the latest “{title}” a few rounds."
    :keep(title) => "The latest “{title}” is holding up. Keep using it."
    :rewrite(title) => "“{title}” isn't winning enough. Rewrite it."
  }
}
