// The part of the round form that says which arguments were met, and which answers they got.
import time { Date }
import ../rules/met { Met, choose }
import ../rules/periods
import ../rules/playbook { Answer }
import ../store
import ./phrases_field { PhrasesField }

// An argument's name that's still in the field, and the one that it's to replace.
pub data Unended { text: Text = "", correcting: Text? = none }

pub view MetFields(edit met: List<Met>, edit unended: Unended, day: Date?) {
  live suggested = suggestions(day)

  <div class="stack met-picker">
    <PhrasesField
      id="met"
      label="Arguments you met"
      chosen={@met.map(it => it.title)}
      known={@suggested}
      text={edit @unended.text}
      correcting={edit @unended.correcting}
      on.enter={@met = choose(value.lines, value.corrected, @met, store.diary)}
      on.remove={@met.retain(it => it.title != value)}
    />
  </div>
  for i, chosen in @met key chosen.row { <AnswersUsed met={edit @met[i]} day={day}/> }
}

// Those that were met in the day's topic come first.
fn suggestions(day: Date?) -> List<Text> {
  var arguments = copy store.diary.arguments
  if day is some(date) and not store.diary.topics.is_empty() {
    in_topic = store.season.during(periods.on(date, store.diary.topics))
    met_ids = Set.of(in_topic.debates.flat_map(debate => debate.rated.round.argument_ids))
    arguments.sort_by(argument => not met_ids.has(argument.id))
  }

  arguments.map(argument => argument.title)
}

view AnswersUsed(edit met: Met, day: Date?) {
  live answers: List<Answer> =
    @met.known_id(store.diary).map(id => store.diary.answers_to(id)) else []

  fn tick(id: Int, is_used: Bool) {
    @met.answer_ids.retain(other => other != id)
    if is_used { @met.answer_ids.push(id) }
  }

  <fieldset class="answers-used">
    <legend>"Answers you used against “{@met.title}”"</legend>
    for answer in @answers {
      <label>
        <input
          type="checkbox"
          checked={@met.answer_ids.has(answer.id)}
          on.change={tick(answer.id, checked)}
        />
        <span>
          {answer.title}
          if day is some(date) {
            <span class="muted">" · version {answer.wording.version_on(date) + 1}"</span>
          }
        </span>
      </label>
    }
    <input
      aria-label="New answer to {@met.title}"
      placeholder={
        if @answers.is_empty() {
          "Name your prepared answer, if you had one"
        } else {
          "Or name another answer"
        }
      }
      value={edit @met.new_answer}
    />
  </fieldset>
}
