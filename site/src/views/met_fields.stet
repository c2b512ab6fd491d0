// The part of the round form that says which arguments were met, and which answers they got.
import time { Date }
import ../rules/met { Met, choose }
import ../rules/playbook { Answer }
import ../store
import ./phrases_field { PhrasesField }

pub view MetFields(edit met: List<Met>, edit unended: Text, day: Date?) {
  <div class="stack met-picker">
    <PhrasesField
      id="met"
      label="Arguments you met"
      chosen={@met.map(it => it.title)}
      known={store.diary.arguments.map(it => it.title)}
      text={edit @unended}
      on.enter={@met = choose(value.lines, value.corrected, @met, store.diary)}
      on.remove={@met.retain(it => it.title != value)}
    />
  </div>
  for i, chosen in @met key chosen.title { <AnswersUsed met={edit @met[i]} day={day}/> }
}

view AnswersUsed(edit met: Met, day: Date?) {
  live answers: List<Answer> =
    @met.known_id(store.diary).map(id => store.diary.answers_to(id)) else []

  fn tick(id: Int, is_used: Bool) {
    @met.answer_ids.retain(other => other != id)
    if is_used { @met.answer_ids.push(id) }
  }

  <fieldset class="answers-used">
    <legend>"Answers you used against “{@met.title}”"</legend>
    for answer in @answers {
      <label>
        <input
          type="checkbox"
          checked={@met.answer_ids.has(answer.id)}
          on.change={tick(answer.id, checked)}
        />
        <span>
          {answer.title}
          if day is some(date) {
            <span class="muted">" · version {answer.wording.version_on(date) + 1}"</span>
          }
        </span>
      </label>
    }
    <input
      aria-label="New answer to {@met.title}"
      placeholder={
        if @answers.is_empty() {
          "Name your prepared answer, if you had one"
        } else {
          "Or name another answer"
        }
      }
      value={edit @met.new_answer}
    />
  </fieldset>
}
