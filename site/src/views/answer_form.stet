import locale
import ../rules/answer_draft { AnswerDraft, Problem, Purpose }
import ../store
import ./form_sheet { FormSheet, draft_saver }

// The draft as it was when the form opened, or none while the form is closed.
var opened: AnswerDraft? = none

pub fn open(draft: AnswerDraft) { @opened = draft }

pub view AnswerForm() {
  if @opened is some(start) { <Form start={start}/> }
}

view Form(start: AnswerDraft) {
  var draft = start
  live saver = draft_saver(@draft, explain)
  live moved = @draft.rounds_moved(store.diary)

  <FormSheet
    title={title(start.purpose)}
    submit_label="Save answer"
    is_changed={@draft != start}
    problem={@saver.problem}
    on.submit={if @saver.save(@draft, AnswerDraft.save) is not none { @opened = none }}
    on.close={@opened = none}
  >
    <p class="muted">{introduction(start.purpose)}</p>
    <label>"Short name" <input value={edit @draft.title}/></label>
    <label>
      "What you'll say"
      <textarea
        class="speech"
        autofocus={start.purpose is not :add}
        value={edit @draft.text}
      ></textarea>
    </label>
    if start.has_first_day() {
      <label>
        "In use from"
        <input
          type="date"
          aria-label="In use from"
          aria-describedby="first-day-hint"
          value={edit @draft.first_day}
        />
        <small id="first-day-hint">
          "Rounds on this day count for this version, even if you log them later."
        </small>
      </label>
    }
    if @moved > 0 {
      <p class="alert warning" role="status">
        "This date moves {@moved.with_noun("logged round", "logged rounds")} to a different version."
      </p>
    }
  </FormSheet>
}

table title(purpose: Purpose) -> Str {
  :add           => "Add an answer"
  :rewrite(_)    => "Rewrite the answer"
  :correct(_, _) => "Correct this version"
}

table introduction(purpose: Purpose) -> Str {
  :add           => "Tick it whenever you use it in a round, and it will build up a record."
  :rewrite(_)    => "This starts a new version, with a fresh record. The old one keeps its own."
  :correct(_, _) => "This changes the version in place. To try out new wording, use Rewrite instead."
}

fn explain(problem: Problem) -> Text {
  match problem {
    :no_title => "Give the answer a short name."
    :title_taken => "Another answer to this argument has that name."
    :no_new_text => "A rewrite needs some new wording."
    :no_day => "Enter the first day of this version."
    :clash(:not_after(day)) =>
      "Pick a day after {locale.date(day)}, when the previous version began."
    :clash(:not_before(day)) => "Pick a day before {locale.date(day)}, when the next version began."
    :stale => "This was changed in another tab. Copy your wording, and start again."
  }
}
