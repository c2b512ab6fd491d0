import time { Date }
import widgets/toasts
import ../rules/elo { Level }
import ../rules/met { choose }
import ../rules/periods
import ../rules/round { Outcome, Round, Side, Stage }
import ../rules/round_draft { Problem, RoundDraft }
import ../store
import ../topic_choice
import ./controls { Choice, NameField }
import ./figures
import ./form_sheet { FormSheet, draft_saver }
import ./met_fields { MetFields, Unended }
import ./phrases_field

// The draft as it was when the form opened, or none while the form is closed.
var opened: RoundDraft? = none

// The round that was last added, and the day on which that was done. Someone who's catching up on a
// past tournament then enters its date only once.
var last_added: (Round, Date)? = none

pub fn open_new() {
  var day = store.today()
  if @last_added is some((round, added_on)) and added_on == day and store.diary.rounds.has(round) {
    day = round.day
  }

  @opened = RoundDraft.next(store.diary, day)
}

pub fn open(round: Round) { @opened = RoundDraft.editing(round, store.diary) }

pub view RoundForm() {
  if @opened is some(start) { <Form start={start}/> }
}

view Form(start: RoundDraft) {
  var draft = start
  live saver = draft_saver(@draft, explain)

  // An argument's name isn't in the draft while it's still being typed.
  var unended = Unended {}
  live is_debated = @draft.outcome?.is_debated else true

  fn save() {
    all_met = choose([@unended.text], @unended.correcting, @draft.met, store.diary)
    filled_in = RoundDraft { ..@draft, met: all_met }

    // Saving can change the choice, if it moves the last round out of "Earlier".
    (today, chosen) = (store.today(), copy topic_choice.period)
    round = @saver.save(filled_in, (it, diary) => it.save(edit diary, today)) else return
    @opened = none
    if start.original is none { @last_added = (round, today) }
    place: Text = if chosen.has(round.day) { "" } else { " under “{topic_on(round.day)}”" }
    if not store.has_save_failed {
      toasts.show("Saved{place}. {effect(round.id)}", kind: :success)
    }
  }

  <FormSheet
    title={if start.original is none { "Log a round" } else { "Edit round" }}
    submit_label="Save round"
    is_changed={@draft != start or not @unended.text.is_blank()}
    problem={@saver.problem}
    on.submit={save()}
    on.close={@opened = none}
    on.press_in_fields={phrases_field.press()}
  >
    <Choice
      legend="Result"
      name="outcome"
      options={Outcome.all}
      chosen={@draft.outcome}
      on.pick={@draft.outcome = value}
    >
      view label(outcome) { {outcome.label} }
    </Choice>
    <WhenFields draft={edit @draft}/>
    if @draft.outcome != :bye {
      <NameField
        label="Opponent"
        name={edit @draft.opponent}
        known={store.diary.rounds.map(round => round.opponent)}
      />
    }
    if @is_debated {
      <DebateFields draft={edit @draft} unended={edit @unended}/>
    } else {
      <p class="alert">"This goes in the log, but it won't affect any rating or record."</p>
    }
    <label>
      "Notes" <textarea placeholder="What did the judge say?" value={edit @draft.notes}></textarea>
    </label>
  </FormSheet>
}

view WhenFields(edit draft: RoundDraft) {
  <div class="columns when">
    <NameField
      label="Tournament"
      name={edit @draft.tournament}
      known={store.diary.rounds.map(round => round.tournament)}
    />
    <label>
      "Stage"
      <select value={edit @draft.stage}>
        for stage in Stage.all { <option value={stage.name}>{stage.label}</option> }
      </select>
    </label>
    <label>"Date" <input type="date" value={edit @draft.day}/></label>
  </div>
  if @draft.day is some(day) and not store.diary.topics.is_empty() {
    <p class="muted round-topic">"This date falls in " <strong>"“{topic_on(day)}”"</strong>"."</p>
  }
}

fn topic_on(day: Date) -> Text { periods.on(day, store.diary.topics).name }

view DebateFields(edit draft: RoundDraft, edit unended: Unended) {
  if @draft.is_first_meeting(store.diary) {
    <Choice
      legend="How strong were they, going in?"
      name="level"
      options={Level.all}
      chosen={@draft.level(store.diary)}
      on.pick={@draft.first_impression = value}
    >
      view label(option) { {option.label} }
    </Choice>
  } else {
    <p class="muted">"You've debated this pair before, so their rating carries on."</p>
  }
  <Choice
    legend="Your side"
    name="side"
    options={Side.all}
    chosen={@draft.side}
    on.pick={@draft.side = value}
  >
    view label(side) { {side.label} }
  </Choice>
  <MetFields met={edit @draft.met} unended={edit @unended} day={@draft.day}/>
}

fn effect(round_id: Int) -> Text {
  debate = store.season.debates.first_where(it => it.rated.round.id == round_id)
    else return "Byes and forfeits don't count toward ratings or records."

  "Your chance was {debate.chance.hundredths()}%, and the round moved your rating by {figures.signed(debate.rated.change.whole())}."
}

fn explain(problem: Problem) -> Text {
  match problem {
    :no_day => "Enter the date of the round."
    :future_day => "That date hasn't come yet."
    :no_outcome => "Choose a result."
    :no_opponent => "Say who you debated."
    :no_side => "Choose the side that you were on."
    :stale_argument => "An argument here was renamed, merged or deleted in another tab. Remove it, and enter it again."
    :stale => "This round was changed in another tab. Cancel, and start again."
  }
}
