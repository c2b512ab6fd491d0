import fields
import locale
import time { Date }
import extra/data_table { DataTable, column }
import ../rules/diary { Diary }
import ../rules/playbook { Argument }
import ../rules/names { saved_key }
import ../rules/round { Outcome, Round }
import ../rules/season { Debate, Season }
import ../store
import ../topic_choice
import ./figures
import ./round_buttons { RoundButtons }
import ./topic_bar { in_topic }

// The date column sorts by `position`, which keeps the rounds of one day in order too. It's text,
// since the table would align a number to the right.
data Row {
  id: Int,
  position: Text,
  day: Date,
  tournament: Text,
  stage: Text,
  opponent: Text,
  their_rating: Int?,
  side: Text,
  outcome: Outcome,
  result: Text,
  chance: Int?,
  change: Int?,
  arguments: Text,
  notes: Text,
}

pub Row is fields.Fields

fn rows_of(rounds: [Round], diary: Diary, season: Season) -> List<Row> {
  debates = Map.of(season.debates, debate => (debate.rated.round.id, debate))
  var rows = List<Row>()

  // Each tournament keeps its first spelling, so that the filter takes it for one.
  var tournaments = Map<Text, Text>()
  for position, round in rounds.sorted_by(it => it.order()) {
    debate: read Debate? = debates.get(round.id)
    met = diary.arguments.filter(argument => round.argument_ids.has(argument.id))
    rows.push(Row {
      id: round.id,
      position: position.zero_pad(6),
      day: round.day,
      tournament: tournaments.get_or_insert(saved_key(round.tournament), round.tournament),
      stage: round.stage.label,
      opponent: round.opponent,
      their_rating: debate?.rated.theirs.whole(),
      side: if round.outcome.is_debated { round.side.label } else { "" },
      outcome: round.outcome,
      result: round.outcome.label,
      chance: debate?.chance.hundredths(),
      change: debate?.rated.change.whole(),
      arguments: met.map(argument => exchange(round, argument, diary)).join("\n"),
      notes: round.notes,
    })
  }

  rows
}

// An argument and the answers that it got, as in "Cost → It pays back (v2)".
fn exchange(round: Round, argument: Argument, diary: Diary) -> Text {
  used = diary.answers_to(argument.id).filter(answer => round.answer_ids.has(answer.id))
  if used.is_empty() { return argument.title }
  names = used.map(answer => "{answer.title} (v{answer.wording.version_on(round.day) + 1})")
  "{argument.title} → {names.join(", ")}"
}

pub view RoundsTable(rounds: List<Round>) {
  live columns = [
    column("position", "Date", searchable: false, also_shows: ["day"]),
    column("tournament", "Tournament", filter: true, also_shows: ["stage"]),
    column("opponent", "Opponent"),
    column("side", "Side", filter: true),
    column("result", "Result", filter: true, cell_class: "card-top"),
    column("chance", "Chance"),
    column("change", "Rating"),
    column("arguments", "Arguments → answers", sortable: false, cell_class: "wrap", also_shows: [
      "notes",
    ]),
    data_table.actions_column("Edit or delete", width: 84),
  ]
  live rows = rows_of(rounds, store.diary, store.season)
  live table = data_table.table(@rows, row => "{row.id}", @columns, default_sort: "-position")

  <DataTable
    class="round-log"
    table={@table}
    label="Rounds"
    empty="No rounds have been logged{if topic_choice.is_topic_chosen { in_topic() } else { " yet" }}."
  >
    view cell(row, field) { <Cell row={row} field={field}/> }
  </DataTable>
}

view Cell(row: Row, field: Str) {
  match field {
    "position" => "{locale.date(row.day)}"
    "tournament" => <div>{row.tournament} <small>{row.stage}</small></div>
    "opponent" => <div>
      {row.opponent}
      if row.their_rating is some(rating) { <small>"rated {rating}"</small> }
    </div>
    "side" => "{row.side}"
    "result" => <span
      class="badge"
      class.success={row.outcome == :won}
      class.danger={row.outcome == :lost}
    >
      {row.result}
    </span>
    "chance" => if row.chance is some(chance) { "{chance}%" }
    "change" => if row.change is some(change) {
      <span class.ahead={change > 0} class.behind={change < 0}>{figures.signed(change)}</span>
    }
    "actions" => <RoundButtons id={row.id}/>
    else => <div class="exchanges">
      for i, line in row.arguments.lines() key i { <div>{line}</div> }
      if not row.notes.is_empty() { <small><i>{row.notes}</i></small> }
    </div>
  }
}
