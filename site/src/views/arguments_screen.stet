import fields
import icons { Icon }
import extra/data_table { column }
import ../rules/argument_draft { ArgumentDraft }
import ../rules/elo { Wins }
import ../rules/ranking { Standing, Status }
import ../topic_choice
import ./argument_form { ArgumentForm }
import ./figures { Margin }
import ./topic_bar { in_topic }

data Row {
  id: Int,
  title: Text,
  status: Status,
  met: Int,
  won_lost: Text,
  expected: Wins,
  margin: Wins,
}

pub Row is fields.Fields

fn row_of(standing: Standing, short_list: [Standing]) -> Row {
  Row {
    id: standing.argument.id,
    title: standing.argument.title,
    status: standing.status(short_list),
    met: standing.record.rounds(),
    won_lost: figures.won_lost(standing.record),
    expected: standing.record.expected,
    margin: -standing.record.cost(),
  }
}

pub view ArgumentsScreen() {
  var is_adding = false
  live listed = topic_choice.standings.filter(standing => not is_folded(standing))
  live folded = topic_choice.standings.filter(standing => is_folded(standing))

  <header>
    <hgroup>
      <h1>"Arguments{in_topic()}"</h1>
      <p>
        "What you've met, ranked by the wins that it has cost you. Open one to work on its answers."
      </p>
    </hgroup>
    <button on.click={@is_adding = true}><Icon name={icons.plus}/>"Add an argument"</button>
  </header>
  <Ranking key={topic_choice.period.scope} standings={@listed}/>
  if not @folded.is_empty() { <NotMet standings={@folded}/> }
  if @is_adding {
    <ArgumentForm key="new" start={ArgumentDraft {}} on.close={@is_adding = false}/>
  }
}

fn is_folded(standing: Standing) -> Bool {
  topic_choice.is_topic_chosen and standing.debates.is_empty()
}

view NotMet(standings: [Standing]) {
  <details>
    <summary>"Not met in this topic"</summary>
    <ul class="not-met">
      for standing in standings key standing.argument.id {
        <li>
          <a href="#arguments/{standing.argument.id}">{standing.argument.title}</a>
          if standing.argument.is_set_aside { " " <StatusBadge status={:set_aside}/> }
        </li>
      }
    </ul>
  </details>
}

view Ranking(standings: [Standing]) {
  live columns = [
    column("title", "Argument", cell_class: "wrap"),
    column("status", "Status", cell_class: "card-top"),
    column("met", "Met"),
    column("won_lost", "Won–lost", sortable: false, numeric: true),
    column("expected", "Expected wins"),
    column("margin", "Wins vs expected"),
  ]
  live rows = standings.map(standing => row_of(standing, topic_choice.short_list))
  live table = data_table.table(@rows, row => "{row.id}", @columns)

  // The scale is at least one win each way, so that a small margin never looks large.
  live scale = max(100, @rows.map(row => row.margin.hundredths().abs()).max() else 0)

  <div class="stack">
    <data_table.Table
      table={@table}
      label="Arguments"
      empty="Arguments appear here as you log the rounds that you met them in."
    >
      view cell(row, field) {
        match field {
          "title" => <a class="row-link" href="#arguments/{row.id}">{row.title}</a>
          "status" => <StatusBadge status={row.status}/>
          "met" => "{row.met}"
          "won_lost" => "{row.won_lost}"
          "expected" => "{figures.wins(row.expected)}"
          else => <MarginBar margin={row.margin} scale={@scale}/>
        }
      }
    </data_table.Table>
    <data_table.Footer table={@table}/>
  </div>
}

pub view StatusBadge(status: Status) {
  <span
    class="badge"
    class.danger={status == :research}
    class.warning={status == :next_in_line}
    class.success={status == :in_hand}
  >
    {status.label}
  </span>
}

view MarginBar(margin: Wins, scale: Int) {
  <span class="margin-bar">
    <span class="track">
      <span
        class={if margin < 0 { "short" } else { "over" }}
        style.width="{50 * margin.hundredths().abs() / scale}%"
      ></span>
    </span>
    <Margin cost={-margin}/>
  </span>
}
