import ../rules/record { Record }
import ../rules/round { Side }
import ../rules/season { Debate }
import ./figures { Margin }

pub view RecordStats(debates: [Debate]) {
  record = Record.of(debates)

  <dl class="stats">
    <div><dt>"Won–lost"</dt><dd>{figures.won_lost(record)}</dd></div>
    <div><dt>"Expected wins"</dt><dd>{figures.wins(record.expected)}</dd></div>
    <div><dt>"Wins vs expected"</dt><dd><Margin cost={record.cost()}/></dd></div>
    for side in Side.all {
      on_side = Record.of(debates.filter(debate => debate.rated.round.side == side))
      <div><dt>"As {side.label}"</dt><dd>{figures.won_lost(on_side)}</dd></div>
    }
  </dl>
}
