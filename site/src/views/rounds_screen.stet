import ../store
import ../topic_choice
import ./rounds_table { RoundsTable }
import ./topic_bar { in_topic }

pub view RoundsScreen() {
  live rounds = store.diary.rounds.filter(round => topic_choice.period.has(round.day))
  live debated = topic_choice.counted.debates.size
  live walkovers = @rounds.size - @debated

  <header>
    <hgroup>
      <h1>"Rounds{in_topic()}"</h1>
      <p>
        "{@debated.with_noun("round", "rounds")} debated"
        if @walkovers > 0 {
          ", not counting {@walkovers.with_noun("bye or forfeit", "byes or forfeits")}"
        }
        "."
      </p>
    </hgroup>
  </header>
  <RoundsTable key={topic_choice.period.scope} rounds={@rounds}/>
}
