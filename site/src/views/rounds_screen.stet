import ../store
import ./rounds_table { RoundsTable }

pub view RoundsScreen() {
  live debated = store.season.debates.size
  live walkovers = store.diary.rounds.size - @debated

  <header>
    <hgroup>
      <h1>"Rounds"</h1>
      <p>
        "{@debated.with_noun("round", "rounds")} debated"
        if @walkovers > 0 {
          ", not counting {@walkovers.with_noun("bye or forfeit", "byes or forfeits")}"
        }
        "."
      </p>
    </hgroup>
  </header>
  <RoundsTable rounds={store.diary.rounds}/>
}
