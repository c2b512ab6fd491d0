import fields
import extra/data_table { column }
import ../rules/elo { Level }
import ../rules/opponent_draft { OpponentDraft }
import ../rules/opponents { Opponent }
import ../store
import ./figures
import ./opponent_form { OpponentForm }
import ./rating_chart { RatingChart }

data Row { name: Text, level: Level, rating: Int, won_lost: Text, chance: Int }

pub Row is fields.Fields

fn row_of(opponent: Opponent) -> Row {
  Row {
    name: opponent.name,
    level: store.diary.levels.of_opponent(opponent.name),
    rating: opponent.rating.whole(),
    won_lost: figures.won_lost(opponent.record),
    chance: elo.chance(store.season.strength, opponent.rating).hundredths(),
  }
}

pub view RatingsScreen() {
  <header>
    <hgroup>
      <h1>"Ratings"</h1>
      <p>
        "You're rated "
        <strong>"{store.season.rating.whole()}"</strong>
        ". Your chances are measured from your season's average, "
        <strong>"{store.season.strength.whole()}"</strong>"."
      </p>
    </hgroup>
    <label>
      "You started as"
      <LevelSelect
        level={store.diary.levels.ours}
        on.pick={store.change(diary => diary.set_our_level(value))}
      />
    </label>
  </header>
  <RatingChart debates={store.season.debates}/>
  <section class="opposition">
    <h2>"The opposition"</h2>
    <Opposition/>
  </section>
}

view Opposition() {
  var opened: OpponentDraft? = none
  live columns = [
    column("name", "Pair", cell_class: "wrap"),
    column("level", "Started as"),
    column("rating", "Rating now"),
    column("won_lost", "You won–lost", sortable: false, numeric: true),
    column("chance", "Your chance now"),
    data_table.actions_column("Rename or merge", width: 160),
  ]
  live rows = opponents.of_season(store.season).map(opponent => row_of(opponent))
  live table = data_table.table(@rows, row => row.name, @columns, default_sort: "-rating")

  <data_table.Table
    table={@table}
    label="Opponents"
    empty="A pair gets a rating once you've debated them."
  >
    view cell(row, field) {
      match field {
        "name" => "{row.name}"
        "level" => <LevelSelect
          aria-label="{row.name} started as"
          level={row.level}
          on.pick={store.change(diary => diary.set_opponent_level(row.name, value))}
        />
        "rating" => "{row.rating}"
        "won_lost" => "{row.won_lost}"
        "actions" => <button
          class="small"
          aria-label="Rename or merge {row.name}"
          on.click={@opened = OpponentDraft.editing(row.name, store.diary)}
        >
          "Rename or merge"
        </button>
        else => "{row.chance}%"
      }
    }
  </data_table.Table>
  <data_table.Footer table={@table}/>
  if @opened is some(start) { <OpponentForm start={start} on.close={@opened = none}/> }
}

view LevelSelect(level: Level, on.pick: Level, ...select) {
  <select value={level} on.change={on.pick(value)} ...>
    for option in Level.all {
      <option value={option.name}>"{option.label} ({option.rating})"</option>
    }
  </select>
}
