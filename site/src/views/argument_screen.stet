import ../rules/ranking { Standing }
import ../store
import ./arguments_screen { StatusBadge }
import ./record_stats { RecordStats }
import ./rounds_table { RoundsTable }

pub view ArgumentScreen(id: Int) {
  if store.standings.first_where(it => it.argument.id == id) is some(standing) {
    <Details standing={standing}/>
  } else {
    <div class="empty">
      <h1>"That argument isn't in this diary"</h1>
      <a href="#arguments">"See all the arguments"</a>
    </div>
  }
}

view Details(standing: Standing) {
  <header>
    <hgroup>
      <h1>{standing.argument.title}</h1>
      <p>
        <StatusBadge status={standing.status(store.short_list)}/>
        " Met in {standing.record.rounds()} of your {store.season.debates.size.with_noun("round", "rounds")}."
      </p>
    </hgroup>
  </header>
  <RecordStats debates={standing.debates}/>
  if not standing.debates.is_empty() {
    <section>
      <h2>"Where you met it"</h2>
      <RoundsTable rounds={standing.debates.map(debate => debate.rated.round)}/>
    </section>
  }
}
