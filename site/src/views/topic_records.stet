import fields
import extra/data_table { column }
import ../rules/by_topic
import ../rules/elo { Wins }
import ../rules/playbook { Argument }
import ../store
import ./figures { Margin }
import ./topic_bar

data Row { id: Text, topic: Text, won_lost: Text, margin: Wins }

pub Row is fields.Fields

// An argument's record in each topic that it was met in, whichever is chosen.
pub view TopicRecords(argument: Argument) {
  live columns = [
    column("topic", "Topic", sortable: false, cell_class: "wrap"),
    column("won_lost", "Won–lost", sortable: false, numeric: true),
    column("margin", "Wins vs expected", sortable: false),
  ]
  live rows = by_topic.records(argument, store.diary.topics, store.season).map(it => Row {
    id: topic_bar.value_of(it.period.scope),
    topic: it.period.name,
    won_lost: figures.won_lost(it.record),
    margin: -it.record.cost(),
  })

  live table = data_table.table(@rows, row => row.id, @columns)

  if not @rows.is_empty() {
    <section class="topic-records">
      <h2>"Topic by topic"</h2>
      <data_table.Table table={@table} label="Record in each topic" cards={false}>
        view cell(row, field) {
          match field {
            "topic" => "{row.topic}"
            "won_lost" => "{row.won_lost}"
            else => <Margin cost={-row.margin}/>
          }
        }
      </data_table.Table>
      if @table.page_count > 1 { <data_table.Footer table={@table}/> }
    </section>
  }
}
