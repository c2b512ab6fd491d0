import ../topic_choice
import ./record_stats { RecordStats }
import ./rewrites { Rewrites }
import ./short_list { ShortList }
import ./topic_bar { in_topic }

pub view PrepScreen() {
  <ShortList/>
  <Rewrites/>
  <section>
    <h2>
      if topic_choice.is_topic_chosen { "Your record{in_topic()}" } else { "The season so far" }
    </h2>
    <RecordStats debates={topic_choice.counted.debates}/>
  </section>
}
