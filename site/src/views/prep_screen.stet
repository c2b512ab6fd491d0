import ../store
import ./record_stats { RecordStats }
import ./rewrites { Rewrites }
import ./short_list { ShortList }

pub view PrepScreen() {
  <ShortList/>
  <Rewrites/>
  <section>
    <h2>"The season so far"</h2>
    <RecordStats debates={store.season.debates}/>
  </section>
}
