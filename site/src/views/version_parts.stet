// The parts of a before-and-after comparison, which two screens share.
import ../rules/record { Record }
import ../rules/verdict { Comparison }
import ../rules/versions { Version }
import ./figures { Margin }
import ./result_bars { ResultBars }
import ./topic_bar { in_topic }

pub view VersionRecord(version: Version) {
  record = version.record()

  <div class="version-record">
    if record.rounds() == 0 {
      <p class="muted">"Not used in any round{in_topic()}."</p>
    } else {
      <p>
        <strong>{figures.won_lost(record)}</strong>" "
        <span><Margin cost={record.cost()}/>" vs expected"</span>
      </p>
      <ResultBars debates={version.debates}/>
    }
  </div>
}

// A verdict that mentions the other rounds comes with their records.
pub view VerdictBadge(of: Comparison) {
  <span
    class="badge verdict"
    class.success={of.verdict is :better | :clearly_better}
    class.danger={of.verdict is :worse | :clearly_worse}
  >
    {of.verdict.label}
  </span>
  if of.verdict is :all_better | :all_worse {
    before = figures.won_lost(Record.of(of.before.other_rounds))
    after = figures.won_lost(Record.of(of.after.other_rounds))
    <span class="other-rounds muted caption">"Other rounds: {before} before, {after} after"</span>
  }
}

pub fn days_in_use(version: Version) -> Text {
  figures.days(version.first_day, version.last_day) else "In use"
}
