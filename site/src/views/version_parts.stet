// The parts of a before-and-after comparison, which two screens share.
import locale
import ../rules/verdict { Verdict }
import ../rules/versions { Version }
import ./figures { Margin }
import ./result_bars { ResultBars }

pub view VersionRecord(version: Version) {
  record = version.record()

  <div class="version-record">
    if record.rounds() == 0 {
      <p class="muted">"Not used in any round."</p>
    } else {
      <p>
        <strong>{figures.won_lost(record)}</strong>" "
        <span><Margin cost={record.cost()}/>" vs expected"</span>
      </p>
      <ResultBars debates={version.debates}/>
    }
  </div>
}

pub view VerdictBadge(of: Verdict) {
  <span
    class="badge verdict"
    class.success={of is :better | :clearly_better}
    class.danger={of is :worse | :clearly_worse}
  >
    {of.label}
  </span>
}

pub fn days_in_use(version: Version) -> Text {
  match (version.first_day, version.last_day) {
    (none, none) => "In use"
    (none, some(last)) => "Until {locale.date(last)}"
    (some(first), none) => "From {locale.date(first)}"
    (some(first), some(last)) => "{locale.date(first)} to {locale.date(last)}"
  }
}
