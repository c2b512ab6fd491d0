import ../rules/elo
import ../rules/ranking
import ../rules/verdict
import ../store
import ./backup { BackupButtons }
import ./welcome

pub view MoreScreen() {
  <header><h1>"Your diary"</h1></header>
  if store.is_sample {
    <p>"Go back to your own diary to back it up or restore it."</p>
  } else {
    <p>
      "It's kept in this browser, and is sent nowhere. Download a backup after each tournament, to keep it safe or to pass it to your partner."
    </p>
    <BackupButtons/>
  }
  <Method/>
}

view Method() {
  <section>
    <header>
      <h2>"How the numbers work"</h2>
      if not store.is_sample {
        <button on.click={welcome.open_sample()}>"Explore a sample season"</button>
      }
    </header>
    <div class="method">
      <Note title="Ratings">
        "Each pair starts at the level that you give them. After a round, the winner takes up to {elo.max_change} points from the loser, and the bigger the upset, the more they take. It's Elo's system, from chess."
      </Note>
      <Note title="Your chance">
        "This compares the opponent's rating going into the round with your average for the season. One yardstick for every round means that losing to a stronger pair never counts more than losing to a weaker one. It also means that past chances shift as your average does."
      </Note>
      <Note title="What an argument costs">
        "Say that you met it with chances of 70%, 60% and 50%. That adds up to 1.80 expected wins, so if you won once, you're 0.80 short. A round counts in full for each argument in it, so take the figure as a lead to follow up, and not as the judge's reason."
      </Note>
      <Note title="The short list">
        "It has up to {ranking.short_list_size} arguments, costliest first. Each has come up at least {ranking.min_meetings} times, and is shown as half a win short or more. An argument that's set aside stays off it, in every topic."
      </Note>
      <Note title="Topics">
        "Add them under “Manage topics” on Prep. Each runs from its first day until the next begins, and the days before the first are “Earlier”. A round belongs to the topic of its day, whenever you log it. Deleting a topic gives its days to the one before, and deletes nothing else."
      </Note>
      <Note title="Choosing a topic">
        "Prep, Rounds and Arguments count just the rounds of the topic that you choose, or else of today's. Ratings and chances always come from the whole season, and all topics share your arguments and answers. Prep shows the rewrites that began partway through the topic."
      </Note>
      <Note title="Rewrites">
        "A round counts for the version that was in use on its day, whenever you log it. Two versions are compared once each has {verdict.min_rounds} rounds, by their wins against expectation per round. “Clearly” means that luck alone would seldom give such a gap. A version can't come out ahead without a win, or behind without a loss."
      </Note>
      <Note title="Your other rounds">
        "Most pairs improve over a season, so a rewrite is also set beside the debates on each version's days that didn't use the answer. If each version has {verdict.min_rounds} of those, and they moved the same way by at least half as much, the verdict says so."
      </Note>
      <Note title="Rounding">
        "Ratings and chances are only rounded when they're shown, so the figures that you see may not add up exactly."
      </Note>
      <Note title="Byes and forfeits">
        "They're in the log, and nowhere else. No rating or record is touched by a round that wasn't debated."
      </Note>
    </div>
  </section>
}

view Note(title: Str, children: view()) {
  <div><h3>{title}</h3><p class="muted">children()</p></div>
}
