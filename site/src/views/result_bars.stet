import locale
import ../rules/season { Debate }

// A bar for each round, oldest first. Wins go up and losses go down, and an upset is a long bar.
pub view ResultBars(debates: [Debate]) {
  <div class="result-bars" role="group" aria-label="Each round against what was expected">
    for debate in debates key debate.rated.round.id {
      <span role="img" aria-label={describe(debate)} data-tip={describe(debate)}>
        <span
          class={if debate.is_win() { "win" } else { "loss" }}
          style.height="{F64(debate.cost().hundredths().abs()) / 2.0}%"
        ></span>
      </span>
    }
  </div>
}

pub fn describe(debate: Debate) -> Text {
  round = debate.rated.round
  verb = if debate.is_win() { "Beat" } else { "Lost to" }
  "{verb} {round.opponent} on {locale.date(round.day)}. Your chance was {debate.chance.hundredths()}%."
}
