// Our rating after each round. Everything is placed in percents, and only the line is SVG, so the
// chart fits any width without stretching its dots or its text.
import ../rules/names { is_same_saved_name }
import ../rules/season { Debate }
import ./result_bars

// The ratings at the bottom and the top of the chart, and between one grid line and the next.
data Scale { low: Int, high: Int, step: Int }

fn Scale.around(ratings: [Int]) -> Scale? {
  (least, most) = (try ratings.min(), try ratings.max())
  step = 25 * ((most - least) / 125 + 1)
  Scale { low: (least - 1).floor_div(step) * step, high: (most + 1).ceil_div(step) * step, step }
}

fn Scale.from_top(self, rating: Int) -> F64 { percent(@high - rating, @high - @low) }

fn percent(part: Int, whole: Int) -> F64 { F64(1000 * part / whole) / 10.0 }

// A run of rounds at one tournament.
data Stretch { tournament: Text, rounds: Int }

fn stretches(debates: [Debate]) -> List<Stretch> {
  var found = List<Stretch>()
  for debate in debates {
    tournament = debate.rated.round.tournament
    is_continued = found.last() is some(last) and is_same_saved_name(last.tournament, tournament)
    if not is_continued { found.push(Stretch { tournament, rounds: 0 }) }
    found[found.size - 1].rounds += 1
  }

  found
}

pub view RatingChart(debates: [Debate]) {
  ratings = debates.map(debate => debate.rated.ours.whole())
    + debates.map(debate => debate.rated.ours_after().whole())
  scale = Scale.around(ratings) else return

  <figure class="panel">
    <div class="plot" class.crowded={debates.size > 60}>
      <div class="stretches">
        for i, stretch in stretches(debates) key i {
          <div style.flex-grow="{stretch.rounds}"><span>{stretch.tournament}</span></div>
        }
      </div>
      for line in 0..=(scale.high - scale.low) / scale.step {
        rating = scale.high - line * scale.step
        <div class="grid-line" style.top="{scale.from_top(rating)}%"><span>"{rating}"</span></div>
      }
      <Trace debates={debates} scale={scale}/>
    </div>
    <figcaption class="muted caption">
      "Your rating after each round. A filled dot is a win, and a hollow one is a loss. Point at a dot for its round, or use Tab and the arrows."
    </figcaption>
  </figure>
}

view Trace(debates: [Debate], scale: Scale) {
  // Tab stops at just one dot, and the arrows move on from there.
  var visited: Int? = none
  live tab_stop = min(@visited else debates.size, debates.size - 1)

  fn focus_dot(index: Int) {
    Window.focus_match(".plot .dot", index.clamp(0, debates.size - 1))
  }

  <svg viewBox="0 0 100 100" preserveAspectRatio="none" aria-hidden="true">
    for i, debate in debates key i {
      <line
        x1={percent(i, debates.size)}
        y1={scale.from_top(debate.rated.ours.whole())}
        x2={percent(i + 1, debates.size)}
        y2={scale.from_top(debate.rated.ours_after().whole())}
      />
    }
  </svg>
  for i, debate in debates key i {
    label =
      "{result_bars.describe(debate)} Your rating went to {debate.rated.ours_after().whole()}."
    <span
      class="dot"
      class.win={debate.is_win()}
      role="img"
      aria-label={label}
      data-tip={label}
      tabindex={if i == @tab_stop { 0 } else { -1 }}
      on.focus={@visited = i}
      on.keydown.left.prevent={focus_dot(i - 1)}
      on.keydown.right.prevent={focus_dot(i + 1)}
      style.left="{percent(i + 1, debates.size)}%"
      style.top="{scale.from_top(debate.rated.ours_after().whole())}%"
    ></span>
  }
}
