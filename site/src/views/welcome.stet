// What a first visit shows, and the ways into and out of the sample season.
import icons { Icon }
import router
import ../store
import ./round_form

pub fn open_sample() {
  store.open_sample()
  router.push("#prep")
}

fn close_sample() {
  store.close_sample()
  router.push("#prep")
}

pub view Welcome() {
  <div class="welcome">
    <div class="stack pitch">
      <h1>"Find the arguments that really beat you."</h1>
      <p>
        "Some losses are just a hard draw. Log your rounds, and this diary picks out the arguments that cost you rounds you should have won."
      </p>
      <div class="row">
        <button class="primary" on.click={round_form.open_new()}>"Log your first round"</button>
        <button on.click={open_sample()}>
          "Explore a sample season"<Icon name={icons.arrow_right}/>
        </button>
      </div>
    </div>
    <div class="examples" role="group" aria-label="Two examples">
      <article class="index-card">
        <header><h2>"Safety on board"</h2><span class="badge">"Hard draw"</span></header>
        <p>"You went 1–4 against it, but only ever met it from the best pairs in the state."</p>
      </article>
      <article class="index-card">
        <header>
          <h2>"Drivers won't switch"</h2><span class="badge danger">"Research this"</span>
        </header>
        <p>"You went 2–4 against it, and those were pairs that you'd expect to beat."</p>
      </article>
    </div>
  </div>
  <ol class="steps">
    <li>
      <h2>"Log each round"</h2>
      "Note the opponent, your side, the result, what they ran and what you said back."
    </li>
    <li>
      <h2>"Get a short list"</h2>
      "Running ratings say how each round should have gone. The arguments that cost the most rise to the top."
    </li>
    <li>
      <h2>"Rewrite, then check"</h2>
      "Each version of an answer keeps its own record, so you can see whether the new one helps."
    </li>
  </ol>
}

pub view SampleNotice() {
  if store.is_sample {
    <aside class="sample-notice">
      <span>"This season is made up. Change anything: your own diary isn't touched."</span>
      <button class="small" on.click={close_sample()}>"Back to my diary"</button>
    </aside>
  }
}
