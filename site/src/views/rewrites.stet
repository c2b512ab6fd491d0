import ../rules/playbook { Answer }
import ../rules/verdict { Comparison }
import ../rules/versions { Version }
import ../store
import ../topic_choice
import ./topic_bar { in_topic }
import ./version_parts { VerdictBadge, VersionRecord }

// Each answer's last rewrite in the chosen period, beside what came before it.
pub view Rewrites() {
  live rewritten = store.diary.answers.filter(answer => {
    answer.wording.last_rewrite_in(topic_choice.period) is not none
      and store.diary.argument(answer.argument_id)?.is_set_aside == false
  })

  <section>
    <h2>"Are the rewrites helping{in_topic()}?"</h2>
    if @rewritten.is_empty() {
      <p class="muted">
        "When you rewrite an answer{if topic_choice.is_topic_chosen { " partway through this topic" } else { "" }}, its records before and after will be here."
      </p>
    } else {
      <div class="rewrites">
        for answer in @rewritten { <Summary answer={answer}/> }
      </div>
    }
  </section>
}

view Summary(answer: Answer) {
  live all = versions.of_answer(answer, topic_choice.counted)

  rewrite = answer.wording.last_rewrite_in(topic_choice.period) else return
  comparison = verdict.compare(@all, rewrite) else return
  argument = store.diary.argument(answer.argument_id) else return

  <article class="panel rewrite">
    <header>
      <div>
        <h3><a href="#arguments/{argument.id}">{answer.title}</a></h3>
        <small class="muted">"Your answer to “{argument.title}”"</small>
      </div>
      <VerdictBadge of={comparison}/>
    </header>
    <Half label="Before" version={comparison.before}/>
    <Half label="After" version={comparison.after}/>
  </article>
}

view Half(label: Str, version: Version) {
  <div class="half">
    <h4>"{label} · version {version.number()}"</h4>
    <VersionRecord version={version}/>
  </div>
}
