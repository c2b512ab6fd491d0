import icons { Icon }
import extra/diff_view
import extra/prose_diff
import ../rules/answer_draft { AnswerDraft }
import ./answer_form
import ../rules/playbook { Answer }
import ../rules/verdict { Comparison }
import ../rules/versions { Version }
import ../store
import ../topic_choice
import ./controls { IconButton }
import ./removals
import ./version_parts { VerdictBadge, VersionRecord, days_in_use }

// An answer, with its versions side by side.
pub view AnswerPanel(answer: Answer) {
  live all = versions.of_answer(answer, topic_choice.counted)

  fn rewrite() {
    answer_form.open(AnswerDraft.rewriting(answer, store.diary, store.today()))
  }

  <article class="panel stack answer">
    <header class="row">
      <h3>{answer.title}</h3>
      <button aria-label="Rewrite {answer.title}" on.click={rewrite()}>
        <Icon name={icons.pencil_line}/>"Rewrite"
      </button>
      <IconButton verb="Delete" subject={answer.title} on.click={removals.delete_answer(answer)}>
        <Icon name={icons.trash_2}/>
      </IconButton>
    </header>
    <div class="versions">
      for version in @all {
        <Column
          answer={answer}
          version={version}
          comparison={verdict.compare(@all, version.index)}
        />
      }
    </div>
    if verdict.compare(@all, answer.wording.latest()) is some(latest) {
      <Changes comparison={latest}/>
    }
  </article>
}

view Column(answer: Answer, version: Version, comparison: Comparison?) {
  <div class="version">
    <header>
      <h4>"Version {version.number()}"</h4>
      <VersionButtons answer={answer} version={version}/>
      <small class="muted">{days_in_use(version)}</small>
    </header>
    if version.text.is_empty() {
      <p>
        <button class="link" on.click={correct(answer, version)}>"Write down the wording"</button>
      </p>
    } else {
      <p class="wording">{version.text}</p>
    }
    if not answer.wording.is_used_in(version.index, topic_choice.period) {
      <p class="muted">"Not in use during “{topic_choice.period.name}”."</p>
    } else {
      <VersionRecord version={version}/>
      if comparison is some(compared) {
        <p class="caption">
          <span class="muted">"Against version {compared.before.number()}: "</span>
          <VerdictBadge of={compared}/>
        </p>
      }
    }
  </div>
}

fn correct(answer: Answer, version: Version) {
  answer_form.open(AnswerDraft.correcting(answer, version.index))
}

view VersionButtons(answer: Answer, version: Version) {
  name = "version {version.number()} of {answer.title}"

  <span class="row-buttons">
    <IconButton verb="Correct" subject={name} on.click={correct(answer, version)}>
      <Icon name={icons.pencil}/>
    </IconButton>
    if version.index > 0 {
      <IconButton
        verb="Delete"
        subject={name}
        on.click={removals.delete_version(answer, version.index)}
      >
        <Icon name={icons.x}/>
      </IconButton>
    }
  </span>
}

view Changes(comparison: Comparison) {
  (before, after) = (comparison.before, comparison.after)

  <details>
    <summary>"What changed from version {before.number()} to {after.number()}"</summary>
    <diff_view.Prose
      before={prose_diff.from_text(before.text)}
      after={prose_diff.from_text(after.text)}
    />
  </details>
}
