import icons { Icon }
import extra/diff_view
import extra/prose_diff
import ../rules/answer_draft { AnswerDraft }
import ./answer_form
import ../rules/playbook { Answer }
import ../rules/verdict { Comparison }
import ../rules/versions { Version }
import ../store
import ./removals
import ./version_parts { VerdictBadge, VersionRecord, days_in_use }

// An answer, with its versions side by side.
pub view AnswerPanel(answer: Answer) {
  live all = versions.of_answer(answer, store.season)

  fn rewrite() {
    answer_form.open(AnswerDraft.rewriting(answer, store.diary, store.today()))
  }

  <article class="panel stack answer">
    <header class="row">
      <h3>{answer.title}</h3>
      <button aria-label="Rewrite {answer.title}" on.click={rewrite()}>
        <Icon name={icons.pencil_line}/>"Rewrite"
      </button>
      <button
        class="icon ghost"
        aria-label="Delete {answer.title}"
        data-tip="Delete answer"
        on.click={removals.delete_answer(answer)}
      >
        <Icon name={icons.trash_2}/>
      </button>
    </header>
    <div class="versions">
      for version in @all {
        <Column
          answer={answer}
          version={version}
          comparison={verdict.compare(@all, version.index)}
        />
      }
    </div>
    if verdict.compare(@all, answer.wording.latest()) is some(latest) {
      <Changes comparison={latest}/>
    }
  </article>
}

view Column(answer: Answer, version: Version, comparison: Comparison?) {
  <div class="version">
    <header>
      <div>
        <h4>"Version {version.number()}"</h4><small class="muted">{days_in_use(version)}</small>
      </div>
      <span class="row-buttons">
        <button
          class="icon ghost small"
          aria-label="Correct version {version.number()} of {answer.title}"
          data-tip="Correct"
          on.click={answer_form.open(AnswerDraft.correcting(answer, version.index))}
        >
          <Icon name={icons.pencil}/>
        </button>
        if version.index > 0 {
          <button
            class="icon ghost small"
            aria-label="Delete version {version.number()} of {answer.title}"
            data-tip="Delete version"
            on.click={removals.delete_version(answer, version.index)}
          >
            <Icon name={icons.x}/>
          </button>
        }
      </span>
    </header>
    if version.text.is_empty() {
      <p>
        <button
          class="link"
          on.click={answer_form.open(AnswerDraft.correcting(answer, version.index))}
        >
          "Write down the wording"
        </button>
      </p>
    } else {
      <p class="wording">{version.text}</p>
    }
    <VersionRecord version={version}/>
    if comparison is some(compared) {
      <p class="caption">
        <span class="muted">"Against version {compared.before.number()}: "</span>
        <VerdictBadge of={compared.verdict}/>
      </p>
    }
  </div>
}

view Changes(comparison: Comparison) {
  (before, after) = (comparison.before, comparison.after)

  <details>
    <summary>"What changed from version {before.number()} to {after.number()}"</summary>
    <diff_view.Prose
      before={prose_diff.from_text(before.text)}
      after={prose_diff.from_text(after.text)}
    />
  </details>
}
