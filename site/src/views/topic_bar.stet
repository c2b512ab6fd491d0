import icons { Icon }
import ./topic_list { TopicList }

pub view TopicBar() {
  var is_managing = false

  <div class="topic-bar">
    <button class="ghost" aria-expanded={@is_managing} on.click={@is_managing = not @is_managing}>
      "Manage topics"<Icon name={icons.chevron_down}/>
    </button>
  </div>
  if @is_managing { <TopicList/> }
}
