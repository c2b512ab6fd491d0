// The screen is named in the address's fragment, as in "#rounds", so that the page works from any
// folder of any host that serves files.
import icons { Icon }
import router

pub type Screen = prep | rounds | arguments | ratings | more

pub live screen = Screen.from_name(router.fragment().cut('/').0) else :prep

// An argument's own screen is at "#arguments/12".
pub live argument_id = router.fragment().strip_prefix("arguments/")?.to_int()

pub view Navigation() {
  <nav aria-label="Screens">
    <Link to={:prep}><Icon name={icons.target}/>"Prep"</Link>
    <Link to={:rounds}><Icon name={icons.list}/>"Rounds"</Link>
    <Link to={:arguments}><Icon name={icons.messages_square}/>"Arguments"</Link>
    <Link to={:ratings}><Icon name={icons.trending_up}/>"Ratings"</Link>
    <Link to={:more}><Icon name={icons.ellipsis}/>"More"</Link>
  </nav>
}

view Link(to: Screen, children: view()) {
  <a href="#{to.name}" aria-current={if @screen == to { "page" }}>
    children()
  </a>
}
