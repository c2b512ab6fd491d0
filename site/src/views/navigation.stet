// The screen is named in the address's fragment, as in "#rounds", so that the page works from any
// folder of any host that serves files.
import icons { Icon }
import router

pub type Screen = prep | rounds

pub live screen = Screen.from_name(router.fragment().cut('/').0) else :prep

pub view Navigation() {
  <nav aria-label="Screens">
    <Link to={:prep}><Icon name={icons.target}/>"Prep"</Link>
    <Link to={:rounds}><Icon name={icons.list}/>"Rounds"</Link>
  </nav>
}

view Link(to: Screen, children: view()) {
  <a href="#{to.name}" aria-current={if @screen == to { "page" }}>
    children()
  </a>
}
