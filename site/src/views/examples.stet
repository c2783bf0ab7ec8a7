import icons { Icon }
import widgets/menus
import ../example
import ../rules/examples { Example }

pub view ExamplesMenu() {
  <menus.Menu aria-label="Try a tricky one">
    view label() { <Icon name={icons.puzzle}/> "Try a tricky one" }
    for choice in Example.all {
      <menus.MenuItem on.click={example.open(choice)}>{choice.title}</menus.MenuItem>
    }
  </menus.Menu>
}

pub view ExampleBanner() {
  if example.is_open {
    <div class="banner">
      <p>
        "This is an example. It doesn't use your permit, signs or notices. "
        "Its hours are its own too. Change anything in it, and see what happens."
      </p>
      <button class="primary small" on.click={example.close()}>"Back to my own stay"</button>
    </div>
  }
}
