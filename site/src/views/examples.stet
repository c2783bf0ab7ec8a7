import icons { Icon }
import widgets/menus
import ../asked
import ../rules/examples { Example }

pub view ExamplesMenu() {
  <menus.Menu aria-label="Try a tricky one">
    view label() { <Icon name={icons.puzzle}/> "Try a tricky one" }
    for example in Example.all {
      <menus.MenuItem on.click={asked.show_example(example)}>{example.title}</menus.MenuItem>
    }
  </menus.Menu>
}

pub view ExampleBanner() {
  if asked.put_by is not none {
    <div class="banner">
      <p>
        "This is an example. It doesn't use your permit, signs or notices. "
        "Its hours are its own too. Change anything in it, and see what happens."
      </p>
      <button class="primary small" on.click={asked.leave_examples()}>"Back to my own stay"</button>
    </div>
  }
}
