// A slip of paper beside the map, with the details of whatever has been chosen.
import icons { Icon }
import ../state/choice

pub view Slip(title: Str, children: view()) {
  <section id="slip" tabindex="-1" aria-label={title}>
    <header>
      <h2>{title}</h2>
      <button class="ghost icon small" aria-label="Close" on.click={choice.clear()}>
        <Icon name={icons.x}/>
      </button>
    </header>
    children()
  </section>
}
