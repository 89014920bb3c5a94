// The frame around every screen.
import icons { Icon }
import router
import widgets/tooltips { Tooltips }
import ./archive

pub view Layout(children: view()) {
  <div class="shell">
    <header>
      <a class="brand" href="/"><Icon name={icons.film}/>"Footage Rights Register"</a>
      <nav>
        <a href="/" aria-current={current("")}><Icon name={icons.stamp}/>"Clearance"</a>
        <a href="/programs" aria-current={current("programs")}>
          <Icon name={icons.clapperboard}/>"Programs"
        </a>
      </nav>
    </header>
    <main class="flow">
      <StorageWarnings/>
      children()
    </main>
    <Tooltips/>
  </div>
}

fn current(section: Str) -> Literal? {
  if (router.segments().first() else "") == section { "page" } else { none }
}

view StorageWarnings() {
  if archive.is_unreadable {
    <p class="alert danger" role="alert">
      "The register that was saved in this browser can't be read, so this is the sample archive."
    </p>
  }
  if archive.has_save_failed {
    <p class="alert danger" role="alert">"This browser couldn't save your latest changes."</p>
  }
}
