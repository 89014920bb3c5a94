// The frame around every screen.
import icons { Icon }
import router
import widgets/dialog { ConfirmDialog }
import widgets/toasts { ToastList }
import widgets/tooltips { Tooltips }
import ./archive
import ./backups { BackupButton }
import ./forms/open_form { OpenForm }

pub view Layout(children: view()) {
  <div class="shell">
    <header>
      <a class="brand" href="/"><Icon name={icons.film}/>"Footage Rights Register"</a>
      <nav>
        <a href="/" aria-current={current("")}><Icon name={icons.stamp}/>"Clearance"</a>
        <a href="/programs" aria-current={current("programs")}>
          <Icon name={icons.clapperboard}/>"Programs"
        </a>
        <a href="/reels" aria-current={current("reels")}><Icon name={icons.disc_3}/>"Reels"</a>
        <a href="/licenses" aria-current={current("licenses")}>
          <Icon name={icons.scroll_text}/>"Licenses"
        </a>
        <a href="/owners" aria-current={current("owners")}><Icon name={icons.users}/>"Owners"</a>
      </nav>
      <div class="row"><UndoButtons/><BackupButton/></div>
    </header>
    <main class="flow">
      <StorageWarnings/>
      children()
    </main>
    <OpenForm/>
    <ConfirmDialog/>
    <Tooltips/>
    <ToastList/>
  </div>
}

fn current(section: Str) -> Literal? {
  if (router.segments().first() else "") == section { "page" } else { none }
}

view UndoButtons() {
  <button
    class="ghost icon"
    aria-label="Undo"
    data-tip="Undo the last change"
    disabled={not archive.can_undo}
    on.click={archive.undo_change()}
  >
    <Icon name={icons.undo_2}/>
  </button>
  <button
    class="ghost icon"
    aria-label="Redo"
    data-tip="Redo it"
    disabled={not archive.can_redo}
    on.click={archive.redo_change()}
  >
    <Icon name={icons.redo_2}/>
  </button>
}

view StorageWarnings() {
  live leaving = router.hold_before_leaving(archive.has_save_failed, "Leave without saving?")

  // The browser asks before a reload or a close. Another screen loses nothing, so that goes ahead.
  task allow_other_screens {
    run while @leaving.is_held

    @leaving.go_on()
  }

  if archive.is_unreadable {
    shown = if archive.is_untouched_sample { "the sample archive" } else { "an earlier copy" }
    <p class="alert danger" role="alert">
      <span>
        "The register that was saved in this browser can't be read, so this is {shown}. Restore a backup to carry on. "
        <button class="small" on.click={backups.download_unreadable()}>
          "Download what was saved"
        </button>
      </span>
    </p>
  }
  if archive.has_save_failed {
    <p class="alert danger unsaved" role="alert">
      "This browser couldn't save your latest changes. Download a backup before you close the page."
    </p>
  }
}
