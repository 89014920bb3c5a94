// Saving the whole register to a file, and replacing it.
import browser
import icons { Icon }
import json
import uploads { FileButton }
import widgets/dialog
import widgets/menus { Popover }
import widgets/toasts
import ./archive
import ./clock
import ./rules/records { Records }
import ./sample
import ./wording

pub view BackupButton() {
  <Popover
    class="ghost"
    aria-label="Backups"
    data-tip="Back up, restore or start over"
    popup_label="Backups"
  >
    view label() {
      <Icon name={icons.archive}/><span class="wide-only">"Backups"</span>
    }
    <div class="stack choices">
      <p class="muted">
        "The register is kept only in this browser, so download a backup now and then."
      </p>
      <button
        disabled={archive.is_unreadable and archive.is_untouched_sample}
        on.click={download()}
      >
        "Download a backup"
      </button>
      <FileButton
        accept=".json,application/json"
        multiple={false}
        on.files={for file in value { restore(file) }}
      >
        "Restore a backup"
      </FileButton>
      <button on.click={replace_with(Records.empty(), "an empty one")}>
        "Start an empty register"
      </button>
      <button on.click={replace_with(sample.archive().records, "the sample archive")}>
        "Load the sample archive"
      </button>
    </div>
  </Popover>
}

pub fn download_unreadable() {
  Files.download(File([archive.saved_text() else return], "unreadable-register-{clock.today}.json"))
}

fn download() {
  Files.download(File([json.encode(archive.records)], "rights-register-{clock.today}.json"))
  menus.close_popover()
}

action restore(file: File) {
  queue if running

  text = await Files.read_text(file) else ""

  // A field that was skipped could be a license's last day.
  found = json.decode_strict<Records>(text) catch _ {
    return refuse("That file isn't a backup of a register.")
  }

  _ = archive.preview(:replace_all(found)) catch fault { return refuse(wording.refusal(fault)) }
  replace_with(found, "that backup")
}

action replace_with(others: Records, name: Text) {
  skip if running

  menus.close_popover()
  detail = if archive.is_unreadable {
    "Download what was saved first, if you may want it. Undo can't bring it back."
  } else {
    "All its records will be replaced, so download a backup first. Undo brings them back only until this page is closed or reloaded, or another tab makes a change."
  }

  if not await dialog.confirm(
    "Replace the register with {name}?",
    detail: detail,
    accept: "Replace",
    is_destructive: true,
  ) {
    return
  }

  archive.apply(:replace_all(others)) catch fault { refuse(wording.refusal(fault)) }
}

fn refuse(reason: Str) {
  toasts.show("Nothing was changed. {reason}", kind: :error, duration: 0s)
}
