// One reel: which of its frames are licensed, and which programs use them.
import ../archive
import ../forms/open_form
import ../layout { Layout }
import ../parts/bar { Bar }
import ../parts/buttons { AddButton }
import ../parts/license_table { LicenseTable }
import ../parts/ruler { Ruler }
import ../rules/license_draft { LicenseDraft }
import ../rules/records { LicenseId, Reel, ReelId }
import ../rules/reel_use
import ../rules/spans { Span }
import ../rules/timecode { format_span }
import ../wording

view ReelPage(id: Int) at "/reels/{id}" in Layout {
  if archive.records.reel(ReelId(id)) is some(reel) {
    <ReelDetails reel={reel}/>
  } else {
    <div class="empty">
      <h1>"This reel isn't in the register"</h1><a href="/reels">"See all reels"</a>
    </div>
  }
}

view ReelDetails(reel: Reel) {
  fn add_license() {
    open_form.show(:license(LicenseDraft.on_reel(LicenseId(archive.new_id()), reel)))
  }

  <title>{reel.title}</title>
  <header>
    <hgroup>
      <h1>{reel.title}</h1>
      <p>
        "Reel {reel.code} · {wording.extent(reel.length, reel.start)} · {archive.records.owner(reel.owner)?.name else "Owner unknown"}"
      </p>
    </hgroup>
    <button on.click={open_form.show(:reel(reel.id))}>"Edit details"</button>
    <AddButton on.click={add_license()}>"Add license"</AddButton>
  </header>
  <ReelChart reel={reel}/>
  <section>
    <h2>"Licenses on this reel"</h2>
    <LicenseTable licenses={reel_use.licenses_of(archive.records, reel)}/>
  </section>
}

view ReelChart(reel: Reel) {
  <div class="chart">
    <div class="scale"><Ruler start={reel.start} length={reel.length}/></div>
    for license in reel_use.licenses_of(archive.records, reel) {
      <Lane kind="licensed" stretches={[license.frames]} reel={reel}>
        "License {license.reference}"
      </Lane>
    }
    <Lane kind="unlicensed" stretches={reel_use.unlicensed(archive.records, reel)} reel={reel}>
      "Never licensed"
    </Lane>
    for program in archive.records.programs {
      <Lane
        kind="used"
        stretches={reel_use.frames_used(archive.records, reel, program)}
        reel={reel}
      >
        "In {program.title}"
      </Lane>
    }
  </div>
}

view Lane(kind: Literal, stretches: List<Span>, reel: Reel, children: view()) {
  // A narrow bar has no room for its timecodes, and only the unlicensed ones are listed nowhere
  // else.
  live tab_stop: Int? = if kind == "unlicensed" { 0 } else { none }

  if stretches.is_empty() { return }
  <div class="lane {kind}">
    <span>children()</span>
    <div class="track">
      for i, frames in stretches key i {
        label = format_span(frames, reel.start)
        <Bar
          span={frames}
          axis={Span { from: 0, to: reel.length }}
          role="img"
          aria-label={label}
          data-tip="{label}"
          tabindex={@tab_stop}
        >
          <span class="timecode">{label}</span>
        </Bar>
      }
    </div>
  </div>
}
