// One reel: which of its frames are licensed, and which programs use them.
import ../archive
import ../forms/open_form
import ../layout { Layout }
import ../parts/bar { Bar }
import ../parts/buttons { AddButton }
import ../parts/license_table { LicenseTable }
import ../parts/ruler { Ruler }
import ../rules/drafts { LicenseDraft }
import ../rules/records { LicenseId, Reel, ReelId }
import ../rules/reel_use
import ../rules/spans { Span }
import ../rules/timecode { format_length, format_span }

view ReelPage(id: Int) at "/reels/{id}" in Layout {
  if archive.records.reel(ReelId(id)) is some(reel) {
    <ReelDetails reel={reel}/>
  } else {
    <div class="empty">
      <h1>"This reel isn't in the register"</h1><a href="/reels">"See all reels"</a>
    </div>
  }
}

view ReelDetails(reel: Reel) {
  fn add_license() {
    open_form.show(:license(LicenseDraft.on_reel(LicenseId(archive.new_id()), reel)))
  }

  <title>{reel.title}</title>
  <header>
    <hgroup>
      <h1>{reel.title}</h1>
      <p>
        "Reel {reel.code} · {format_length(reel.length)} · {archive.records.owner(reel.owner)?.name else "Owner unknown"}"
      </p>
    </hgroup>
    <button on.click={open_form.show(:reel(reel.id))}>"Edit details"</button>
    <AddButton on.click={add_license()}>"Add license"</AddButton>
  </header>
  <ReelChart reel={reel}/>
  <section>
    <h2>"Licenses on this reel"</h2>
    <LicenseTable licenses={reel_use.licenses_of(archive.records, reel)}/>
  </section>
}

view ReelChart(reel: Reel) {
  <div class="chart">
    <div class="scale"><Ruler length={reel.length}/></div>
    for license in reel_use.licenses_of(archive.records, reel) {
      <Lane kind="licensed" stretches={[license.frames]} length={reel.length}>
        "License {license.reference}"
      </Lane>
    }
    <Lane
      kind="unlicensed"
      stretches={reel_use.unlicensed(archive.records, reel)}
      length={reel.length}
    >
      "Never licensed"
    </Lane>
    for program in archive.records.programs {
      <Lane
        kind="used"
        stretches={reel_use.frames_used(archive.records, reel, program)}
        length={reel.length}
      >
        "In {program.title}"
      </Lane>
    }
  </div>
}

view Lane(kind: Literal, stretches: List<Span>, length: Int, children: view()) {
  // A narrow bar has no room for its timecodes, and only the unlicensed ones are listed nowhere
  // else.
  live tab_stop: Int? = if kind == "unlicensed" { 0 } else { none }

  if stretches.is_empty() { return }
  <div class="lane {kind}">
    <span>children()</span>
    <div class="track">
      for i, frames in stretches key i {
        <Bar
          span={frames}
          axis={Span { from: 0, to: length }}
          role="img"
          aria-label={format_span(frames)}
          data-tip="{format_span(frames)}"
          tabindex={@tab_stop}
        >
          <span class="timecode">{format_span(frames)}</span>
        </Bar>
      }
    </div>
  </div>
}
