// When each outlet is open in all the territories that were asked for.
import ../parts/bar { Bar, percent }
import ../rules/outlets { Outlet }
import ../rules/rights { Rights, Showing, any_includes }
import ../rules/spans { Span, any_has }
import ../rules/terms { Term, all_time }
import ../wording

// The years to draw, which leave room on both sides of the term.
fn years_around(term: Term) -> (Int, Int) {
  last = max(term.last?.year else 0, term.first.year + 10)
  (max(term.first.year - 8, 0), min(last + 3, 9999))
}

fn round_years(first: Int, last: Int) -> List<Int> {
  step = [5, 10, 25, 100, 500].first_where(it => it * 6 > last - first) else 2000
  List.filled_by(last - first, i => first + 1 + i).filter(year => year % step == 0)
}

fn open_days(outlet: Outlet, request: Rights, windows: [Rights]) -> List<Span> {
  // An outlet is shown as open just on the days when it's open in every requested territory.
  claim every day: Int {
    any_has(result, day)
      == (all_time.has(day) and every territory in request.territories {
        any_includes(windows, Showing { territory, outlet, day })
      })
  }

  ever = Rights { ..request, outlets: [outlet], term: terms.from_days(all_time) }
  ever.days_covered_by(windows)
}

pub view Calendar(request: Rights, windows: List<Rights>) {
  live shown = years_around(request.term)
  live axis = terms.years(@shown.0, @shown.1).days()

  <div class="calendar">
    <div class="ruler" aria-hidden="true">
      for year in round_years(@shown.0, @shown.1) {
        <span style.left="{percent(terms.years(year, year).days().from, @axis).round_to(2)}%">
          "{year}"
        </span>
      }
    </div>
    for outlet in Outlet.all {
      <OutletLane
        outlet={outlet}
        open={open_days(outlet, request, windows)}
        request={request}
        axis={@axis}
      />
    }
  </div>
}

view OutletLane(outlet: Outlet, open: List<Span>, request: Rights, axis: Span) {
  <div class="outlet" data-outlet={outlet}>
    <p>
      <span>{outlet.label}</span>
      <small>
        if open.is_empty() {
          "no window"
        } else {
          {open.map(days => wording.term(terms.from_days(days))).join("; ")}
        }
      </small>
    </p>
    <div class="track">
      for days in open if days.overlaps(axis) key days.from {
        <Bar class="open" span={days.within(axis)} axis={axis}/>
      }
      if request.outlets.has(outlet) {
        <Bar class="wanted" span={request.term.days().within(axis)} axis={axis}/>
      }
    </div>
  </div>
}
