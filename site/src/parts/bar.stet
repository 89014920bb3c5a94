// A bar on a timeline, whether of frames or of days.
import ../rules/spans { Span }

// How far along the axis a number is, from 0 to 100.
pub fn percent(n: Int, axis: Span) -> F64 { F64(n - axis.from) * 100.0 / F64(axis.size()) }

// Its parent has to be positioned, and stands for the whole axis.
pub view Bar(span: Span, axis: Span, children: view(), ...div) {
  live left = percent(span.from, axis)
  live width = percent(span.to, axis) - @left

  <div class="bar" style.left="{@left.round_to(2)}%" style.width="{@width.round_to(2)}%" ...>
    children()
  </div>
}
