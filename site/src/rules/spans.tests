type Small = Int where 0 <= it <= 12

fn span(from: Int, to: Int) -> Span { Span { from, to } }

expect span(0, 10).without([]) == [span(0, 10)]
expect span(0, 10).without([span(5, 10), span(0, 5)]).is_empty()
expect span(0, 10).without([span(6, 20), span(-3, 5)]) == [span(5, 6)]
expect span(0, 10).without([span(4, 4)]) == [span(0, 10)]
expect not span(0, 5).overlaps(span(5, 9))

test "what's left is each number that's in no hole" (ends: List<(Small, Small)>) {
  holes = ends.map(((from, to)) => span(from, to))
  left = span(2, 10).without(holes)
  for n in 0..=12 {
    is_left = 2 <= n < 10 and not holes.any(hole => hole.has(n))
    expect left.count(part => part.has(n)) == if is_left { 1 } else { 0 }
  }
}
