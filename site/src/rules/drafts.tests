import ./fixtures { span, streaming }
import ./terms { years }

test "a last day counts unless perpetuity is ticked, and a blank one never means forever" {
  fixed = RightsDraft.of(streaming([:japan], years(2020, 2030)))
  expect fixed.read() == :complete(streaming([:japan], years(2020, 2030)))
  expect RightsDraft { ..fixed, is_perpetual: true }.read()
    == :complete(streaming([:japan], years(2020, none)))
  expect RightsDraft { ..fixed, last: none }.read() is :incomplete(_)
}

test "a stretch may be its source's last frame, but not the one after" {
  last_frame = StretchDraft { from: "00:00:03:24", to: "4" }
  expect last_frame.read(0, 100) == :complete(span(99, 100))
  expect last_frame.read(0, 99) == :incomplete("The source ends at 00:00:03:24.")
}

test "a stretch counts from its source's start, and can't begin a frame before it" {
  typed = StretchDraft { from: "01:00:00:00", to: "01:00:04:00" }
  expect typed.read(90_000, 100) == :complete(span(0, 100))
  expect typed.read(90_001, 100) == :incomplete("The source starts at 01:00:00:01.")
  expect typed.read(89_999, 100) == :incomplete("The source ends at 01:00:03:24.")
}
