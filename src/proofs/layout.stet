// What a draft becomes, and why no line has two captions.

part of layout

spec fn are_booked(captions: [Caption], bookings: [Booking]) -> Bool {
  bookings.size == captions.size and every index, caption in captions {
    bookings[index] == Booking { frames: caption.frames, spot: caption.blocks }
  }
}

spec fn Draft.became(self, caption: Caption, is_named: Bool, area: Rect) -> Bool {
  caption.line == @line
    and @fit(is_named) is :fits(request)
    and caption.frames == request.frames
    and suits(caption.blocks, request, area)
}

spec fn Draft.was_refused(
  self,
  omission: Omission,
  is_named: Bool,
  captions: [Caption],
  area: Rect,
  gap: Int,
) -> Bool {
  omission.line == @line and match @fit(is_named) {
    :blank => false
    :unfit(reason) => omission.reason == reason
    :fits(request) =>
      omission.reason is :no_room and is_crowded_out(@line, request, captions, area, gap)
  }
}

proof fn counted_once(captions: [Caption], line_count: Int) {
  require every caption in captions { caption.line < line_count }
  require every line in 0..line_count { captions.count(caption => caption.line == line) <= 1 }
  claim have_different_lines(captions)

  if captions.last() is some(last) {
    spec others = captions[..captions.size - 1]

    prove every line in 0..line_count {
      if last.line == line {
        every other in others { other.line != line }
      }
    }

    counted_once(others, line_count)
  }
}
