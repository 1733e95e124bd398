// Some frames of a loop, from the first to the last. If the first is greater, they run over the
// seam.
import ./track { Length }

pub data FrameRange { first: Size, last: Size }

pub FrameRange is Shown {
  fn text(self) -> Text { "{@first}-{@last}" }
}

pub FrameRange is FromText {
  misfit = "must be two whole numbers, such as 12-36"

  fn read(text: Str) -> FrameRange? {
    (first, last) = text.cut('-')
    FrameRange { first: try parse_frame(first), last: try parse_frame(try last) }
  }
}

fn parse_frame(digits: Str) -> Size? { Size.of(try digits.parse_digits(10)) }

pub fn FrameRange.fits(self, length: Length) -> Bool { @first < length and @last < length }

pub fn FrameRange.has(self, frame: Int) -> Bool {
  if @first <= @last { @first <= frame <= @last } else { frame >= @first or frame <= @last }
}

// Counts the steps from the first frame to the last.
pub fn FrameRange.width(self, length: Length) -> Int { (@last - @first).floor_mod(length) }

// Counts the steps from one of its frames to the nearer end.
pub fn FrameRange.depth(self, frame: Int, length: Length) -> Int {
  min((frame - @first).floor_mod(length), (@last - frame).floor_mod(length))
}
