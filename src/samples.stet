// The latest measurements of one duration, in microseconds.

const window = 32

pub type Samples { recent: List<Size> = [] }

pub fn Samples.new() -> Samples { Samples {} }

pub fn Samples.add(edit self, sample: Size) {
  if @recent.size == window { _ = @recent.remove(0) }
  @recent.push(sample)
}

pub fn Samples.median(self) -> Size? { @recent.sorted().get(@recent.size / 2) }

// A time that will seldom be exceeded, or 0 if there are no samples. Once there are a few, the
// longest is left out, so that a single stall doesn't spoil the plans that follow it.
pub fn Samples.cautious(self) -> Size {
  if @recent.is_empty() { return 0 }
  @recent.sorted()[@recent.size - if @recent.size < 4 { 1 } else { 2 }]
}
