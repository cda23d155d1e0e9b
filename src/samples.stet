// The latest measurements of one duration, in microseconds.

const window = 32

pub type Samples { recent: List<Size> = [] }

pub fn Samples.new() -> Samples { Samples {} }

pub fn Samples.add(edit self, sample: Size) {
  if @recent.size == window { _ = @recent.remove(0) }
  @recent.push(sample)
}

pub fn Samples.median(self) -> Size? { @recent.sorted().get(@recent.size / 2) }
