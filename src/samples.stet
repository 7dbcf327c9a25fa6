// The latest real lines behind a template.

const max_samples = 100
const max_sample_bytes = 4096

// `number` is the line's place among all that were counted, from 1. `cut_bytes` is how much of its
// end wasn't kept.
pub data Sample { number: Size, text: Text, cut_bytes: Size }

pub type Samples { pub readonly latest: Deque<Sample> = Deque() }

pub fn Samples.new() -> Samples { Samples {} }

pub fn Samples.record(edit self, number: Size, line: [u8]) {
  if @latest.size == max_samples { @latest.pop_front() }
  kept = if line.size > max_sample_bytes {
    line[..max_sample_bytes].trim_partial_char()
  } else {
    line
  }

  @latest.push_back(Sample { number, text: kept.utf8_lossy(), cut_bytes: line.size - kept.size })
}

pub fn Samples.absorb(edit self, take other: Samples) {
  var both = replace(edit @latest, Deque()).into_list() + other.latest.into_list()
  both.sort_by(sample => sample.number)
  @latest = Deque.of(both.split_off(max(both.size - max_samples, 0)))
}
