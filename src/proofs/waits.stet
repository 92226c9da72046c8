part of waits

pub proof fn count_of_run(stamps: [Moment], start: Int, end: Int, counts: fn(Moment) -> Bool) {
  require 0 <= start <= end <= stamps.size
  require every i, stamp in stamps { counts(stamp) == (start <= i < end) }
  claim stamps.count(counts) == end - start

  if stamps.size > 0 {
    last = stamps.size - 1
    count_of_run(stamps[..last], min(start, last), min(end, last), counts)
  }
}
