part of silences

proof fn are_neighbors(start: Moment, end: Moment, times: [Moment]) {
  require start < end, times.has(start), times.has(end)
  require every j in 0..times.size {
    every i in 0..j { times[i] <= times[j] }
  }

  require every time in times { time <= start or end <= time }
  claim any j in 1..times.size { times[j - 1] == start and times[j] == end }
}
