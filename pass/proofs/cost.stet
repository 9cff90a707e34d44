// Why the closed forms give the same sums as going through the lengths one by one.

part of cost

spec fn count_for(length: Int, stride: Stride) -> Int { length * stride % 0x1_0000 / stride }

proof fn laps_add_up(end: End, stride: Stride, copies: Copies) {
  claim trips_in_laps(end, stride, copies)
    == range_list(0, end).sum(length => count_for(length, stride) / copies)
  claim 0 <= trips_in_laps(end, stride, copies) * copies <= end * 0x1_0000

  if end > 0 {
    laps_add_up(end - 1, stride, copies)
    one_more_length(Word(end - 1), stride, copies)
  }
}

proof fn one_more_count(count: Word, copies: Copies) {
  claim trips_below(count + 1, copies) == trips_below(count, copies) + count / copies

  most = count / copies
  if count % copies == copies - 1 {
    prove (count + 1) / copies == most + 1 and (count + 1) % copies == 0
    prove (most + 1) * most / 2 == most * (most - 1) / 2 + most
  } else {
    prove (count + 1) / copies == most and (count + 1) % copies == count % copies + 1
  }
}

proof fn one_more_length(length: Word, stride: Stride, copies: Copies) {
  claim trips_in_laps(length + 1, stride, copies)
    == trips_in_laps(length, stride, copies) + count_for(length, stride) / copies

  (count, laps) = (count_for(length, stride), length * stride / 0x1_0000)
  one_more_count(Word(count), copies)
  if length * stride % 0x1_0000 + stride < 0x1_0000 {
    // The next row is on the same lap.
    prove (length + 1) * stride / 0x1_0000 == laps and count_for(length + 1, stride) == count + 1
  } else {
    // This row is the last of its lap.
    prove (length + 1) * stride / 0x1_0000 == laps + 1 and count_for(length + 1, stride) == 0
    prove count == lap_of(stride) or count == lap_of(stride) - 1
  }
}
