// Why adding up stretches that are apart counts each of their centimetres once.
part of coverage

proof fn sum_counts_once(missed: [Stretch], length: Int) {
  require length >= 0 and are_apart(missed) and every stretch in missed { stretch.high <= length }
  decreases missed.size
  claim length - missed.sum(stretch => stretch.high - stretch.low)
    == range_list(0, length).count(centimetre => not covers(missed, centimetre))

  if missed.last() is some(top) {
    lower = missed[..missed.size - 1]
    sum_counts_once(lower, top.low)
    prove range_list(top.low, top.high).count(it => not covers(missed, it)) == 0
    prove range_list(top.high, length).count(it => not covers(missed, it)) == length - top.high
  }
}
