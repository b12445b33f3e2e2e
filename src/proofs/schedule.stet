// The lemmas behind the claims in schedule.stet.
part of schedule

proof fn multiples_are_apart(low: Int, high: Int, step: Int) {
  require 0 <= low < high, step > 0, low % step == 0, high % step == 0
  claim high >= low + step
}
