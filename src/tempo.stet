// Which tempos can follow each other.

import ./songs { Tempo }

// A deck's pitch control usually reaches this far.
const max_stretch_percent = 8

const max_tempo = Int(u16.max_value())

// Whether one song can be mixed into the other on the beat.
pub fn blends(a: Tempo, b: Tempo) -> Bool {
  claim result == (is_near(a, b) or is_near(2 * a, b) or is_near(a, 2 * b))

  distance(a, b) <= 1
}

spec fn is_near(a: Int, b: Int) -> Bool { 100 * a <= 108 * b and 100 * b <= 108 * a }

// Roughly how many blends it takes to get from one tempo to the other. Half and double time share a
// beat, so 70 is no distance from 140.
pub fn distance(a: Tempo, b: Tempo) -> Int {
  slow = Int(min(a, b))
  fast = Int(max(a, b))
  min(stretches(slow, fast), stretches(2 * slow, fast))
}

fn stretches(a: Int, b: Int) -> Int {
  require 1 <= a <= 2 * max_tempo and 1 <= b <= max_tempo

  (100 * (a - b).abs()).ceil_div(max_stretch_percent * min(a, b))
}

test blends {
  100, 100 => true
  100, 108 => true
  108, 100 => true
  100, 109 => false
  70, 140  => true
  151, 70  => true
  152, 70  => false
  70, 130  => true
  70, 129  => false
  90, 128  => false
}

test distance {
  70, 140 => 0
  90, 97  => 1
  90, 104 => 2
  90, 120 => 5
}
