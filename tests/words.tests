// Ways to write and to generate lists of crossings.

import braids { Braid, Crossing, left_over, right_over }

// Reads the notation of the textbooks, where k is left_over(k - 1), and -k undoes it.
pub fn word(letters: [Int]) -> List<Crossing> {
  letters.map(k => if k > 0 { left_over(k - 1) } else { right_over(-k - 1) })
}

pub fn braid(strands: Size, letters: [Int]) -> Braid { Braid.of(strands, word(letters)) }
