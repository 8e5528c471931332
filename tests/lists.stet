// Ways to write and to generate lists of crossings. This isn't a .tests file, so that the programs
// in test/ and bench/ can import it too.

import braids { Crossing, left_over, right_over }

// Reads crossings such as "L0 R1", which is `left_over(0)` and then `right_over(1)`.
pub fn listed(text: Str) -> List<Crossing> {
  text.words().map(name => {
    position = name[1..].to_int() else panic("no position in {name}")
    if name.starts_with("L") { left_over(position) } else { right_over(position) }
  })
}
