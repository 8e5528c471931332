// The braids and the lists that the tests are run on.

import braids { Braid, Crossing, Side, left_over, right_over }
import random
import ./lists { listed, random_crossings }

pub fn braid(strands: Size, crossings: Str) -> Braid { Braid.of(strands, listed(crossings)) }

// Every list of at most `length` crossings.
pub fn all_words(strands: Size, length: Size) -> List<List<Crossing>> {
  var words: List<List<Crossing>> = [[]], at = 0
  while at < words.size and words[at].size < length {
    for position in 0..strands - 1 {
      words.push(words[at] + [left_over(position)])
      words.push(words[at] + [right_over(position)])
    }

    at += 1
  }

  words
}

type Strands = Int where 2 <= it <= 7
type Picks = List<(u8, Side)> where it.size <= 20

// A generated list of crossings. It's short, since the model's loops grow exponentially.
pub data Sample { strands: Strands, picks: Picks }

pub fn Sample.crossings(self) -> List<Crossing> {
  @picks.map(((pick, over)) => Crossing { position: Int(pick) % (@strands - 1), over })
}

type MoreStrands = Int where 2 <= it <= 10
type Length = Int where 33 <= it <= 140
type Kinds = Int where 1 <= it <= 40

// A generated list that `Braid.of` has to halve, up to three times over. It repeats a few kinds of
// crossing or many, so that some lists are lopsided and some mostly cancel.
pub data LongSample { strands: MoreStrands, length: Length, kinds: Kinds, seed: u64 }

pub fn LongSample.crossings(self) -> List<Crossing> { from_kinds(@seed, @strands, @kinds, @length) }

type ManyStrands = Int where 13 <= it <= 40

// A generated list on so many strands that `Braid.of` moves crossings in bulk.
pub data WideSample { strands: ManyStrands, kinds: Kinds, seed: u64 }

pub fn WideSample.crossings(self) -> List<Crossing> { from_kinds(@seed, @strands, @kinds, 40) }

// Draws `count` kinds of crossing, and then a list of just those.
fn from_kinds(seed: u64, strands: Size, count: Size, length: Size) -> List<Crossing> {
  var rng = random.new(seed)
  kinds = random_crossings(edit rng, strands, count)
  List.filled_by(length, _ => kinds[rng.below(kinds.size)])
}
