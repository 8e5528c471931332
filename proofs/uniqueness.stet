// Garside's theorem: two normal forms that slide into each other are the same.
//
// `form_of` gives each tangle a form, in a way that's slow but easy to reason about. No slide
// changes it, and for a tangle that spells a normal form, it's that one.

import ../counting { left_overs, rights_come_first }
import ../crossing { Crossing }
import ../layer { Layer, Strands, half_twist, straight }
import ../sliding { Route, Slide, Step, all_fit, inside, leads, left, opposite, slides }
import ../spelling {
  all_spelled, disorder, disorder_falls, far_swaps_commute, first_crossing, near_swaps_commute,
  no_crossing_is_straight, pulling_slides, single_is_one_crossing, spelled, twists, twists_add,
  two_complements_flip,
}
import ../stack { all_have, backlog, is_in_place, is_normal, is_pulled }
import ./merging {
  are_alike, complement_merges, crossing_merges, exchange, full_twist_commutes, merged,
  normal_is_merged, twist_flips, twist_stays_first, without_straight,
}
import ./settling { makes_progress, pulled, settled, some_pull }

part shortest

pub proof fn forms_are_unique(strands: Strands, j: Int, a: [Layer], k: Int, b: [Layer]) {
  require strands >= 2, is_normal(strands, a), is_normal(strands, b)
  require slides(strands, twists(strands, j) + all_spelled(a), twists(strands, k) + all_spelled(b))
  claim j == k and a == b

  sliding_keeps_form(
    strands,
    twists(strands, j) + all_spelled(a),
    twists(strands, k) + all_spelled(b),
  )
  form_reads_back(strands, j, a)
  form_reads_back(strands, k, b)
}

spec data Form { half_twists: Int, layers: List<Layer> }

spec fn form_of(strands: Strands, tangle: [Crossing]) -> Form {
  counted(strands, -added_twists(tangle), merged(strands, lifted(strands, tangle)))
}

// Takes the half twists off the front, and counts them.
spec fn counted(strands: Strands, half_twists: Int, layers: [Layer]) -> Form {
  decreases layers.size

  if layers.size > 0 and layers[0] == half_twist(strands) {
    counted(strands, half_twists + 1, layers[1..])
  } else {
    Form { half_twists, layers }
  }
}

// A tangle as layers. A crossing with the right strand over isn't one, so it gets two half twists
// added. Those can be slid anywhere, so it's enough to remember how many there are.
spec fn lifted(strands: Strands, tangle: [Crossing]) -> [Layer] {
  opaque

  claim all_have(strands, result)

  if tangle.size == 0 { [] } else { lift(strands, tangle[0]) + lifted(strands, tangle[1..]) }
}

spec fn lift(strands: Strands, crossing: Crossing) -> [Layer] {
  if not (0 <= crossing.position < strands - 1) { return [] }
  layer = straight(strands).starts_swapped(crossing.position)
  if crossing.over is :left { [layer] } else { [half_twist(strands), layer.rest_of_twist()] }
}

spec fn added_twists(tangle: [Crossing]) -> Int {
  2 * tangle.count(crossing => crossing.over is :right)
}

proof fn lifting_joins(strands: Strands, a: [Crossing], b: [Crossing]) {
  decreases a.size
  claim lifted(strands, a + b) == lifted(strands, a) + lifted(strands, b)

  if a.size > 0 { lifting_joins(strands, a[1..], b) }
}

proof fn lifting_one(strands: Strands, crossing: Crossing) {
  claim lifted(strands, [crossing]) == lift(strands, crossing)
}

proof fn crossing_lifts(strands: Strands, position: Int, rest: [Crossing], layer: Layer) {
  require 0 <= position < strands - 1, not layer.begins_at(position)
  require are_alike(strands, lifted(strands, rest), [layer])
  claim are_alike(strands, lifted(strands, left(position) + rest), [layer.starts_swapped(position)])

  single = straight(strands).starts_swapped(position)
  start = lifted(strands, left(position) + rest)
  lifting_joins(strands, left(position), rest)
  lifting_one(strands, left(position)[0])
  exchange(strands, start, [single], lifted(strands, rest), [layer], [])
  crossing_merges(strands, position, layer)
}

proof fn nothing_lifts(strands: Strands) {
  claim lifted(strands, []) == [] and are_alike(strands, [], [straight(strands)])
}

proof fn layer_lifts(strands: Strands, layer: Layer) {
  require layer.ends.size == strands
  decreases disorder(layer)
  claim are_alike(strands, lifted(strands, spelled(layer)), [layer])
  claim added_twists(spelled(layer)) == 0

  if first_crossing(layer) is some(position) {
    rest = layer.starts_swapped(position)
    disorder_falls(layer, position)
    layer_lifts(strands, rest)
    crossing_lifts(strands, position, spelled(rest), rest)
    prove rest.starts_swapped(position) == layer
  } else {
    no_crossing_is_straight(layer)
  }
}

proof fn layers_lift(strands: Strands, layers: [Layer]) {
  require all_have(strands, layers)
  decreases layers.size
  claim are_alike(strands, lifted(strands, all_spelled(layers)), layers)
  claim added_twists(all_spelled(layers)) == 0

  if layers.size > 0 {
    first = spelled(layers[0])
    rest = all_spelled(layers[1..])
    start = lifted(strands, all_spelled(layers))
    prove all_spelled(layers) == first + rest
    layer_lifts(strands, layers[0])
    layers_lift(strands, layers[1..])
    lifting_joins(strands, first, rest)
    exchange(strands, start, [], lifted(strands, first), [layers[0]], lifted(strands, rest))
    exchange(strands, start, [layers[0]], lifted(strands, rest), layers[1..], [])
  }
}

// Both sides of a slide that cancels nothing merge into one layer.
proof fn rearranging_lifts(strands: Strands, slide: Slide) {
  require slide.fits(strands), slide is not :cancel(_)
  claim are_alike(strands, lifted(strands, slide.from()), lifted(strands, slide.to()))

  empty = straight(strands)
  if slide is :reorder(a, b) {
    crossing_lifts(strands, a, [], empty)
    crossing_lifts(strands, b, [], empty)
    crossing_lifts(strands, a, left(b), empty.starts_swapped(b))
    crossing_lifts(strands, b, left(a), empty.starts_swapped(a))
    far_swaps_commute(empty, a, b)
  } else if slide is :pass_over(a) {
    b = a + 1
    crossing_lifts(strands, a, [], empty)
    crossing_lifts(strands, b, [], empty)
    crossing_lifts(strands, a, left(b), empty.starts_swapped(b))
    crossing_lifts(strands, b, left(a), empty.starts_swapped(a))
    crossing_lifts(strands, a, left(b) + left(a), empty.starts_swapped(a).starts_swapped(b))
    crossing_lifts(strands, b, left(a) + left(b), empty.starts_swapped(b).starts_swapped(a))
    near_swaps_commute(empty, a, b)
  }
}

proof fn canceling_lifts(strands: Strands, crossing: Crossing) {
  require 0 <= crossing.position < strands - 1

  spec twist = half_twist(strands)
  claim are_alike(strands, lifted(strands, [crossing, opposite(crossing)]), [twist, twist])

  whole = half_twist(strands)
  single = straight(strands).starts_swapped(crossing.position)
  rest = single.rest_of_twist()
  start = lifted(strands, [crossing, opposite(crossing)])
  lifting_joins(strands, [crossing], [opposite(crossing)])
  lifting_one(strands, crossing)
  lifting_one(strands, opposite(crossing))
  if crossing.over is :left {
    twist_flips(strands, single)
    two_complements_flip(single)
    complement_merges(strands, rest)
    exchange(strands, start, [], [single, whole], [whole, single.flipped()], [rest])
    exchange(strands, start, [whole], [single.flipped(), rest], [whole], [])
  } else {
    complement_merges(strands, single)
    exchange(strands, start, [whole], [rest, single], [whole], [])
  }
}

proof fn twist_is_counted(strands: Strands, count: Int, layers: [Layer]) {
  require strands >= 2, all_have(strands, layers)
  claim counted(strands, count, merged(strands, [half_twist(strands)] + layers))
    == counted(strands, count + 1, merged(strands, layers))

  twist_stays_first(strands, layers)
}

proof fn slide_keeps_form(strands: Strands, above: [Crossing], slide: Slide, below: [Crossing]) {
  require slide.fits(strands)
  claim form_of(strands, above + slide.from() + below)
    == form_of(strands, above + slide.to() + below)

  twist = half_twist(strands)
  top = lifted(strands, above)
  bottom = lifted(strands, below)
  start = lifted(strands, above + slide.from() + below)
  lifting_joins(strands, above, slide.from())
  lifting_joins(strands, above + slide.from(), below)
  lifting_joins(strands, above, slide.to())
  lifting_joins(strands, above + slide.to(), below)
  if slide is :cancel(crossing) {
    count = added_twists(above + slide.to() + below)
    prove added_twists(above + slide.from() + below) == count + 2
    nothing_lifts(strands)
    canceling_lifts(strands, crossing)
    full_twist_commutes(strands, top)
    exchange(strands, start, top, lifted(strands, slide.from()), [twist, twist], bottom)
    exchange(strands, start, [], top + [twist, twist], [twist, twist] + top, bottom)
    prove [] + ([twist, twist] + top) + bottom == [twist] + ([twist] + (top + bottom))
    prove lifted(strands, above + slide.to() + below) == top + bottom
    twist_is_counted(strands, -count - 2, [twist] + (top + bottom))
    twist_is_counted(strands, -count - 1, top + bottom)
  } else {
    prove added_twists(above + slide.from() + below) == added_twists(above + slide.to() + below)
    rearranging_lifts(strands, slide)
    exchange(
      strands,
      start,
      top,
      lifted(strands, slide.from()),
      lifted(strands, slide.to()),
      bottom,
    )
  }
}

proof fn steps_keep_form(strands: Strands, steps: [Step], a: [Crossing], b: [Crossing]) {
  require leads(strands, steps, a, b)
  decreases steps.size
  claim form_of(strands, a) == form_of(strands, b)

  if steps.size > 0 {
    slide_keeps_form(strands, steps[0].above, steps[0].slide, steps[0].below)
    steps_keep_form(strands, steps[1..], steps[0].to(), b)
  }
}

proof fn sliding_keeps_form(strands: Strands, a: [Crossing], b: [Crossing]) {
  require slides(strands, a, b)
  claim form_of(strands, a) == form_of(strands, b)

  prove every route: Route {
    if leads(strands, route.steps, a, b) { form_of(strands, a) == form_of(strands, b) }
  } by {
    steps_keep_form(strands, route.steps, a, b)
  }
}

proof fn counting_shifts(strands: Strands, count: Int, layers: [Layer]) {
  decreases layers.size

  spec form = counted(strands, count, layers)
  claim counted(strands, count + 1, layers)
    == Form { half_twists: form.half_twists + 1, layers: form.layers }

  if layers.size > 0 { counting_shifts(strands, count + 1, layers[1..]) }
}

proof fn twist_adds_one(strands: Strands, count: Int, rest: [Crossing]) {
  require strands >= 2

  spec form = form_of(strands, twists(strands, count) + rest)
  claim form_of(strands, twists(strands, count + 1) + rest)
    == Form { half_twists: form.half_twists + 1, layers: form.layers }

  twist = half_twist(strands)
  tangle = twists(strands, count) + rest
  twists_add(strands, 1, count)
  inside(strands, [], spelled(twist) + twists(strands, count), twists(strands, count + 1), rest)
  sliding_keeps_form(strands, spelled(twist) + tangle, twists(strands, count + 1) + rest)
  layer_lifts(strands, twist)
  lifting_joins(strands, spelled(twist), tangle)
  exchange(
    strands,
    lifted(strands, spelled(twist) + tangle),
    [],
    lifted(strands, spelled(twist)),
    [twist],
    lifted(strands, tangle),
  )
  prove added_twists(spelled(twist) + tangle) == added_twists(tangle)
  twist_is_counted(strands, -added_twists(tangle), lifted(strands, tangle))
  counting_shifts(strands, -added_twists(tangle), merged(strands, lifted(strands, tangle)))
}

proof fn form_reads_back(strands: Strands, half_twists: Int, layers: [Layer]) {
  require strands >= 2, is_normal(strands, layers)
  decreases half_twists.abs()
  claim form_of(strands, twists(strands, half_twists) + all_spelled(layers))
    == Form { half_twists, layers }

  if half_twists > 0 {
    form_reads_back(strands, half_twists - 1, layers)
    twist_adds_one(strands, half_twists - 1, all_spelled(layers))
  } else if half_twists < 0 {
    form_reads_back(strands, half_twists + 1, layers)

    // Adding a half twist gives that form, so this one has one fewer.
    twist_adds_one(strands, half_twists, all_spelled(layers))
  } else {
    layers_lift(strands, layers)
    normal_is_merged(strands, layers)
    prove if layers.size > 0 { is_in_place(strands, layers, 0) }
  }
}
