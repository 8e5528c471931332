// Sliding only adds or removes crossings in opposite pairs.

part of counting

pub proof fn sliding_keeps_balance(strands: Int, a: [Crossing], b: [Crossing]) {
  require slides(strands, a, b)
  claim balance(a) == balance(b)

  prove every route: Route {
    if leads(strands, route.steps, a, b) { balance(a) == balance(b) }
  } by {
    steps_keep_balance(strands, route.steps, a, b)
  }
}

proof fn steps_keep_balance(strands: Int, steps: [Step], a: [Crossing], b: [Crossing]) {
  require leads(strands, steps, a, b)
  decreases steps.size
  claim balance(a) == balance(b)

  if steps.size > 0 {
    slide = steps[0].slide
    prove balance(slide.from()) == balance(slide.to())
    steps_keep_balance(strands, steps[1..], steps[0].to(), b)
  }
}
