part of trimming

proof fn leaders_are_longest(frame: Frame, stresses: Stresses, order: [Size]) {
  decreases order.size
  require stresses.are_of(frame), are_ranked(frame, order)
  claim every bar in leaders(stresses.space, order) {
    order.has(bar) and not is_critical(frame, bar)
  }

  claim are_ranked(frame, leaders(stresses.space, order))
    and can_lose(frame, leaders(stresses.space, order))
  claim every bar in order {
    leaders(stresses.space, order).has(bar) or must_stay(frame, leaders(stresses.space, order), bar)
  }

  if order.size > 0 {
    (earlier, last) = (order[..order.size - 1], order[order.size - 1])
    leaders_are_longest(frame, stresses, earlier)
    taken = leaders(stresses.space, earlier)
    prove every bar in taken { bar < frame.bars.size and is_preferred(frame, bar, last) }
    stresses.tell(frame, taken, last)
    if is_critical_without(frame, taken, last) {
      prove must_stay(frame, taken, last)
    } else {
      one_more_goes(frame, taken, last)
    }
  }
}

proof fn one_more_goes(frame: Frame, taken: [Size], last: Size) {
  require last < frame.bars.size, not taken.has(last)
  require can_lose(frame, taken), not is_critical_without(frame, taken, last)
  claim can_lose(frame, taken + [last]) and not is_critical(frame, last)
  claim every bar in 0..frame.bars.size {
    if must_stay(frame, taken, bar) { must_stay(frame, taken + [last], bar) }
  }
}
