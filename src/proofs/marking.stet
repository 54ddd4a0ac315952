// Counts marks.
part of marking

proof fn one_mark_for_each_pair(marks: [Mark], pairs: [Pair]) {
  require runs_forward(pairs), every pair in pairs { pair.written < marks.size }
  require every at, mark in marks {
    is_in_place(mark) == any pair in pairs { pair.written == at }
  }

  decreases marks.size

  claim marks.count(is_in_place) == pairs.size

  if marks.size > 0 {
    last = marks.size - 1
    if pairs.size > 0 and pairs[pairs.size - 1].written == last {
      one_mark_for_each_pair(marks[..last], pairs[..pairs.size - 1])
    } else {
      one_mark_for_each_pair(marks[..last], pairs)
    }
  }
}

proof fn only_order_is_charged(marks: [Mark]) {
  require every mark in marks { mark is :paired(partner) and partner.slip is none }

  claim every kind: Kind {
    kind == :capital
      or marks.count(mark => mark.is_charged_for(kind))
        == if kind == :order { marks.size - marks.count(is_in_place) } else { 0 }
  }
}
