// Why the seeds that stay in a tray and its parts come to those that were sown in it.
part of division

// The seeds of those of the first `count` trays that were divided from `parent`.
spec fn moved_from(trays: [Tray], parents: [Size?], parent: Int, count: Int) -> Int {
  require parents.size == trays.size and count <= trays.size
  claim result >= 0

  if count <= 0 { return 0 }
  is_part = parents[count - 1] is some(from) and from == parent
  moved_from(trays, parents, parent, count - 1) + if is_part { trays[count - 1].seeds } else { 0 }
}

// If the chosen trays include the parts and the parent of each, what left them is what their parts
// got.
proof fn moves_cancel(trays: [Tray], parents: [Size?], is_chosen: [Bool], count: Int) {
  require parents.size == trays.size and is_chosen.size == trays.size and 0 <= count <= trays.size
  require every at, link in parents {
    if link is some(parent) { parent < trays.size and is_chosen[parent] == is_chosen[at] }
  }

  claim range_list(0, trays.size)
      .sum(at => if is_chosen[at] { moved_from(trays, parents, at, count) } else { 0 })
    == range_list(0, count)
      .sum(at => if is_chosen[at] and parents[at] is not none { Int(trays[at].seeds) } else { 0 })

  if count > 0 {
    moves_cancel(trays, parents, is_chosen, count - 1)
    if parents[count - 1] is some(parent) {
      sum_differs_at(
        range_list(0, trays.size),
        parent,
        at => if is_chosen[at] { moved_from(trays, parents, at, count) } else { 0 },
        at => if is_chosen[at] { moved_from(trays, parents, at, count - 1) } else { 0 },
      )
    } else {
      sum_same(
        range_list(0, trays.size),
        at => if is_chosen[at] { moved_from(trays, parents, at, count) } else { 0 },
        at => if is_chosen[at] { moved_from(trays, parents, at, count - 1) } else { 0 },
      )
    }
  }
}

spec fn follows_links(trays: [Tray], written: [Tray], parents: [Size?]) -> Bool {
  parents.size == trays.size and written.size == trays.size and every at, tray in trays {
    tray.seeds == written[at].seeds
      and tray.moved == moved_from(written, parents, at, trays.size)
      and match parents[at] {
        some(parent) =>
          tray.divided_from is not none and parent < trays.size and tray.root == trays[parent].root
        none => tray.divided_from is none and tray.root == at
      }
  }
}

proof fn chosen_keep_what_was_sown(
  trays: [Tray],
  written: [Tray],
  parents: [Size?],
  is_chosen: [Bool],
) {
  require follows_links(trays, written, parents) and is_chosen.size == trays.size
  require every at, link in parents {
    if link is some(parent) { is_chosen[parent] == is_chosen[at] }
  }

  spec all = range_list(0, trays.size)
  claim all.sum(at => if is_chosen[at] { trays[at].kept() } else { 0 })
    == all.sum(at => if is_chosen[at] and trays[at].divided_from is none {
      Int(trays[at].seeds)
    } else {
      0
    })

  moves_cancel(written, parents, is_chosen, trays.size)
}

proof fn family_keeps_what_was_sown(trays: [Tray], written: [Tray], parents: [Size?], root: Int) {
  require follows_links(trays, written, parents)
    and 0 <= root < trays.size
    and trays[root].divided_from is none
  claim family(trays, root).sum(at => trays[at].kept()) == trays[root].seeds

  spec all = range_list(0, trays.size)
  spec is_chosen = trays.map(tray => tray.root == root)
  chosen_keep_what_was_sown(trays, written, parents, is_chosen)
  sum_differs_at(
    all,
    root,
    at => if is_chosen[at] and trays[at].divided_from is none { Int(trays[at].seeds) } else { 0 },
    _ => 0,
  )
  filter_sum(all, at => trays[at].root == root, at => trays[at].kept())
}

proof fn sheet_keeps_what_was_sown(trays: [Tray], written: [Tray], parents: [Size?]) {
  require follows_links(trays, written, parents)
  claim trays.sum(tray => tray.kept()) == seeds_sown_in(trays)

  chosen_keep_what_was_sown(trays, written, parents, trays.map(_ => true))
}

proof fn linked_trays_are_traced(trays: [Tray], written: [Tray], parents: [Size?]) {
  require follows_links(trays, written, parents)
  require every tray in trays {
    tray.moved <= tray.seeds
      and tray.root < trays.size
      and (tray.moved == 0 or tray.ungerminated is none)
  }

  claim are_traced(trays)

  sheet_keeps_what_was_sown(trays, written, parents)
  prove every root in 0..trays.size {
    if trays[root].divided_from is none {
      family(trays, root).sum(at => trays[at].kept()) == trays[root].seeds
    }
  } by {
    family_keeps_what_was_sown(trays, written, parents, root)
  }
}

spec fn seeds_in(observations: [Observation]) -> Int {
  observations.sum(observation => observation.seeds())
}

proof fn pieces_hold_their_seeds(trays: [Tray], pieces: [Tally], members: [Int]) {
  require are_pieces(trays, pieces) and every at in members { 0 <= at < trays.size }
  claim seeds_in(members.flat_map(at => pieces[at].observations))
      + members.sum(at => Int(pieces[at].ungerminated))
    == members.sum(at => trays[at].kept())

  if members.size > 0 {
    pieces_hold_their_seeds(trays, pieces, members[..members.size - 1])
  }
}

// Two lists that are in order of date, and have the same dates, have them in the same places.
proof fn dates_line_up(ones: [Observation], others: [Observation]) {
  require every at in 1..ones.size { ones[at - 1].date < ones[at].date }
  require every at in 1..others.size { others[at - 1].date < others[at].date }
  require every date: Date {
    ones.any(one => one.date == date) == others.any(other => other.date == date)
  }

  claim have_same_dates(ones, others)

  if (ones.last(), others.last()) is (some(last), some(rival)) {
    (earlier, before) = (ones[..ones.size - 1], others[..others.size - 1])
    prove every one in earlier { one.date < last.date }
    prove every other in before { other.date < rival.date }
    prove others.any(other => other.date == last.date) and ones.any(one => one.date == rival.date)
    dates_line_up(earlier, before)
  }
}

proof fn joined_dates_line_up(pieces: [Tally], rivals: [Tally], members: [Int]) {
  require pieces.size == rivals.size and every at in members { 0 <= at < pieces.size }
  require every at, piece in pieces { have_same_dates(piece.observations, rivals[at].observations) }
  claim have_same_dates(
    members.flat_map(at => pieces[at].observations),
    members.flat_map(at => rivals[at].observations),
  )

  if members.size > 0 {
    joined_dates_line_up(pieces, rivals, members[..members.size - 1])
  }
}

proof fn regrouped_alike(
  trays: [Tray],
  root: Int,
  pieces: [Tally],
  one: Tally,
  rivals: [Tally],
  other: Tally,
) {
  require pieces.size == trays.size and rivals.size == trays.size and 0 <= root < trays.size
  require is_regrouped(trays, pieces, root, one) and is_regrouped(trays, rivals, root, other)
  require every at, piece in pieces { have_same_dates(piece.observations, rivals[at].observations) }
  claim one.is_like(other)

  joined_dates_line_up(pieces, rivals, family(trays, root))
  dates_line_up(one.observations, other.observations)
}

// Pieces that have the same dates regroup into tallies that differ only in their counts.
pub proof fn regroupings_are_alike(
  trays: [Tray],
  pieces: [Tally],
  ones: [Tally],
  rivals: [Tally],
  others: [Tally],
) {
  require is_regrouping(trays, pieces, ones) and is_regrouping(trays, rivals, others)
  require every at, piece in pieces { have_same_dates(piece.observations, rivals[at].observations) }
  claim are_alike(ones, others)

  prove every at, root in sown_among(trays, trays.size) { ones[at].is_like(others[at]) } by {
    regrouped_alike(trays, root, pieces, ones[at], rivals, others[at])
  }
}

proof fn regrouped_adds_no_date(trays: [Tray], pieces: [Tally], root: Int, tally: Tally) {
  require pieces.size == trays.size and 0 <= root < trays.size
  require is_regrouped(trays, pieces, root, tally)
  claim every found in tally.observations {
    any piece in pieces { piece.observations.any(one => one.date == found.date) }
  }

  spec joined = family(trays, root).flat_map(at => pieces[at].observations)
  prove every found in tally.observations { joined.any(one => one.date == found.date) }
}

pub proof fn regrouping_adds_no_date(trays: [Tray], pieces: [Tally], tallies: [Tally]) {
  require is_regrouping(trays, pieces, tallies)
  claim every tally in tallies {
    every found in tally.observations {
      any piece in pieces { piece.observations.any(one => one.date == found.date) }
    }
  }

  prove every at, root in sown_among(trays, trays.size) {
    every found in tallies[at].observations {
      any piece in pieces { piece.observations.any(one => one.date == found.date) }
    }
  } by {
    regrouped_adds_no_date(trays, pieces, root, tallies[at])
  }
}
