// Lemmas that other proofs use about the schedule.

part of schedule

// The song that's next stays next when others are released.
//
// `Schedule.next` claims two things that single a song out: nothing outranks it, and it outranks
// all that were planned before it. Releasing songs changes no rank and keeps the order of the rest,
// so both are still true of the same song.
pub proof fn stays_next(before: Schedule, after: Schedule, next: Reservation) {
  require before.is_sound() and before.next() == next and after.reservations.has(next.song.id)
  require after.under_way == before.under_way and after.keeps_order_of(before)
  require every id, kept in after.reservations { before.reservations.get(id) == kept }
  claim after.next() == next

  // Find its place in the old order. It outranks all that come before that.
  ids = before.reservations.keys()
  at = ids.find(next.song.id) else 0
  prove ids[at] == next.song.id
  prove every id in ids[..at] { before.outranks(next, before.reservations[id]) }

  // The new order is the old one filtered, so it begins with what's left of those, and then this
  // song.
  prove ids == ids[..at] + ids[at..]
  filter_join(ids[..at], ids[at..], id => after.reservations.has(id))
  earlier = ids[..at].filter(id => after.reservations.has(id))
  prove ids[at..] == [next.song.id] + ids[at + 1..]
  filter_join([next.song.id], ids[at + 1..], id => after.reservations.has(id))
  prove after.reservations.keys()[..earlier.size] == earlier
  prove after.reservations.keys()[earlier.size] == next.song.id

  // `Schedule.next` speaks of reservations and not of ids, so find the same place among those.
  all = after.reservations.values()
  left = after.reservations.keys()
  prove before.reservations.get(next.song.id) == next
  prove after.reservations.get(next.song.id) == next
  prove every place, id in left { after.reservations.get(id) == all[place] }
  prove all[earlier.size] == next

  // It still outranks all that come before it, since they came before it in the old order too.
  prove every id in earlier { before.outranks(next, before.reservations[id]) }
  prove every place in 0..earlier.size {
    left[place] == earlier[place] and before.reservations.get(earlier[place]) == all[place]
  }

  prove every place in 0..earlier.size { after.outranks(next, all[place]) }

  // Nothing outranked it, and nothing has been added.
  prove every _, other in before.reservations { not before.outranks(other, next) }
  prove every other in all { not after.outranks(other, next) }
}
