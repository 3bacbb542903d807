// Terms for comparing what two Glasses learn. If they learn alike, they still do after the same
// step, whatever their toolbars and verdicts.

part of palmrest

// Both have the same belief about the hand, and the same contacts to learn from.
internal spec fn learn_alike(one: Glass, other: Glass) -> Bool {
  identical(one.handedness, other.handedness) and have_same_traces(one.tracks, other.tracks)
}

// The same contacts have been measured the same, whatever their verdicts. They're in the same order
// too, since that settles a tie between two palms.
spec fn have_same_traces(one: Tracks, other: Tracks) -> Bool {
  are_same_traces(one.entry_list(), other.entry_list())
}

spec fn are_same_traces(
  one: [MapEntry<ContactId, Track>],
  other: [MapEntry<ContactId, Track>],
) -> Bool {
  one.size == other.size and every at, entry in one {
    entry.key == other[at].key and identical(entry.value.trace, other[at].value.trace)
  }
}

// Lemmas.

proof fn positions_agree(one: Tracks, other: Tracks, id: ContactId) {
  require have_same_traces(one, other)

  claim one.position(id) == other.position(id)
  claim identical(one.get(id)?.trace, other.get(id)?.trace)
}

proof fn removals_agree(one: Tracks, other: Tracks, id: ContactId) {
  require have_same_traces(one, other)

  claim are_same_traces(
    map_without_key(one.entry_list(), id),
    map_without_key(other.entry_list(), id),
  )
}

internal proof fn lifts_agree(one: Glass, other: Glass, id: ContactId, time: Duration?) {
  require learn_alike(one, other)

  claim learn_alike(one.after_lift(id, time), other.after_lift(id, time))

  // A lift is a removal, before which its time passes if it has one.
  if time is some(now) {
    removals_agree(one.after_time(:tablet(now)).tracks, other.after_time(:tablet(now)).tracks, id)
  } else {
    removals_agree(one.tracks, other.tracks, id)
  }
}

proof fn landings_agree(one: Glass, other: Glass, time: Duration, contact: Contact) {
  require learn_alike(one, other) and contact.is_valid()
  require not one.tracks.has(contact.id) and not other.tracks.has(contact.id)

  claim learn_alike(one.after_landing(time, contact), other.after_landing(time, contact))
}

proof fn measures_agree(one: Glass, other: Glass, contact: Contact) {
  require learn_alike(one, other) and contact.is_valid()
  require one.tracks.has(contact.id) and other.tracks.has(contact.id)

  claim learn_alike(one.measured(contact), other.measured(contact))
}

internal proof fn touches_agree(one: Glass, other: Glass, time: Duration, contact: Contact) {
  require learn_alike(one, other)

  claim learn_alike(one.after_touch(time, contact), other.after_touch(time, contact))

  if not contact.is_valid() { return }
  positions_agree(one.tracks, other.tracks, contact.id)
  if one.tracks.has(contact.id) {
    measures_agree(one.without_stale_pen(time), other.without_stale_pen(time), contact)
  } else {
    landings_agree(one.without_stale_pen(time), other.without_stale_pen(time), time, contact)
  }
}

internal proof fn pens_agree(one: Glass, other: Glass, time: Duration, pen: Pen) {
  require learn_alike(one, other)

  claim learn_alike(one.after_pen(time, pen), other.after_pen(time, pen))

  // The hand is learned from the traces alone.
  prove identical(traces_of(one.tracks), traces_of(other.tracks))
}
