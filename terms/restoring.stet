// Terms for the claims about restoring a history. None of this is compiled.

part of repair

// An entry with no id may be anywhere.
pub spec fn may_be_at<J: Job>(entry: Entry<J>, place: Int) -> Bool {
  entry.id is none or entry.id == place
}

pub spec fn can_restore<J: Job>(start: Map<J.Key, J.Value>, entries: [Entry<J>]) -> Bool {
  all_reads_hold(start, entries)
    and every place, entry in entries { may_be_at(entry, place) and entry.books().are_sound(place) }
}

// Whether `entries` are the `given` ones, each with its place as its id.
pub spec fn are_numbered<J: Job>(entries: [Entry<J>], given: [Entry<J>]) -> Bool {
  entries.size == given.size
    and every id, entry in given { identical(entries[id], Entry { ..entry, id }) }
}
