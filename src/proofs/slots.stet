// What follows from putting copies in the first good slots.
part of slots

// A section has as many copies as its good slots allow, up to `copies`.
pub proof fn good_slots_are_filled(
  pieces: [Piece],
  quotas: [Quota],
  is_bad: [Bool],
  numbers: [u8?],
  quota: Int,
  end: Int,
) {
  require are_numbered(pieces, quotas, is_bad, numbers)
  require 0 <= quota < quotas.size, 0 <= end <= pieces.size
  claim copies_held(pieces[..end], numbers, quota)
    == min(good_slots(pieces[..end], quota, is_bad), quotas[quota].copies)
  decreases end

  if end > 0 {
    good_slots_are_filled(pieces, quotas, is_bad, numbers, quota, end - 1)
  }
}

// A failure outside the slots leaves every copy in its slot.
pub proof fn other_failures_change_nothing(
  pieces: [Piece],
  quotas: [Quota],
  is_bad: [Bool],
  numbers: [u8?],
  failed: Int,
) {
  require 0 <= failed < is_bad.size, not is_in_slot(pieces, failed)
  require are_numbered(pieces, quotas, is_bad, numbers), has_enough_slots(pieces, quotas, is_bad)

  spec now_bad = is_bad.with_item_at(failed, true)
  claim are_numbered(pieces, quotas, now_bad, numbers) and has_enough_slots(pieces, quotas, now_bad)
}

// No board's table is larger than one that lists every copy.
pub proof fn table_fits(pieces: [Piece], quotas: [Quota], is_bad: [Bool], numbers: [u8?]) {
  require are_slots_sound(pieces, quotas, is_bad.size),
    are_numbered(pieces, quotas, is_bad, numbers)
  claim layout_table.table_size(pieces, numbers) <= layout_table.full_table_size(pieces, quotas)

  prove every at, quota in quotas { copies_held(pieces, numbers, at) <= quota.copies } by {
    good_slots_are_filled(pieces, quotas, is_bad, numbers, at, pieces.size)
  }

  room = quotas.map(quota => quota.copies * entry_size(quota.name, quota.length))
  entries_fit(pieces, quotas, numbers, room, is_bad.size)
}

// `room` has the bytes that each quota's entries may take.
proof fn entries_fit(
  pieces: [Piece],
  quotas: [Quota],
  numbers: [u8?],
  room: [Int],
  block_count: Int,
) {
  require are_slots_sound(pieces, quotas, block_count), room.size == quotas.size
  require every at, quota in quotas {
    copies_held(pieces, numbers, at) * entry_size(quota.name, quota.length) <= room[at]
  }

  claim layout_table.table_size(pieces, numbers)
    <= layout_table.full_table_size(pieces, []) + room.sum()
  decreases pieces.size

  piece = pieces.last() else return
  last = pieces.size - 1
  if piece.role is :slot(quota) and numbers.get(last) is some(some(_)) {
    less = room.with_item_at(quota, room[quota] - entry_size(piece.name, piece.need.size()))
    entries_fit(pieces[..last], quotas, numbers, less, block_count)
  } else {
    entries_fit(pieces[..last], quotas, numbers, room, block_count)
  }
}
