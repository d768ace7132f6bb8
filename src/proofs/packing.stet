// Why the search finds a packing whenever there is one.
part of packing

// ## Subsets, which have a bit for each run

spec fn has_run(subset: Int, run: Int) -> Bool {
  opaque
  0 <= subset < 1 << max_runs and 0 <= run < max_runs and (subset & (1 << run)) != 0
}

spec fn with_run(subset: Int, run: Int) -> Int {
  opaque
  if 0 <= subset < 1 << max_runs and 0 <= run < max_runs { subset | (1 << run) } else { 0 }
}

spec fn without_run(subset: Int, run: Int) -> Int {
  opaque
  if 0 <= subset < 1 << max_runs and 0 <= run < max_runs { subset ^ (1 << run) } else { 0 }
}

proof fn count_subsets(count: Int) {
  require 0 <= count <= max_runs
  claim 1 <= 1 << count <= 1 << max_runs
  claim every run in 0..max_runs { has_run((1 << count) - 1, run) == (run < count) }
  claim every run in 0..max_runs { not has_run(0, run) }
}

proof fn add_run(subset: Int, run: Int, count: Int) {
  require 0 <= run < count <= max_runs, 0 <= subset < 1 << count, subset < 1 << max_runs
  claim with_run(subset, run) == (subset | (1 << run))
  claim subset <= with_run(subset, run) < 1 << count
  claim if with_run(subset, run) != subset {
    has_run(with_run(subset, run), run) and without_run(with_run(subset, run), run) == subset
  }
}

proof fn remove_run(subset: Int, run: Int) {
  require has_run(subset, run)
  claim without_run(subset, run) == (subset ^ (1 << run))
  claim 0 <= without_run(subset, run) < subset
  claim with_run(without_run(subset, run), run) == subset
  claim every other in 0..max_runs {
    has_run(without_run(subset, run), other) == (has_run(subset, other) and other != run)
  }
}

proof fn has_some_run(subset: Int, count: Int) {
  require 0 <= count <= max_runs, 0 < subset < 1 << count, subset < 1 << max_runs
  claim any run in 0..max_runs { run < count and has_run(subset, run) }
}

// ## The tables

// From position `first` on, `ends` is what `earliest_ends` returns.
spec fn are_earliest(is_free: [Bool], length: Int, ends: [Int], first: Int) -> Bool {
  ends.size == is_free.size + 1
    and first >= 0
    and (every from in first..ends.size {
      ends[from] == ends.size
        or (from + length <= ends[from] and is_gap(is_free, ends[from] - length, length))
    })
    and every from in first..ends.size {
      every start in from..is_free.size {
        if is_gap(is_free, start, length) { ends[from] <= start + length }
      }
    }
}

spec fn are_positions(ends: [List<Int>], never_ends: Int) -> Bool {
  every list in ends {
    list.size == never_ends and every end in list { 0 <= end <= never_ends }
  }
}

// Each end that's been found is that of a subset below `done`, followed by one more run.
spec fn is_reached(
  ends: [List<Int>],
  never_ends: Int,
  best_end: [Int],
  last_run: [u8],
  done: Int,
) -> Bool {
  last_run.size == best_end.size
    and best_end.get(0) == 0
    and (every end in best_end { 0 <= end <= never_ends })
    and every subset in 1..best_end.size {
      run = Int(last_run[subset])
      rest = without_run(subset, run)
      best_end[subset] == never_ends
        or (run < ends.size
          and has_run(subset, run)
          and 0 <= rest < min(done, subset)
          and ends[run].get(best_end[rest]) == best_end[subset])
    }
}

// No run that's been tried after a subset would give an earlier end than the one that's been found.
spec fn is_least(
  ends: [List<Int>],
  never_ends: Int,
  best_end: [Int],
  done: Int,
  runs_done: Int,
) -> Bool {
  every subset, from in best_end {
    every run, list in ends {
      larger = with_run(subset, run)
      if (subset < done or (subset == done and run < runs_done))
          and from != never_ends
          and larger != subset {
        0 <= from < list.size and 0 <= larger < best_end.size and best_end[larger] <= list[from]
      }
    }
  }
}

// The runs that aren't `left` have been packed, from position `from` on.
spec fn is_packed_after(
  is_free: [Bool],
  lengths: [Size],
  starts: [Size],
  left: Int,
  from: Int,
) -> Bool {
  starts.size == lengths.size
    and (every run, start in starts {
      has_run(left, run) or (start >= from and is_gap(is_free, start, lengths[run]))
    })
    and every run, start in starts {
      every other, other_start in starts {
        has_run(left, run)
          or has_run(left, other)
          or run == other
          or start + lengths[run] <= other_start
          or other_start + lengths[other] <= start
      }
    }
}

// If some packing has all of a subset's runs end by `limit`, the search finds an end that's no
// later. The run that ends last comes after all the others, which by induction end in time for it.
proof fn ends_in_time(
  is_free: [Bool],
  lengths: [Size],
  starts: [Size],
  ends: [List<Int>],
  best_end: [Int],
  subset: Int,
  limit: Int,
) {
  require lengths.size <= max_runs, every length in lengths { length > 0 }
  require is_packing(is_free, lengths, starts), ends.size == lengths.size
  require every run, list in ends { are_earliest(is_free, lengths[run], list, 0) }
  require best_end.size == 1 << lengths.size, best_end.get(0) == 0
  require is_least(ends, is_free.size + 1, best_end, best_end.size, 0)
  require 0 <= subset < best_end.size, 0 <= limit <= is_free.size
  require every run, start in starts {
    if has_run(subset, run) { start + lengths[run] <= limit }
  }

  claim best_end[subset] <= limit
  decreases limit

  if subset == 0 { return }
  has_some_run(subset, lengths.size)
  last = range_list(0, starts.size)
    .first_where(run => has_run(subset, run) and starts[run] + lengths[run] == limit)
  if last is some(run) {
    remove_run(subset, run)
    ends_in_time(is_free, lengths, starts, ends, best_end, without_run(subset, run), starts[run])
  } else {
    ends_in_time(is_free, lengths, starts, ends, best_end, subset, limit - 1)
  }
}
