// The positions from `from` up to, but not including, `to`, which all hold the same kind of thing.
pub data Run<T> { from: Int, to: Int, kind: T }

// Groups equal neighbors. Positions are counted from `start`.
pub fn runs<T: Equal + Copy>(kinds: [T], start: Size = 0) -> List<Run<T>> {
  claim every run in result { is_run_of(run, kinds, start) }
  claim every at in start..start + kinds.size { result.count(run => run.from <= at < run.to) == 1 }
  claim are_in_order(result) and are_apart(result)

  var found = List<Run<T>>(), from = 0
  while from < kinds.size {
    invariant every run in found { is_run_of(run, kinds, start) and run.to <= start + from }

    var to = from + 1
    while to < kinds.size and kinds[to] == kinds[from] { to += 1 }
    found.push(Run { from: start + from, to: start + to, kind: kinds[from] })
    from = to
  }

  found
}

// A run holds one kind, and can't be made longer at either end.
spec fn is_run_of<T: Equal + Copy>(run: Run<T>, kinds: [T], start: Int) -> Bool {
  start <= run.from < run.to <= start + kinds.size
    and every at in run.from..run.to { kinds[at - start] == run.kind }
    and (run.from == start or kinds[run.from - 1 - start] != run.kind)
    and (run.to == start + kinds.size or kinds[run.to - start] != run.kind)
}

pub spec fn are_in_order<T>(found: [Run<T>]) -> Bool {
  every i in 1..found.size { found[i - 1].to == found[i].from }
}

pub spec fn are_apart<T>(found: [Run<T>]) -> Bool {
  every later in 0..found.size {
    every earlier in 0..later { found[earlier].to <= found[later].from }
  }
}

expect runs(List<Bool>()).is_empty()

expect runs([7, 7, 1, 7], start: 10).map(run => (run.from, run.to, run.kind))
  == [(10, 12, 7), (12, 13, 1), (13, 14, 7)]
