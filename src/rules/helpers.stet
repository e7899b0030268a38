// What the rules of several sections share. In all of them, `old_row` and `new_row` are one row
// before and after a change, and are none where there's no such row.
part of state

// Whether two lists are the same, but for one item at the end of the first.
fn has_one_more<T: Equal>(longer: [T], shorter: [T]) -> Bool {
  longer.size == shorter.size + 1 and longer[..shorter.size] == shorter
}

// The last item of a list that has grown.
fn added<T: Copy + Owned>(earlier: [T], later: [T]) -> T? {
  if later.size > earlier.size { later.last() } else { none }
}

fn is_officer(tx: Tx) -> Bool { tx.role >= Role.officer.rank() }

// The rules judge every partner's rows, so they read each one as its owner.
fn opened<T: Copy + Owned>(row: Private<T>?) -> T? {
  stored = try row
  stored.read(private_rows.read_as(stored.owner))
}
