import ./samples { FewPids, Row, build }

test "reverting a change gives back the earlier machine, with its processes in order" (
  earlier_rows: List<Row>,
  later_rows: List<Row>,
  ended: FewPids,
) {
  (before, _) = build(earlier_rows)
  var (after, _) = build(later_rows)
  after.fork(ended, 4)
  _ = after.end_process(ended)

  reverted = after.reverted(after.change_since(before))
  expect reverted == before and reverted.names.keys() == [1, 2, 3]
}
