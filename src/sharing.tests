import ./samples { FewPids, Row, at, build, place_of, three_processes, to }

test "a shared page counts once, and is freed with its last user" {
  var machine = three_processes()
  machine.map(at(2, [1, 1, 1]), to(0))
  machine.map(at(1, [0, 0, 0]), to(0))
  machine.map(at(1, [0, 0, 1]), to(2))

  expect machine.mappers(0) == [at(1, [0, 0, 0]), at(2, [1, 1, 1])]
  expect machine.users() == [:several, :nobody, :only(1), :nobody]
  expect machine.pages_in_use() == 2
  expect machine.end_process(1) == [2]
  expect machine.end_process(3).is_empty()
  expect machine.end_process(2) == [0]
  expect machine.pages_in_use() == 0
}

test "a page that one process maps twice is freed, and only once" {
  var machine = three_processes()
  machine.map(at(1, [0, 0, 0]), to(1))
  machine.map(at(1, [1, 0, 0]), to(1))

  expect machine.mappers(1).size == 2 and machine.pages_in_use() == 1
  expect machine.end_process(1) == [1]
}

test "sharing agrees with a plain list as processes end" (rows: List<Row>, ended: List<FewPids>) {
  (built, kept) = build(rows)
  var machine = built, left = kept
  for pid in ended {
    in_order = left.sorted_by(row => (row.pid, row.number))
    var expected = List<Page>(), in_use = 0
    for page in 0..4 {
      mappers = in_order.filter(row => row.page == page)
      expect machine.mappers(page) == mappers.map(row => place_of(row.pid, row.number))
      expect machine.pages_of(pid).has(page) == mappers.any(row => row.pid == pid)
      expect machine.pages_with_other_processes(pid).has(page)
        == (mappers.any(row => row.pid == pid) and mappers.any(row => row.pid != pid))
      if mappers.is_empty() { continue }
      in_use += 1
      if mappers.all(row => row.pid == pid) { expected.push(page) }
    }

    expect machine.pages_in_use() == in_use
    expect machine.end_process(pid) == expected
    expect machine.pages_in_use() == in_use - expected.size
    left.retain(row => row.pid != pid)
  }
}
