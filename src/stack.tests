test "a stack agrees with a list, and so does each copy that was made of it" (pushes: List<u8?>) {
  var stack = Stack.new<u8>(), list = List<u8>()
  var copies = List<(Stack<u8>, List<u8>)>()
  for push in pushes {
    copies.push((stack, list))
    if push is some(item) {
      stack.push(item)
      list.push(item)
    } else {
      expect stack.pop() == list.pop()
    }
  }

  for edit (copied, items) in copies {
    for _, item in reverse items { expect copied.pop() == item }
    expect copied.pop() is none
  }
}

test "a very tall stack can be dropped" {
  var stack = Stack.new<Int>()
  for item in 0..1_000_000 { stack.push(item) }
  expect stack.pop() == 999_999
}
