// A stack whose copies share their items, so a copy costs the same however many there are.
pub type Stack<T: Copy + Owned> { top: Frozen<Layer<T>>? = none }

type Layer<T: Copy + Owned> { item: T, below: Stack<T> }

// The items, from the first that was pushed to the last.
pub spec fn Stack.items(self) -> [T] {
  layer = @top else return []
  layer.below.items() + [layer.item]
}

pub fn Stack.new<T: Copy + Owned>() -> Stack<T> {
  claim result.items().is_empty()

  Stack {}
}

pub fn Stack.push(edit self, take item: T) {
  claim identical(@items(), (old self).items() + [old item])

  @top = Frozen.of(Layer { item, below: Stack { top: @top.take() } })
}

pub fn Stack.pop(edit self) -> T? {
  claim match result {
    some(item) => identical((old self).items(), @items() + [item])
    none => (old self).items().is_empty() and @items().is_empty()
  }

  Layer { item, below } = (try @top.take()).into_owned()
  self = below
  item
}
