// A list whose copies share what they have in common. It's stored in chunks, and a change copies
// only its own chunk, so undo can keep every version of a large outline.

const chunk_size = 64

pub type SharedList<T: Copy + Owned + Equal> {
  pub readonly size: Size = 0,
  chunks: List<Frozen<List<T>>> = [],
}
  claim @chunks.size == (@size + chunk_size - 1) / chunk_size
  claim every at, chunk in @chunks { chunk.value.size == min(@size - at * chunk_size, chunk_size) }

// The plain list that this stands for.
pub spec fn SharedList.all(self) -> [T] {
  opaque

  claim result.size == @size

  range_list(0, @size).map(index => @chunks[index / chunk_size].value[index % chunk_size])
}

// How a list is cut into chunks depends only on its size.
pub proof fn same_items_are_equal<T: Copy + Owned + Equal>(a: SharedList<T>, b: SharedList<T>) {
  require a.all() == b.all()

  claim a == b

  prove every at, chunk in a.chunks {
    every index, value in chunk.value { value == b.chunks[at].value[index] }
  } by {
    prove a.all()[at * chunk_size + index] == b.all()[at * chunk_size + index]
  }
}

pub fn SharedList.new<T: Copy + Owned + Equal>() -> SharedList<T> { SharedList {} }

pub fn SharedList.at(self, index: Size) -> read T {
  require index < @size
  claim identical(result, @all()[index])

  @chunks[index / chunk_size].value[index % chunk_size]
}

pub fn SharedList.push(edit self, take value: T) {
  claim identical(@all(), (old self).all() + [old value])

  if @size % chunk_size == 0 { @chunks.push(Frozen.of(List<T>())) }
  @chunks[@size / chunk_size].edit_value(chunk => chunk.push(value))
  @size += 1
}

// Stores a value, and returns the one that was there.
pub fn SharedList.exchange(edit self, index: Size, take value: T) -> T {
  require index < @size
  claim identical(result, (old self).all()[index])
  claim identical(@all(), (old self).all().with_item_at(index, old value))

  @chunks[index / chunk_size].edit_value(chunk => replace(edit chunk[index % chunk_size], value))
}

// Changes every value, with one pass over each chunk. One that comes out the same stays shared.
pub fn SharedList.map(self, change: fn(T) -> T) -> SharedList<T> {
  claim result.all() == @all().map(value => change(value))

  chunks = @chunks.map(chunk => {
    values = chunk.value.map(value => change(value))
    if values == chunk.value { chunk } else { Frozen.of(values) }
  })

  SharedList { size: @size, chunks }
}

test "a change to a copy leaves the original alone" (size: u8, index: u8) {
  var original = SharedList.new<Int>()
  for number in 0..=Int(size) { original.push(number) }
  changed = Int(index) % original.size
  var later = copy original
  expect later.exchange(changed, -1) == changed
  later.push(-2)
  expect later.at(original.size) == -2
  for at in 0..original.size {
    expect original.at(at) == at and later.at(at) == if at == changed { -1 } else { at }
  }
}

test "a map changes every value, and leaves the original alone" (size: u8, from: u8) {
  var original = SharedList.new<Int>()
  for number in 0..Int(size) { original.push(number) }
  mapped = original.map(number => if number < from { number } else { -number })
  expect mapped.size == original.size
  for at in 0..original.size {
    expect original.at(at) == at and mapped.at(at) == if at < from { at } else { -at }
  }
}
