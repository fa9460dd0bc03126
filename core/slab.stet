// Values that come and go, each under a small number that's reused once its value is removed.

pub type Slab<T: Owned> { slots: List<T?>, vacant: List<Int> }

pub fn Slab.new() -> Slab<T> { Slab { slots: [], vacant: [] } }

pub fn Slab.add(edit self, take value: T) -> Int {
  if @vacant.pop() is some(slot) {
    @slots[slot] = value
    return slot
  }

  @slots.push(value)
  @slots.size - 1
}

pub fn Slab.at(self, slot: Int) -> edit T { @slots[slot] else panic("the slot is in use") }

pub fn Slab.remove(edit self, slot: Int) -> T {
  @vacant.push(slot)
  @slots[slot].take() else panic("the slot is in use")
}
