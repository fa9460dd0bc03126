// Values that come and go, each under a small number that's reused once its value is removed.

pub type Slab<T: Owned> { pub readonly slots: List<T?>, vacant: List<Int> }
  claim every slot in @vacant { 0 <= slot < @slots.size and @slots[slot] is none }
  claim every j in 0..@vacant.size {
    every i in 0..j { @vacant[i] != @vacant[j] }
  }

pub spec fn Slab.get(self, slot: Int) -> T? {
  if 0 <= slot < @slots.size { @slots[slot] } else { none }
}

pub fn Slab.new() -> Slab<T> { Slab { slots: [], vacant: [] } }

pub fn Slab.add(edit self, take value: T) -> Int {
  claim 0 <= result <= old @slots.size and (old self).get(result) is none
  claim identical(
    @slots,
    if result < old @slots.size {
      (old @slots).with_item_at(result, some(old value))
    } else {
      old @slots + [some(old value)]
    },
  )

  if @vacant.pop() is some(slot) {
    @slots[slot] = value
    return slot
  }

  @slots.push(value)
  @slots.size - 1
}

pub fn Slab.at(self, slot: Int) -> edit T { @slots[slot] else panic("the slot is in use") }

pub fn Slab.remove(edit self, slot: Int) -> T {
  claim identical((old self).get(slot), some(result))
  claim identical(@slots, (old @slots).with_item_at(slot, none))

  @vacant.push(slot)
  @slots[slot].take() else panic("the slot is in use")
}
