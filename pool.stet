// Numbers values in the order that they're first seen. Every merging of common parts comes down to
// this.

pub type Pool<T: Key + Copy + Owned> { pub readonly items: List<T>, numbers: Map<T, Size> }
  claim every number, item in @items { @numbers.get(item) == number }
  claim every item, number in @numbers { number < @items.size and @items[number] == item }

pub fn Pool.new() -> Pool<T> { Pool { items: [], numbers: Map() } }

// Returns the item's number, and only stores the item if it's new.
pub fn Pool.add(edit self, item: T) -> Size {
  claim result < @items.size and @items[result] == item
  claim @items == if (old @items).has(item) { old @items } else { old @items + [item] }

  if @numbers.get(item) is some(number) { return number }
  @numbers[item] = @items.size
  @items.push(item)
  @items.size - 1
}
