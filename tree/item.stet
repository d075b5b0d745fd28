// What the list holds, and what it means for an item to be visible.

// A higher number is more important.
pub type Importance = Int where 0 <= it <= 255

// The least importance that's shown. So 0 shows everything, and 256 or more shows nothing.
pub type Threshold = Size

pub data Item<T: Owned> { value: T, importance: Importance }

pub fn Item.is_visible(self, threshold: Threshold) -> Bool { @importance >= threshold }

// How many of the items are visible. Claims use this, and it shares nothing with the code.
pub spec fn count_visible<T: Owned>(items: [Item<T>], threshold: Int) -> Int {
  items.count(item => item.importance >= threshold)
}
