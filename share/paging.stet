// Anyone can add anyone to a hearing, so the lists on a person's first screen come a page at a
// time.

pub const page_size = 12

pub type PageNumber = Int where 1 <= it <= 1_000_000

pub data Paged<T> { items: List<T>, has_more: Bool }

pub fn page_of<T: Copy + Owned>(all: [T], number: PageNumber) -> Paged<T> {
  claim result.items.size <= page_size

  (from, to) = ((number - 1) * page_size, number * page_size)
  Paged { items: all[min(from, all.size)..min(to, all.size)], has_more: to < all.size }
}
