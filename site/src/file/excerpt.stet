// A count of all the rows of some kind, with the first few to show.

const most_listed = 10

pub data Excerpt<T> { count: Size = 0, first: List<T> = [] }

pub fn Excerpt.add<T>(edit self, take item: T) {
  @count += 1
  if @first.size < most_listed { @first.push(item) }
}
