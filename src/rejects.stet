// The statements that rule a layout out.

// A number of statements, with the position of the first, so that someone can look at it.
pub data Rejects { count: Int = 0, first: Size? = none }

pub fn Rejects.add(edit self, other: Rejects) {
  @count += other.count
  if other.first is some(position) { @first = min(position, @first else position) }
}
