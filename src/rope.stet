// The eight ropes, which are known by their numbers.

pub const last_rope = 8
pub type Rope = Int where 1 <= it <= last_rope

pub fn meters_of(rope: Rope) -> Int { 15 + 5 * rope }
