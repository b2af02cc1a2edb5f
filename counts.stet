// A number of steps, random numbers, nodes or edges, or a limit on one. Unlike a Size, it can be as
// large as any Int, so `Int.max_value()` can stand for no limit.
pub type Count = Int where it >= 0
