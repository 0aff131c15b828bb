// Keeps scratch space that's costly to make, for cores to use one job after another. A core nearly
// always gets back what it has just had, which is still in its cache.
pub port type Pool<T: Owned> { idle: List<T> = [], made: Size = 0 }

pub fn new<T: Owned>() -> Pool<T> { Pool {} }

// Calls `work` with an idle item, or else a new one. `make` is told how many came before it.
pub fn borrow<T: Owned, R, E>(
  pool: port Pool<T>,
  make: fn(Size) -> T,
  work: fn(edit T) -> R fails E,
) -> R fails E {
  var item = pool.take_idle() else make(pool.count_new())
  result = work(edit item)
  pool.give_back(item)
  result
}

pub fn Pool.take_all(edit self) -> List<T> { @idle.take() }

internal fn Pool.take_idle(edit self) -> T? { @idle.pop() }

internal fn Pool.count_new(edit self) -> Size {
  @made += 1
  @made - 1
}

internal fn Pool.give_back(edit self, take item: T) { @idle.push(item) }
