import cores
import tasks

locked port Notebooks = Pool<List<Int>>

test "jobs that overlap never share an item, and no item is lost" {
  simulate(() => {
    with Notebooks = new() {
      _ = cores.map([0, 1, 2, 3, 4, 5], job => {
        borrow(
          Notebooks,
          _ => [],
          (edit notes) => {
            notes.push(job)
            _ = tasks.sleep(1ms)
            expect notes.last() == job
          },
        )
      })

      expect Notebooks.take_all().flatten().sorted() == [0, 1, 2, 3, 4, 5]
    }
  })
}
