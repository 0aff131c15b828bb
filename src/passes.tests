const mebibyte = 1 << 20
const rows_in_mebibyte = mebibyte / row_bytes

// Small buckets, whose rows take this many MiB in all.
fn buckets_of(mebibytes: Size) -> List<Size> { List.filled(4 * mebibytes, rows_in_mebibyte / 4) }

fn rooms_in_mebibytes(sizes: [Size], memory: Size) -> List<Int> {
  plan(sizes, memory * mebibyte).map(pass => pass.room / rows_in_mebibyte)
}

test "the rows get seven eighths of the memory" {
  expect rooms_in_mebibytes(buckets_of(60), 32) == [28, 28, 28]
  expect rooms_in_mebibytes(buckets_of(1500), 128) == List.filled(14, 112)
}

test "no more is taken than the rows need, or above 64 MiB, than eight passes do" {
  expect rooms_in_mebibytes([], 1024) == []
  expect rooms_in_mebibytes(buckets_of(10), 1024) == [10]
  expect rooms_in_mebibytes(buckets_of(100), 1024) == [64, 64]
  expect rooms_in_mebibytes(buckets_of(1500), 1024) == List.filled(8, 200)
}

test "the list of rows shrinks while a large bucket is sorted" {
  sizes = buckets_of(56) + [16 * rows_in_mebibyte] + buckets_of(50)
  expect rooms_in_mebibytes(sizes, 64) == [56, 20, 56]
}

test "a bucket that's over the limit doesn't take the other passes over it" {
  sizes = [100 * rows_in_mebibyte] + buckets_of(56)
  expect rooms_in_mebibytes(sizes, 64) == [100, 56]
}
