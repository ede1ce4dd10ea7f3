test deal {
  [5]                         => [5]
  [2, 1]                      => [1, 2]
  [3, 1, 3, 1]                => [1, 3, 1, 3]
  [1, 2, 3, 4, 5, 6, 7]       => [4, 6, 2, 7, 3, 5, 1]
  [9, 8, 7, 6, 5, 4, 3, 2, 1] => [5, 7, 2, 8, 3, 6, 1, 9, 4]
}

test "from 20 tracks on, the share at or below each length is within 0.15 of the list's" {
  for size in 1..=300 {
    dealt = deal(List.filled_by(size, rank => rank + 1))
    var counts = List.filled(size, 0)
    for tracks in 1..=size + 20 {
      counts[dealt[(tracks - 1) % size] - 1] += 1
      if tracks < 20 { continue }

      var begun = 0
      for rank, count in counts {
        begun += count
        expect 100 * (begun * size - (rank + 1) * tracks).abs() <= 15 * tracks * size
      }
    }
  }
}
