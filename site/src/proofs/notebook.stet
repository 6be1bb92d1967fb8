part of notebook

proof fn first_pushes_can_be_made(dealt: Tile, pushes: [Push], count: Int) {
  require can_be_pushed(dealt, pushes) and 0 <= count <= pushes.size
  claim can_be_pushed(dealt, pushes[..count])

  if count < pushes.size {
    first_pushes_can_be_made(dealt, pushes[..pushes.size - 1], count)
  }
}
