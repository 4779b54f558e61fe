test "wherever the coin and the camera are, the pause's banner is clear of the coin and the hats" {
  for brim_line in 218..=684 {
    for coin_line in -500..=300 {
      top = pause_top(coin_line, brim_line)
      expect 16 <= top <= screen_height - 56 and top + 56 <= brim_line - 9
      expect top > coin_line or top + 56 <= coin_line - 11
    }
  }
}
