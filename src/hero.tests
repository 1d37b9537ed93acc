import random

test "gliding is the same as moving, from anywhere in any level" (seed: u64) {
  var rng = random.new(seed), state: Memory = [0; memory.size]
  state[game.level] = u8(rng.below(level.levels.size))
  var player = Hero {
    x: 24 + rng.below(level.width - 48),
    y: rng.below(level.height + 300) - 300,
    speed_x: rng.below(29) - 14,
    speed_y: rng.below(51) - 22,
    is_on_ground: false,
    last_pad: 0,
  }

  for _ in 0..200 {
    held = if rng.below(5) == 0 { Buttons(rng.below(64)) } else { player.last_pad }
    expected = player.moved(held, level.current(state))
    var has_jumped = false
    player = player.glided(held, terrain.current(state), () => { has_jumped = true })
    expect player == expected.hero and has_jumped == expected.has_jumped
    if player.has_fallen() { break }
  }
}
