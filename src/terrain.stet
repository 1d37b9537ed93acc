// What a quiet turn needs to know about a level, worked out when the editor is built.
import ./enemy { Enemy }
import ./game
import ./hero
import ./level { Level }
import ./memory { Memory }
import ./tables

// What's around the hero, which is the same at each x in a strip 8 across. There's a bit for each
// row of tiles.
pub data Strip {
  sides: [u32; 2],  // What's solid at the hero's right, and at the left.
  items: u32,       // Where something may be touched, or a fall may have gone too far.
  camera: i32,
}

pub inline fn Strip.solids(self) -> u32 { @sides[0] | @sides[1] }

// Where an enemy turns back.
pub data Patrol { left: i16, right: i16 }

pub inline fn Patrol.step(self, walker: Enemy) -> Enemy {
  var speed = walker.speed
  if not @left <= Int(walker.x) + speed <= @right { speed = -speed }

  Enemy { ..walker, x: walker.x + speed, speed }
}

pub data Terrain { strips: [Strip; level.width / 8], patrols: List<Patrol> }

const terrains: List<Terrain> = level.levels.map(surveyed)

pub fn current(state: Memory) -> read Terrain { terrains[state[game.level]] }

fn surveyed(stage: Level) -> Terrain {
  deep = level.row_bit(level.height + 64) | level.row_bit(level.height + 128)
  strips: [Strip; level.width / 8] = tables.of(index => Strip {
    sides: [solids_at(stage, 8 * index + 24), solids_at(stage, 8 * index - 24)],
    items: stage.items[index / 8] | deep,
    camera: i32(hero.camera_at(8 * index)),
  })

  var patrols = List<Patrol>()
  for address in game.enemies..enemy.end(stage.loaded) by enemy.size {
    start = Enemy.read(stage.loaded, address)
    left = turning_point(start, stage)
    patrols.push(Patrol {
      left,
      right: turning_point(Enemy { ..start, x: left, speed: -start.speed }, stage),
    })
  }

  Terrain { strips, patrols }
}

// The level's edges are walls of any height.
fn solids_at(stage: Level, x: Int) -> u32 { stage.solids.get(x >> 6) else u32.max_value() }

fn turning_point(start: Enemy, stage: Level) -> i16 {
  var walker = copy start
  while walker.walked(stage.loaded).speed == start.speed { walker = walker.walked(stage.loaded) }
  walker.x
}
