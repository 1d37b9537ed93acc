; The built-in game. Cross three levels, and press Up at each one's door.
;
; Positions are in sixteenths of a pixel, so a tile is 64 across. A creature's x is its middle, and
; its y is just below its feet. A turn that takes more than a frame's cycles runs into the next
; frame, which then never reads the pad. That happens in a crowd, and while a level loads.
;
; For speed, turn.stet has a translation of a turn, which replay.tests compares with this.

; Work RAM
level = 0x00
coins = 0x02
banked_coins = 0x04       ; the coins from earlier levels, which a death doesn't take
deaths = 0x06
hero_x = 0x08
hero_y = 0x0a
speed_x = 0x0c
speed_y = 0x0e
on_ground = 0x10
faces_left = 0x12
last_pad = 0x14
tune_clock = 0x16
finish_frame = 0x18       ; 32 bits
enemies_end = 0x1c
enemies = 0x20            ; three words each: x, y and speed, which is 0 once it's squashed

left = 1
right = 2
up = 4
down = 8
button_a = 16
button_b = 32

sky = '.'                 ; tiles with lower numbers are solid
level_size = 960
level_width = 6144
level_height = 640
last_level = 3
music = channels
effect = channels+8
noise = channels+16

; ---- Loading a level
load_level:
  set r1, 0
  storeb r1, sprite_count
  store r1, scroll
  store r1, speed_x
  store r1, speed_y
  store r1, on_ground
  store r1, faces_left
  load r1, banked_coins
  store r1, coins
  load r5, level
  loadb r1, r5+sky_colors
  storeb r1, sky_color
  mul r5, level_size
  add r5, levels
  set r6, map
  set r7, enemies
  set r2, 64
load_row:
  set r1, 32
load_tile:
  loadb r3, r5
  beq r3, '@', place_hero
  bne r3, 'e', put_tile
  store r1, r7
  store r2, r7+2
  set r3, -4
  store r3, r7+4
  add r7, 6
  jump put_sky
place_hero:
  store r1, hero_x
  store r2, hero_y
put_sky:
  set r3, sky
put_tile:
  storeb r3, r6
  add r5, 1
  add r6, 1
  add r1, 64
  blt r1, level_width, load_tile
  add r2, 64
  blt r2, level_height+1, load_row
  store r7, enemies_end

; ---- One turn. The hero is in r8 to r11, and the buttons are in r12.
turn:
  wait
  pad r12
  load r8, hero_x
  load r9, hero_y
  load r10, speed_x
  load r11, speed_y

; Speed moves by 1 toward the goal in r5: 8 at a walk, 14 with B, and 0 with no direction.
  set r5, 8
  blt r12, button_b, steer
  set r5, 14
steer:
  set r1, r12
  mask r1, left+right
  beq r1, right, face
  mul r5, -1
  beq r1, left, face
  set r5, 0
  jump accelerate
face:
  mask r1, left
  store r1, faces_left
accelerate:
  beq r10, r5, move_across
  add r10, 1
  blt r10, r5+1, move_across
  sub r10, 2

move_across:
  set r1, r8+24
  bge r10, 0, find_wall
  set r1, r8-24
find_wall:
  add r1, r10
  blt r1, 0, hit_wall
  bge r1, level_width, hit_wall
  set r2, r9-1
  call r15, tile_at
  blt r3, sky, hit_wall
  set r2, r9-56
  call r15, tile_at
  blt r3, sky, hit_wall
  add r8, r10
  jump take_off
hit_wall:
  set r10, 0

; A jump needs a fresh press of A, and goes higher while A is held. Down dives.
take_off:
  set r5, r12
  mask r5, button_a
  load r1, last_pad
  store r12, last_pad
  mask r1, button_a
  bge r1, r5, gravity
  load r1, on_ground
  beq r1, 0, gravity
  set r11, -22
  set r1, 72
  call r15, beep
gravity:
  add r11, 2
  mask r12, up+down
  blt r12, down, float
  add r11, 4
float:
  beq r5, 0, limit_fall
  bge r11, 1, limit_fall
  sub r11, 1
limit_fall:
  blt r11, 28, move_down
  set r11, 28

move_down:
  set r5, 0
  add r9, r11
  set r2, r9
  bge r11, 0, find_floor
  set r2, r9-56
find_floor:
  set r1, r8-24
  call r15, tile_at
  blt r3, sky, hit_floor
  set r1, r8+24
  call r15, tile_at
  bge r3, sky, touch
hit_floor:
  mask r2, -64
  set r9, r2+120          ; below a ceiling
  blt r11, 0, stop_falling
  set r9, r2
  set r5, 1
stop_falling:
  set r11, 0

touch:
  store r5, on_ground
  bge r9, level_height+128, die
  set r1, r8
  set r2, r9-24
  call r15, tile_at
  beq r3, '^', die
  beq r3, 'D', at_door
  bne r3, 'o', camera
  set r3, sky
  storeb r3, r4
  load r1, coins
  add r1, 1
  store r1, coins
  set r1, 88
  call r15, beep
  jump camera
at_door:
  beq r12, up, next_level

; The camera's left edge is in r13, and the next free sprite is in r14.
camera:
  set r13, r8-384
  bge r13, 0, camera_right
  set r13, 0
camera_right:
  blt r13, level_width-1024, camera_done
  set r13, level_width-1024
camera_done:
  mask r13, -16
  set r14, sprites

; Enemies move only while they're on or near the screen. They turn at walls and ledges.
  set r7, enemies-6
next_enemy:
  add r7, 6
  load r1, enemies_end
  bge r7, r1, draw_hero
  load r5, r7
  blt r5, r13-64, next_enemy
  bge r5, r13+1088, next_enemy
  load r6, r7+4
  beq r6, 0, next_enemy
  set r1, r6
  mul r1, 8
  add r1, r5
  load r2, r7+2
  call r15, tile_at
  bge r3, sky, turn_around
  sub r2, 1
  call r15, tile_at
  bge r3, sky, walk
turn_around:
  mul r6, -1
  store r6, r7+4
walk:
  add r5, r6
  store r5, r7
  load r2, r7+2
  blt r8, r5-48, draw_enemy
  bge r8, r5+49, draw_enemy
  blt r9, r2-48, draw_enemy
  bge r9, r2+48, draw_enemy
  blt r11, 1, die
  bge r9, r2-12, die
  set r11, -18
  set r1, 0
  store r1, r7+4
  set r1, 3
  call r15, crunch
  jump next_enemy
draw_enemy:
  set r1, r5
  set r3, 'e'
  set r4, r5
  mask r4, 32
  call r15, add_sprite
  jump next_enemy

draw_hero:
  store r8, hero_x
  store r9, hero_y
  store r10, speed_x
  store r11, speed_y
  set r3, 'h'
  set r1, r8
  mask r1, 64
  beq r1, 0, hero_chosen
  set r3, 'i'
hero_chosen:
  set r1, r8
  set r2, r9
  load r4, faces_left
  call r15, add_sprite
after_hero_sprite:
  sub r14, sprites
  shr r14, 3
  storeb r14, sprite_count
  shr r13, 4
  store r13, scroll

; The tune has a note every eight turns.
  load r1, tune_clock
  set r2, r1+1
  store r2, tune_clock
  mask r2, 7
  bne r2, 1, turn
  shr r1, 3
  mask r1, 15
  loadb r1, r1+tune
  storeb r1, music
  set r1, 0x010c          ; volume 12, fading by 1
  store r1, music+1
  jump turn

die:
  load r1, deaths
  add r1, 1
  store r1, deaths
  set r1, 1
  call r15, crunch
after_death_crunch:
  jump load_level

next_level:
  load r1, coins
  store r1, banked_coins
  set r1, 84
  call r15, beep
  load r1, level
  add r1, 1
  store r1, level
  bne r1, last_level, load_level
  load r1, frame_count
  store r1, finish_frame
  load r1, frame_count+2
  store r1, finish_frame+2
  jump load_level

; ---- Subroutines, which return through r15

; Gives the tile at (r1, r2) in r3, and its address in r4. There's sky above and below the map.
tile_at:
  set r3, sky
  blt r2, 0, tile_found
  bge r2, level_height, tile_found
  set r4, r2
  shr r4, 6
  mul r4, map_columns
  set r3, r1
  shr r3, 6
  add r4, r3+map
  loadb r3, r4
tile_found:
  jump r15

; Shows pattern r3 for the creature at (r1, r2), mirrored unless r4 is 0.
add_sprite:
  sub r1, r13+32
  shr r1, 4
  store r1, r14
  sub r2, 64
  shr r2, 4
  store r2, r14+2
  store r3, r14+4
  store r4, r14+6
  add r14, 8
  jump r15

; Plays note r1.
beep:
  storeb r1, effect
  set r1, 0x010f
  store r1, effect+1
  jump r15

; Plays noise that fades by r1 each frame.
crunch:
  storeb r1, noise+2
  set r1, 15
  storeb r1, noise+1
  jump r15

data
sky_colors:
  bytes 1, 2, 3, 1
tune:
  bytes 60, 64, 67, 72, 69, 65, 69, 72, 67, 64, 67, 71, 62, 67, 65, 62

; # is grass, % earth, & brick, ^ spikes, o a coin, D the door, e an enemy and @ the hero.
; The other letters are scenery.
levels:
; Meadow
text ................................................................................................
text ....cd..............cd................cd..............cd................cd..............cd......
text ...........cd.................................ooo.................cd............................
text ..............................................&&&...............................................
text ..........oo...............................................................oo...................
text .........&&&&............oo..............&&&..............................####..................
text ..................###.................................b................b###%%%..................
text ..@..b.........e..%%%..b...........b...e...e........####..^^..e.......##%%%%%%....e..e..b...D...
text ##################%%%####...###################...##%%%%##########..##%%%%%%%%##################
text %%%%%%%%%%%%%%%%%%%%%%%%%...%%%%%%%%%%%%%%%%%%%...%%%%%%%%%%%%%%%%..%%%%%%%%%%%%%%%%%%%%%%%%%%%%
; Crowd at dusk
text ................................................................................................
text .......cd...............cd..................cd......................cd................cd........
text ................................................................................................
text ..................oooo....................................oo....................................
text ..................&&&&.....................o.o.o.........&&&&................oo.................
text ............&&&...........................&&&&&&&...........................&&&&..........b.D...
text ...........................b.........................&&...............&&.................#######
text ..@.b...&..e..e.e..e.e...&###......##..e..e.e..e.e.e.&&..^^^..b.......&&.e.e..e.e..e..###%%%%%%%
text ##########################%%%....##%%############################...##################%%%%%%%%%%
text %%%%%%%%%%%%%%%%%%%%%%%%%%%%%....%%%%%%%%%%%%%%%%%%%%%%%%%%%%%%%%...%%%%%%%%%%%%%%%%%%%%%%%%%%%%
; Castle at night
text ...s.........s........s.........&&&&&&&&&&&&&&&&&&&&&&&&&&&&......s.........s..........s......s.
text ........s..................s....&&.......&&.........&&....&&..s........s..........s.............
text .s...............oo......................&&................................................D....
text .................................................oo...........................oo........&.&&&&.&
text ................&&&&.....e......................&&&&..........................e.........&&&&&&&&
text ..........&&...........&&&&&...........................................o....&&&&&....&&.&&&&&&&&
text ......&&..&&................................&&........................&&&...............&&&&&&&&
text ..@...&&^^&&.......................e..e...^^&&..e.e.e..^^^...e..........................&&&&&&&&
text &&&&&&&&&&&&&&..................&&&&&&&&&&&&&&&&&&&&&&&&&&&&&&&&&&&.....................&&&&&&&&
text &&&&&&&&&&&&&&..................&&&&&&&&&&&&&&&&&&&&&&&&&&&&&&&&&&&.....................&&&&&&&&
; The winner's garden
text ................................................................................................
text .o...o.o.o..o.o......cd...............cd..............cd................cd..............cd......
text .o...o.o.oo.o.o.................................................................................
text .o.o.o.o.o.oo.o.................................................................................
text ..o.o..o.o..o...................................................................................
text ..............o.................................................................................
text ................................................................................................
text ..b...@....b........b...b...........b.........b..b.........b......b.......b..........b...b......
text ################################################################################################
text %%%%%%%%%%%%%%%%%%%%%%%%%%%%%%%%%%%%%%%%%%%%%%%%%%%%%%%%%%%%%%%%%%%%%%%%%%%%%%%%%%%%%%%%%%%%%%%%
