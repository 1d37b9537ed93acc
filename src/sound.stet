// The sound chip: two square waves and a noise. The editor draws its output, and doesn't play it.
import ./memory { Memory }
import ./tables

pub table Channel | address: Int {
  music           | memory.channels
  effect          | memory.channels + memory.channel_size
  noise           | memory.channels + 2 * memory.channel_size
}

// Where a channel's registers are. A square wave's phase goes round once in each period, and the
// noise's is a shift register.
const note = 0
pub const volume = 1
pub const fade = 2
const phase = 4

const samples_per_frame = 128  // 7,680 a second

// How far the phase moves in a sample, for MIDI notes 96 to 107. Each octave down halves it.
const top_octave = [
  17860, 18922, 20047, 21239, 22503, 23841, 25258, 26760, 28351, 30037, 31823, 33716,
]

const note_names = ["C", "C#", "D", "D#", "E", "F", "F#", "G", "G#", "A", "A#", "B"]

// Notes above the top octave are played in it.
fn phase_step(pitch: u8) -> u16 { u16(top_octave[pitch % 12] >> max(8 - Int(pitch) / 12, 0)) }

fn next_noise(bits: u16) -> u16 {
  (bits >> 1) ^ if (bits & 1) == 0 { 0xb400 } else { 0 }
}

// Moves the chip on by a frame. A silent channel stands still.
pub fn advance(edit state: Memory) {
  for channel in Channel.all {
    at = channel.address
    if state[at + volume] == 0 { continue }
    state[at + volume] = state[at + volume].saturating_sub(state[at + fade])
    before = state.load_le16(at + phase)
    state.store_le16(at + phase, match channel {
      :noise => next_noise(before)
      :music | :effect => before +% phase_step(state[at + note]) *% samples_per_frame
    })
  }
}

const frame_steps: [u16; 256] = tables.of(pitch => phase_step(u8(pitch)) *% samples_per_frame)

// Moves one channel on by many frames.
pub inline fn skip(edit state: Memory, channel: Channel, frames: Size) {
  at = channel.address
  (loudness, fading) = (Int(state[at + volume]), Int(state[at + fade]))
  if loudness == 0 { return }
  audible = if fading == 0 {
    frames
  } else {
    min(frames, if fading == 1 { loudness } else { loudness.ceil_div(fading) })
  }

  state[at + volume] = u8(max(loudness - audible * fading, 0))
  var now = state.load_le16(at + phase)
  if channel is :noise {
    for _ in 0..audible { now = next_noise(now) }
  } else {
    now +%= frame_steps[state[at + note]] *% u16.wrap(audible)
  }

  state.store_le16(at + phase, now)
}

// Such as "music C4 11, effect -, noise 5", where the numbers are volumes.
pub fn describe(state: Memory) -> Text {
  var text = ""
  add_description(edit text, state)
  text
}

pub fn add_description(edit text: Text, state: Memory) {
  text.add("music ")
  add_playing(edit text, state, :music)
  text.add(", effect ")
  add_playing(edit text, state, :effect)
  text.add(", noise ")
  add_playing(edit text, state, :noise)
}

fn add_playing(edit text: Text, state: Memory, channel: Channel) {
  loudness = state[channel.address + volume]
  pitch = Int(state[channel.address + note])
  if loudness == 0 {
    text.push('-')
  } else if channel is :noise {
    text.add_int(loudness)
  } else {
    text.add("{note_names[pitch % 12]}{pitch / 12 - 1} {loudness}")
  }
}

const bars = ["▁", "▂", "▃", "▄", "▅", "▆", "▇", "█"]

// The frame's first samples, with a bar for each.
pub fn waveform(state: Memory, count: Size) -> Text {
  var phases = Channel.all.map(channel => state.load_le16(channel.address + phase)), text = ""
  for _ in 0..count {
    var level = 0
    for index, channel in Channel.all {
      edit now = phases[index]
      if now >= 0x8000 { level += Int(state[channel.address + volume]) }
      now = match channel {
        :noise => next_noise(now)
        :music | :effect => now +% phase_step(state[channel.address + note])
      }
    }

    text.add(bars[min(level / 3, bars.size - 1)])  // A loud mix clips.
  }

  text
}

test "a note sounds at its pitch, and fades away" {
  var state: Memory = [0; memory.size]
  state[memory.channels..memory.channels + 3].copy_from([69, 12, 5])
  expect describe(state) == "music A4 12, effect -, noise -"
  expect waveform(state, 20) == "▁▁▁▁▁▁▁▁▁▅▅▅▅▅▅▅▅▅▁▁"  // 440 Hz has a period of 17.5 samples.
  for _ in 0..2 { advance(edit state) }
  expect describe(state) == "music A4 2, effect -, noise -"
  advance(edit state)
  expect describe(state) == "music -, effect -, noise -" and waveform(state, 3) == "▁▁▁"
}

test "skipping frames is the same as advancing through them" (registers: [u8; 24], frames: u8) {
  var skipped: Memory = [0; memory.size]
  skipped[memory.channels..memory.channels + 24].copy_from(registers)
  var advanced = copy skipped
  for channel in Channel.all { skip(edit skipped, channel, frames) }
  for _ in 0..frames { advance(edit advanced) }
  expect skipped == advanced
}
