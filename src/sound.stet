// The sound chip: two square waves and a noise. The editor draws its output, and doesn't play it.
import ./memory { Memory }

table Channel | address: Int {
  music       | memory.channels
  effect      | memory.channels + memory.channel_size
  noise       | memory.channels + 2 * memory.channel_size
}

// Where a channel's registers are. A square wave's phase goes round once in each period, and the
// noise's is a shift register.
const note = 0
const volume = 1
const fade = 2
const phase = 4

const samples_per_frame = 128  // 7,680 a second

// How far the phase moves in a sample, for MIDI notes 96 to 107. Each octave down halves it.
const top_octave = [
  17860, 18922, 20047, 21239, 22503, 23841, 25258, 26760, 28351, 30037, 31823, 33716,
]

const note_names = ["C", "C#", "D", "D#", "E", "F", "F#", "G", "G#", "A", "A#", "B"]

// Notes above the top octave are played in it.
fn phase_step(pitch: u8) -> u16 { u16(top_octave[pitch % 12] >> max(8 - Int(pitch) / 12, 0)) }

fn next_noise(bits: u16) -> u16 {
  (bits >> 1) ^ if (bits & 1) == 0 { 0xb400 } else { 0 }
}

// Moves the chip on by a frame. A silent channel stands still.
pub fn advance(edit state: Memory) {
  for channel in Channel.all {
    at = channel.address
    if state[at + volume] == 0 { continue }
    state[at + volume] = state[at + volume].saturating_sub(state[at + fade])
    before = state.load_le16(at + phase)
    state.store_le16(at + phase, match channel {
      :noise => next_noise(before)
      :music | :effect => before +% phase_step(state[at + note]) *% samples_per_frame
    })
  }
}

// Such as "music C4 11, effect -, noise 5", where the numbers are volumes.
pub fn describe(state: Memory) -> Text {
  Channel.all.map(channel => "{channel.name} {playing(state, channel)}").join(", ")
}

fn playing(state: Memory, channel: Channel) -> Text {
  loudness = state[channel.address + volume]
  pitch = Int(state[channel.address + note])
  if loudness == 0 { return "-" }
  if channel is :noise { return "{loudness}" }
  "{note_names[pitch % 12]}{pitch / 12 - 1} {loudness}"
}

const bars = ["▁", "▂", "▃", "▄", "▅", "▆", "▇", "█"]

// The frame's first samples, with a bar for each.
pub fn waveform(state: Memory, count: Size) -> Text {
  var phases = Channel.all.map(channel => state.load_le16(channel.address + phase)), text = ""
  for _ in 0..count {
    var level = 0
    for index, channel in Channel.all {
      edit now = phases[index]
      if now >= 0x8000 { level += Int(state[channel.address + volume]) }
      now = match channel {
        :noise => next_noise(now)
        :music | :effect => now +% phase_step(state[channel.address + note])
      }
    }

    text.add(bars[min(level / 3, bars.size - 1)])  // A loud mix clips.
  }

  text
}

test "a note sounds at its pitch, and fades away" {
  var state: Memory = [0; memory.size]
  state[memory.channels..memory.channels + 3].copy_from([69, 12, 5])
  expect describe(state) == "music A4 12, effect -, noise -"
  expect waveform(state, 20) == "▁▁▁▁▁▁▁▁▁▅▅▅▅▅▅▅▅▅▁▁"  // 440 Hz has a period of 17.5 samples.
  for _ in 0..2 { advance(edit state) }
  expect describe(state) == "music A4 2, effect -, noise -"
  advance(edit state)
  expect describe(state) == "music -, effect -, noise -" and waveform(state, 3) == "▁▁▁"
}
