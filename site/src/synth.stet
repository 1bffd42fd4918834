// The real speaker, which has a Web Audio oscillator for each voice.
import browser
import ./speaker { Speaker }
import ./voices { Timbre, Voice }

// These are in seconds, and each is the time to get about two thirds of the way.
const attack = 0.012
const glide = 0.06
const release = 0.07

// A tap on a trackpad is let go at once, so a note is given this long to rise before it fades.
const shortest_note = 0.06

// This leaves room for a chord's notes to add up.
const headroom = 0.35

data Output { context: AudioContext, master: GainNode }
data Pipe { voice: Voice, tone: OscillatorNode, gain: GainNode, started_at: F64 }

var opened: Output? = none
var pipes: List<Pipe> = []

pub data Synth {}

pub Synth is Speaker {
  fn play(self, voices: [Voice], timbre: Timbre, volume: F64) { sound(voices, timbre, volume) }
  fn wake(self) { resume() }
}

fn sound(voices: [Voice], timbre: Timbre, volume: F64) {
  if @opened is none and not voices.is_empty() { @opened = open_output() }
  output = @opened else return
  now = output.context.current_time
  output.master.gain.set_target_at_time(headroom * volume * volume, now, attack)

  hand_over_pipes(voices)

  // A note that gives way to a new one fades at once, or a fast slide would pile them up.
  has_new_note = voices.any(voice => not @pipes.any(pipe => pipe.voice.tile == voice.tile))
  for pipe in @pipes {
    if voices.any(voice => voice.tile == pipe.voice.tile) { continue }
    pipe.fade_out(if has_new_note { now } else { max(now, pipe.started_at + shortest_note) })
  }

  wave = PeriodicWave(output.context, imag: [0.0] + timbre.harmonics())
  @pipes = voices.map(voice => {
    pipe = @pipes.first_where(it => it.voice.tile == voice.tile) else start_pipe(output, voice)
    pipe.tone.set_periodic_wave(wave)
    pipe.tone.frequency.set_target_at_time(voice.hertz, now, glide)
    pipe.gain.gain.set_target_at_time(voice.level, now, attack)
    Pipe { ..pipe, voice }
  })
}

// A pitch that passes from one name to another, as from C♯ to D♭ with 12 notes, stays in the pipe
// that's sounding it. A second pipe would beat against that one as it faded.
fn hand_over_pipes(voices: [Voice]) {
  heard = voices.filter(voice => voice.level > 0.0)
  for voice in heard {
    index = @pipes.find_where(pipe => pipe.voice.level > 0.0 and pipe.voice.hertz == voice.hertz)
      else continue
    former = copy @pipes[index].voice.tile
    if heard.any(other => other.tile == former) { continue }
    for edit pipe in @pipes {
      if pipe.voice.tile == voice.tile { pipe.voice.tile = former }
    }

    @pipes[index].voice.tile = voice.tile
  }
}

action resume() {
  overlap if running

  output = @opened else return

  // If the browser refuses, the next click or key tries again.
  await output.context.resume() catch _ {}
}

fn open_output() -> Output? {
  if not window.supports("AudioContext") { return none }
  context = AudioContext()
  master = GainNode(context, gain: 0)
  limiter = DynamicsCompressorNode(context, threshold: -6, knee: 6, ratio: 20, attack: 0.002)
  master.connect(limiter)
  limiter.connect(context.destination)
  Output { context, master }
}

fn start_pipe(output: Output, voice: Voice) -> Pipe {
  tone = OscillatorNode(output.context, frequency: voice.hertz)
  gain = GainNode(output.context, gain: 0)
  tone.connect(gain)
  gain.connect(output.master)
  tone.start()
  Pipe { voice, tone, gain, started_at: output.context.current_time }
}

fn Pipe.fade_out(self, from: F64) {
  @gain.gain.set_target_at_time(0, from, release)
  @tone.stop(from + 10.0 * release)
}
