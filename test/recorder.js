// sound.py puts this in the page, to hear what the synthesizer makes.

const pause = ms => new Promise(resolve => setTimeout(resolve, ms))

// Presses a button, or moves a slider to a value.
function press(label, value) {
  const control = [...document.querySelectorAll("button, input")]
    .find(it => (it.ariaLabel ?? it.textContent.trim()) === label)
  if (value === undefined) return control.click()
  control.value = value
  for (const name of ["input", "change"]) control.dispatchEvent(new Event(name, { bubbles: true }))
}

// Presses Play, and returns both channels' samples. `presses` has a time and a label for each later
// press. The page is given an offline context, whose clock stops every twentieth of a second until
// the page has read it. So the recording is the same however busy the machine is.
async function record(rate, seconds, listening, presses) {
  let context, isResumed = false, wasClockRead = false
  window.AudioContext = class extends OfflineAudioContext {
    constructor() {
      super(2, Math.ceil(seconds * rate), rate)
      context = this
    }

    async resume() { isResumed = true }

    get currentTime() {
      wasClockRead = true
      return super.currentTime
    }
  }

  press(listening)
  press("Play")
  await pause(0)
  if (!isResumed) throw new Error("Play didn't resume the sound")

  let rendering
  const runClock = () => {
    if (rendering) OfflineAudioContext.prototype.resume.call(context)
    else rendering = context.startRendering()
  }

  let isPlaying = true
  for (let tick = 1; (tick + 1) / 20 < seconds; tick++) {
    wasClockRead = false
    do { await pause(1) } while (isPlaying && !wasClockRead)
    const stopped = context.suspend(tick / 20)
    runClock()
    await stopped
    for (const [time, label, value] of presses) {
      if (Math.round(time * 20) !== tick) continue
      press(label, value)
      isPlaying = label !== "Stop"
    }
  }

  runClock()
  const sound = await rendering
  return [0, 1].map(channel => Array.from(sound.getChannelData(channel)))
}

// Presses Play with the browser's real context, and waits until its output reaches a level.
async function waitForLiveSound(level) {
  let meter
  const connect = AudioNode.prototype.connect
  AudioNode.prototype.connect = function (target, ...rest) {
    if (target instanceof AudioDestinationNode) {
      connect.call(this, meter ??= new AnalyserNode(this.context))
    }

    return connect.call(this, target, ...rest)
  }

  press("Play")
  const samples = new Float32Array(2048)
  for (let tries = 0; tries < 1000; tries++) {
    await pause(20)
    meter?.getFloatTimeDomainData(samples)
    if (samples.some(sample => sample > level)) return true
  }

  return false
}
