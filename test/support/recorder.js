// Runs on the audio thread, and keeps each block that it hears, with the time, until it's asked.
class Recorder extends AudioWorkletProcessor {
  tape = { left: [], right: [], times: [] }

  constructor() {
    super()
    this.port.onmessage = () => {
      this.port.postMessage({ ...this.tape, rate: sampleRate })
      this.tape = { left: [], right: [], times: [] }
    }
  }

  process([[left, right]]) {
    if (!right) return true
    this.tape.left.push(...left)
    this.tape.right.push(...right)
    this.tape.times.push(Date.now())
    return true
  }
}

registerProcessor("recorder", Recorder)
