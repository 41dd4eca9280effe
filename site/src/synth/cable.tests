import ./helpers/listening { rate }

const frame_count = 16

fn knock_on(at: Position, times: Int) -> Cue {
  Cue { ..mixer.silence, knocks: List.filled(times, at) }
}

test "a reading has the latest cue, and each knock since the last reading" (
  bursts: List<List<Cue>>,
) {
  var sender = Sender(), reader = Reader {}, levels = [0; line_count], latest = mixer.silence
  for burst in bursts {
    for cue in burst {
      levels = sender.send(cue)
      latest = cue
    }

    expect reader.read(levels)
      == Cue { ..latest, knocks: burst.flat_map(cue => cue.knocks).sorted() }
  }
}

test "the cable changes no sample of the sound, and lets no level out" (cues: [Cue; 3]) {
  var sender = Sender(), receiver = Receiver(rate), direct = Mixer(rate)
  for cue in cues {
    levels = sender.send(cue)
    var block = List.filled_by(frame_count * line_count, i => F32(levels[i % line_count]))
    receiver.fill(edit block)

    var stereo = List.filled(2 * frame_count, F32(0.0))
    direct.follow(Cue { ..cue, knocks: cue.knocks.sorted() })
    direct.fill(edit stereo)
    for i, sample in block {
      (frame, channel) = (i / line_count, i % line_count)
      expect sample == if channel < 2 { stereo[2 * frame + channel] } else { 0.0 }
    }
  }
}

test "a level that's foreseen is the one that its knock sends" (
  first: Cue,
  knocks: List<Position>,
) {
  var sender = Sender()
  _ = sender.send(first)
  levels = sender.foresee(knocks)
  expect levels.size == knocks.size
  for i, at in knocks { expect sender.send(knock_on(at, 1))[at] == levels[i] }
}

test "a tally goes round without losing a knock" {
  var sender = Sender { tallies: [lap - 1; place_count] }
  var reader = Reader { tallies: sender.tallies }
  expect reader.read(sender.send(knock_on(4, 3))) == knock_on(4, 3)
}

test "a stale level knocks nothing, then or afterward" {
  var sender = Sender(), reader = Reader {}
  stale = sender.send(knock_on(7, 1))
  fresh = sender.send(knock_on(7, 1))
  expect reader.read(fresh).knocks == [7, 7]
  expect reader.read(stale).knocks == []
  expect reader.read(fresh).knocks == []
}

test "every level that a line can hold survives being a sample" {
  set_time_limit(120s)
  highest = Signal { tally: lap - 1, part: Part.all[part_count - 1] }.level()
  for level in 0..=highest { expect level_of(F32(level)) == level }
}

test "a level that changes partway through a block is heard in that block" {
  var sender = Sender(), receiver = Receiver(rate)
  var block = List.filled((frame_count - 1) * line_count, F32(0.0))
  for level in sender.send(knock_on(5, 1)) { block.push(F32(level)) }
  receiver.fill(edit block)
  expect block.any(sample => sample > 0.1)
}
