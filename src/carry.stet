// Carries readings over to the hunt that begins when a mark moves.
part of hunt

// Goes on from the readings of an earlier hunt on the same connection.
pub fn Hunt.carry_over(edit self, loaded: Circuit, earlier: Hunt) {
  // A reading against another pad may not be true of this hunt's start.
  if earlier.from != @from { return }

  for reading in earlier.readings {
    stop = @stop_for(loaded, reading.stop.pad) else panic("it's on the same connection")
    if @offer(Reading { ..reading, stop }) is :conflict {
      @readings.clear()
      return
    }
  }
}
