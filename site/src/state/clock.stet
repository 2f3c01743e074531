// Runs a wave, a beat at a time, for as long as the machine on the bench isn't at rest.
import ./bench
import ./hand

task run_waves {
  run while not bench.is_resting

  loop {
    await sleep(bench.beat_time)
    hand.before_beat()
    bench.beat()
  }
}
