// The tests in scenes/ use these to run the real server on a simulated network, disk and clock.
import server/scenarios { kill, power_loss, start }

pub fn with_server(scene: fn()) { scenarios.run(main, scene) }

pub type Stop = killed | lost_power

pub fn restart(stop: Stop = :killed) {
  if stop is :killed { kill() } else { power_loss() }
  start([])
}
