// Restarting the server. `play`, which starts it, has to be in main.tests for `stet eval`.
import server/scenarios { kill, start }

pub fn restart() {
  kill()
  start([])
}
