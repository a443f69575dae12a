// Ending the watcher with a signal.
import exec { Script }
import unix
import server/scenarios { becomes_true, start_command }
import /src/main { with_files }
import ./helpers/watching { expect_status, start_demo, status_text }

test "a watcher marks nothing once any usual signal has ended it" with scenarios {
  signal: unix.SignalKind = each(:int, :term, :hup, :quit, :xcpu)
  with_files("Let x = 1.", each("", "Think 5000."), () => {
    process = start_demo()
    expect_status(1s, ["frontier: a.v:1:10"])
    process.signal(signal)
    expect becomes_true(100ms, () => status_text() == "state: stopped\n")
  })
}

test "the watcher's own end gives the checker its SIGTERM too" with scenarios {
  with_files("one.", "", () => {
    Exec.register("prover", Script { steps: [:sleep(1h)] })
    process = start_command("watch --checker prover a.v")
    expect_status(1s, ["state: checking"])
    process.signal(:int)
    expect process.wait_for_exit(3s) == 130 and Exec.signals.has(:term)
  })
}
