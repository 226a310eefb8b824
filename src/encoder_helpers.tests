// Tests share one process of the real library, and a test fails if that ends during a call. So it's
// the scripts in test/ that try how it's restarted.
import sim
import ./encoder { Encoder }

// Leaves the process running after a fault, which the stand-in library is none the worse for.
pub data KeepsProcess {}

pub KeepsProcess is Encoder {
  forward pack, unpack_reply

  fn stop(self) -> Encoder.stop { :ok }

  fn load(self) -> Encoder.load { :ok }
}

// Gives the rest of a test a new process of the library, as a real run has. Otherwise a test sees
// what earlier ones left there, such as the count of frames.
pub fn start_new_process() {
  // The simulator starts every foreign library anew after a run. That's all that's wanted here, so
  // this run does nothing. The test's lines above this call are run twice.
  _ = sim.in_own_run(() => [])
}
