// The wait at each start. A studio may stay on air for its heartbeat timeout after an earlier run
// last answered it, and that run may have had the port until this one got it.
import net
import server/listener

pub shared port Startup = Progress { set_port, port, finish, is_over }

pub type Progress { bound_port: Int? = none, is_finished: Bool = false }
  claim every method except [finish] { @is_finished == old @is_finished }

pub fn Progress.new() -> Progress {
  claim not result.is_finished

  Progress {}
}

fn Progress.set_port(edit self, port: Int) { @bound_port = port }

fn Progress.port(self) -> Int? { @bound_port }

fn Progress.finish(edit self) { @is_finished = true }

fn Progress.is_over(self) -> Bool {
  claim result == @is_finished

  @is_finished
}

// Call this once the listener has its port. It waits, lets clients sign in, and says so.
pub fn wait(time: Duration, address: net.Address) {
  claim before Startup.finish {
    any Timer.sleep(slept) returned :woke { slept == time }
  }

  claim before Console.line { Startup.finish returned _ }

  // A shutdown frees the port at once, but only cancels this when the last connection has ended.
  if Timer.sleep(time) is not :woke or listener.is_stopping() { return }
  port = Startup.port() else panic("the listener gives its port before it starts background work")
  Startup.finish()
  Console.line("listening on {address.line_with_port(port)}")
}
