// These tests run the real main on a simulated machine, with scripted commands. The scripts in
// test/ use real ones.
import exec { Script }
import net
import server/scenarios { CommandResult, HostProcess, main_host, run_command, start_command, wait }
import ./wire

with scenarios

// It takes 20 s, and writes at the start, the middle and the end.
const slow_check = Script {
  steps: [:stdout("one\n"), :sleep(10s), :stderr("two\n"), :sleep(10s), :stdout("three")],
  code: 3,
}

fn start_daemon() -> HostProcess {
  process = start_command("serve")
  wait(1s)
  process
}

fn with_daemon(scene: fn(HostProcess)) {
  settings: [Str] = ["HOME=/home/ann", "PATH=/bin"]
  scenarios.run(main, autostart: false, settings: settings, files: [("a.c", "int a;")], () => {
    Exec.register("check", slow_check)
    scene(start_daemon())
  })
}

// Talks to the daemon directly, as an editor might, and returns all that it sends back.
fn ask(request: Str) -> List<u8> {
  main_host().run_function(() => {
    var reply = List<u8>()
    {
      socket = net.connect_at("/home/ann/.local/state/joinrun/socket")
      socket.add("{request}\n")
      while socket.next() is some(bytes) { reply.extend(bytes) }
    } catch e {
      panic("the call failed: {e}")
    }

    reply
  })
}

test "a request on the socket gets the output in frames, and then the ending" {
  with_daemon(_ => {
    expect ask(`{"job":{"command":["check"],"folder":"/here","inputs":["a.c"]}}`) == concat([
      wire.frame(:stdout, "one\n"),
      wire.frame(:stderr, "two\n"),
      wire.frame(:stdout, "three"),
      wire.ending_frame(:exited(3)),
    ])
  })
}

test "a bad request is refused, and runs nothing" {
  with_daemon(_ => {
    reply = ask(each("", "check", `{"job":{"command":[],"folder":"/here"}}`))
    expect reply.starts_with("x") and reply.contains("the request is invalid")
    expect Exec.calls.is_empty()
  })
}

test "only one daemon runs at a time, and another can follow it" {
  with_daemon(first => {
    expect run_command("serve") == CommandResult {
      exit_code: 125,
      stderr: "joinrun: a daemon is already running in /home/ann/.local/state/joinrun\n",
    }

    first.signal(each(:term, :kill))
    expect first.wait_for_exit(1s) is not none
    expect start_daemon().exit_code() is none
    expect ask(`{"job":{"command":["check"],"folder":"/here"}}`).contains("three")
  })
}
