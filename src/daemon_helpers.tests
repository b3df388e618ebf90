// Helpers for the tests that run the real main on a simulated machine.
import exec { Script }
import unix
import server/scenarios { HostProcess, start_command, wait }
import ./main

with scenarios

// What the machine has when its daemon starts.
pub data Setup {
  settings: [Str] = ["HOME=/home/ann", "PATH=/bin"],
  files: [(Str, [u8])],
  programs: List<(Text, Script)> = [],
  max_open_files: Int? = none,
}

// Gives `scene` the daemon's process.
pub fn with_daemon(setup: Setup, scene: fn(HostProcess)) {
  scenarios.run(
    main.main,
    autostart: false,
    settings: setup.settings,
    files: setup.files,
    other_programs: _ => main.main(),
    () => {
      for (name, script) in setup.programs { Exec.register(name, script) }
      scene(start_daemon(setup.max_open_files))
    },
  )
}

pub fn start_daemon(max_open_files: Int? = none) -> HostProcess {
  if max_open_files is some(limit) { Process.resource_limit.answer_next(:ok(limit, limit)) }
  process = start_command("serve")
  wait(1s)
  process
}
