stet 55 sha384:26ddffcae810c9e652173bd82c143449b901fbec22662ef3d37be99e9c436ea6b13803723d2f2c6d0cbd96cded67af8a

// All that this program may access. If its code needs more, stet check says what to add.
limits src/main.stet
  may listen on $JOINRUN_DIR/socket, $HOME/.local/state/joinrun/socket
  may connect to $JOINRUN_DIR/socket, $HOME/.local/state/joinrun/socket
  may edit $JOINRUN_DIR, $HOME/.local/state/joinrun
  // Callers name any input and any command. They're the daemon's own user.
  may read anything
  may run anything
  only src/disk may use system.any_path
  only src/runner, src/reader may use exec.any_program
  only src/runner may use exec.any_input
