stet 55 sha384:26ddffcae810c9e652173bd82c143449b901fbec22662ef3d37be99e9c436ea6b13803723d2f2c6d0cbd96cded67af8a

limits src/main.stet
  // /dev/stdout and /dev/stderr are only compared, to see whether they lead to the same place.
  // Of the working folder, only its name is read.
  may read /dev/stdout, /dev/stderr, /proc, .
  may edit $--state, $XDG_STATE_HOME/lull, $HOME/.local/state/lull
  may run anything
  only src/supervisor may use exec.any_program
