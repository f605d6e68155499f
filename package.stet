stet 55 sha384:26ddffcae810c9e652173bd82c143449b901fbec22662ef3d37be99e9c436ea6b13803723d2f2c6d0cbd96cded67af8a

limits src/main.stet
  // The standard output and error of the command's processes can lead anywhere. They're only
  // compared with its terminal. A command that the kernel won't run can be anywhere too, and its
  // start is read to see whether it's a script.
  may read anything
  may edit $--state, $XDG_STATE_HOME/lull, $HOME/.local/state/lull
  may run anything
  only src/supervisor may use exec.any_program
  only src/family may use system.Path.any_links
