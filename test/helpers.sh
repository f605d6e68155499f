# What the scripts share. This has no #! line, so it isn't run as a test itself.

# Prints a command's exit code, and leaves its two streams in the files out and err.
code_of() { "$@" >out 2>err && echo 0 || echo $?; }
