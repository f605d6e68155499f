# lull

Runs a command, and stops it when it goes quiet for longer than it usually does at that point.
