# What changed in each release of a made-up file server.

release 1.0

release 2.0
  rename [server] max_conn to max_connections
  split [server] listen at last ":" into host and port
  default [server] timeout from 5 to 1 because "Slow clients tied up workers."
  move [logging] to [log]

release 3.0
  convert [server] timeout into timeout_seconds from minutes to seconds times 60
  rename [server] access_log to [log] access
  remove [server] threads because "There is now one for each core."
