# settings-release: 3.0

# The file server on the second floor.

[server]
# Only the office network. Ask Priya before you open this up.
host = 10.0.0.5
port = 8080
max_connections = 200  # raised for the March audit
# Release 3.0 no longer has this setting.
# Why: There is now one for each core.
# threads = 4

# Release 2.0 changed the default of timeout from 5 to 1.
# Why: Slow clients tied up workers.
# This line keeps the old value. Delete it to take the new default.
# Release 3.0 changed the unit to seconds. This was 5 minutes.
timeout_seconds = 300

[log]
level = warn

# The auditors want a year of these.
access = /var/log/files/access.log
