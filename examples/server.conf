# The file server on the second floor.

[server]
# Only the office network. Ask Priya before you open this up.
listen = 10.0.0.5:8080
max_conn = 200  # raised for the March audit
threads = 4

# The auditors want a year of these.
access_log = /var/log/files/access.log

[logging]
level = warn
