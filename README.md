# Deadline Rush

A TCP server for hackathon submissions. Teams register their files' checksums before the deadline, and finish uploading afterward.
