# snapdiff

A TCP server that compares two sorted exports as they stream in, and returns what changed.

    stet build
    tmp/main --listen 127.0.0.1:9000
