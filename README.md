# Lockstep Turn Keeper

A TCP server for games that send only commands and let every machine compute the world.

    stet build
    tmp/main --listen 127.0.0.1:9000
