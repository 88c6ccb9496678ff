# Smallest Ways to Fail

A TCP server that streams the smallest combinations of broken components that would take a service down.

    stet build
    tmp/main --port 7000 --data data
